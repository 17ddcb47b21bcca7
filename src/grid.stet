// The grid of marked dots, which starts at 0,0.
import ./pattern { Dot }

pub data Grid { columns: Size, rows: Size }

pub fn Grid.holds(self, dot: Dot) -> Bool { 0 <= dot.column < @columns and 0 <= dot.row < @rows }

// The same, for claims, which keep a definition of their own.
pub spec fn Grid.has(self, dot: Dot) -> Bool { 0 <= dot.column < @columns and 0 <= dot.row < @rows }

pub fn Grid.dots(self) -> List<Dot> {
  List.filled_by(@columns * @rows, at => Dot { column: at % @columns, row: at / @columns })
}
