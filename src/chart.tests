import ./samples { honeycomb, lines_in_group, plan_for }

test "the chart has each dot and tie at its place, in millimeters" {
  svg = chart(plan_for(honeycomb.replace("10mm", "11mm x 1/2in"), 1, 1), :mm)
  expect lines_in_group(svg, "ties")
    == ["<path d='M0 0L11 0'/>", "<path d='M0 25.4L11 25.4'/>", "<path d='M11 12.7L22 12.7'/>"]
  expect lines_in_group(svg, "dots") == ["0", "12.7", "25.4"].flat_map(
    y => [0, 11, 22].map(x => "<circle cx='{x}' cy='{y}' r='1'/>")
  )
}

fn attribute(svg: Str, name: Str) -> Text {
  (svg.cut_text(" {name}=\"").1 else panic("it's missing")).cut('"').0
}

test "the page's units are millimeters" {
  svg = chart(plan_for(honeycomb, 300_000, 200_000), :inches)
  (width, height) = (attribute(svg, "width"), attribute(svg, "height"))
  expect width.ends_with("mm") and height.ends_with("mm")
  expect attribute(svg, "viewBox") == "0 0 {width} {height}".replace("mm", "")
  expect svg.contains("2 in when printed at 100%")
  expect lines_in_group(svg, "dots").size == 61 * 25
  expect lines_in_group(svg, "ties").size == 30 * 25
}

test "a tie bows around a dot that it skips" {
  svg = chart(plan_for("repeat 3 x 2\nspacing 10mm\ntie 0,1 2,1", 1, 1), :mm)
  expect lines_in_group(svg, "ties") == ["<path d='M0 10Q10 4 20 10'/>"]
}
