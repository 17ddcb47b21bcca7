// The distance between two columns of dots, or two rows, in micrometers. The dots are marked at the
// spacing as it was written, since its rounding would add up along a row. The estimate, the check
// for stretch and the pages' shares go by the rounded spacing.
import ./length { Micrometers, Written }

// Below a millimeter, rounding to micrometers could pass for stretching.
pub type RoundedSpacing = Micrometers where it >= 1000

type Positive = F64 where it > 0.0

pub type Spacing {
  pub readonly written: Written,
  // It's kept as a float too, since dividing the fraction for each dot would be slow.
  pub readonly unrounded: Positive,
  pub readonly rounded: RoundedSpacing,
}
  claim @unrounded == @written.to_float() and @written.rounded() == @rounded

// Returns none unless it's a length from 1 mm to 1 km.
pub fn parse(text: Str) -> Spacing? {
  (written, _) = try length.parse_written(text.trim())
  rounded = try RoundedSpacing.of(try written.rounded())
  Spacing { written, unrounded: written.to_float(), rounded }
}
