// Reads the numbers that the forester writes, so that a file and a form take the same ones.
import unicode

// The least and the most that a number may be, in whole feet or inches.
pub data Span { least: Int, most: Int }

pub const diameters = Span { least: 1, most: 120 }
pub const heights = Span { least: 5, most: 350 }
pub const crown_radii = Span { least: 1, most: 75 }

// The number is rounded to a tenth before it's held to the span.
pub fn Span.tenths_in(self, text: Str) -> Int? {
  number = try unicode.trim(text).to_float()
  (number * 10.0).round().to_int(@least * 10, @most * 10)
}

pub fn Span.wanted(self) -> Text { "a number from {@least} to {@most}" }

expect ["14.26", " 14.24 ", "0.95", "120.04"].filter_map(it => diameters.tenths_in(it))
  == [143, 142, 10, 1200]

expect ["0.94", "120.05", "", "big", "14 in", "-14", "nan", "inf", "1e999"].all(
  it => diameters.tenths_in(it) is none
)
