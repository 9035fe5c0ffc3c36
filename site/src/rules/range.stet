// The numbers that the forester may write. A type, a file and a form each go by the same Range.
import unicode

// The ends are whole numbers, in the units that she writes.
pub data Range { least: Int, most: Int }

// The number is rounded to a tenth before it's held to the range.
pub fn Range.tenths_in(self, text: Str) -> Int? {
  number = try unicode.trim(text).to_float()
  (number * 10.0).round().to_int(@least * 10, @most * 10)
}

pub fn Range.in_words(self) -> Text { "from {@least} to {@most}" }
