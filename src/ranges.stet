// A run of bays or rows as text, such as 05-07.

pub fn show(from: Int, to: Int) -> Text { "{from.zero_pad(2)}-{to.zero_pad(2)}" }

// Reads what `show` writes. Each number needs both digits, or one that's cut short would pass.
pub fn parse(word: Str) -> (Int, Int)? {
  (from, some(to)) = word.cut('-') else return none
  if from.size != 2 or to.size != 2 { return none }
  (try from.parse_digits(10), try to.parse_digits(10))
}
