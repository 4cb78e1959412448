// Writes a length for a sentence, as in "6 ft 2 in".
pub fn in_words(inches: Int) -> Text { written(inches, " ft", " ", " in") }

// Writes a length as a drawing does, as in 6'2".
pub fn in_marks(inches: Int) -> Text { written(inches, "'", "", `"`) }

fn written(length: Int, foot: Str, separator: Str, inch: Str) -> Text {
  (feet, inches) = (length / 12, length % 12)
  if feet == 0 { return "{inches}{inch}" }
  if inches == 0 { "{feet}{foot}" } else { "{feet}{foot}{separator}{inches}{inch}" }
}

expect [0, 11, 12, 74].map(in_words) == ["0 in", "11 in", "1 ft", "6 ft 2 in"]
expect [9, 72, 74].map(in_marks) == [`9"`, `6'`, `6'2"`]
