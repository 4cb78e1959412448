import unicode

// No field takes more than 50 feet, which is the sheet's diagonal.
pub const longest_entry = 600

// Reads a whole number of inches, in the digits of any keyboard.
pub fn read_inches(text: Str) -> Int? {
  var plain = ""
  for letter in unicode.trim(text).chars {
    match unicode.digit_value(letter) {
      some(digit) => plain.add("{digit}")
      none => plain.push_char(letter)
    }
  }

  plain.to_int()
}

// Writes a length for a sentence, as in "6 ft 2 in".
pub fn in_words(inches: Int) -> Text { written(inches, " ft", " ", " in") }

// Writes a length as a drawing does, as in 6'2".
pub fn in_marks(inches: Int) -> Text { written(inches, "'", "", `"`) }

// Joins the words of each length in a sentence, so that no line breaks inside one.
pub fn with_lengths_unbroken(sentence: Str) -> Text {
  var text = Text(sentence)
  for digit in 0..10 {
    for gap in ["{digit} ft", "{digit} in", "ft {digit}"] {
      text = text.replace(gap, gap.replace(" ", "\u{a0}"))
    }
  }

  text
}

fn written(length: Int, foot: Str, separator: Str, inch: Str) -> Text {
  (feet, inches) = (length / 12, length % 12)
  if feet == 0 { return "{inches}{inch}" }
  if inches == 0 { "{feet}{foot}" } else { "{feet}{foot}{separator}{inches}{inch}" }
}

expect [0, 11, 12, 74].map(in_words) == ["0 in", "11 in", "1 ft", "6 ft 2 in"]

expect with_lengths_unbroken("Outlet 2 is 13 ft 10 in or 9 in from it").replace("\u{a0}", "_")
  == "Outlet 2 is 13_ft_10_in or 9_in from it"

expect [9, 72, 74].map(in_marks) == [`9"`, `6'`, `6'2"`]
expect ["72", " 72 ", "+72", "７２", "٧٢"].all(text => read_inches(text) == 72)
expect ["", "6 ft", "7.5", "7 2", "99999999999999999999"].all(text => read_inches(text) is none)
