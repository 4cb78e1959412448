// Joins some items for a sentence, as in "1, 3 and 4".
pub fn listed(items: [Text]) -> Text {
  if items.size < 2 { return items.join("") }
  "{items[..items.size - 1].join(", ")} and {items[items.size - 1]}"
}

// The text has to start with a plain letter.
pub fn capitalized(text: Str) -> Text { "{text[..1].upper_ascii()}{text[1..]}" }

expect listed(["1"]) == "1" and listed(["1", "3"]) == "1 and 3"
expect listed(["1", "3", "4"]) == "1, 3 and 4"
