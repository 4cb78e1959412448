import ../rules/length { in_words }

// Wraps an input that takes inches, and repeats its value in feet.
pub view InchesField(label: Str, inches: Int, children: view()) {
  <label>
    {label}
    <span class="input">
      children()
      <span class="unit" aria-hidden="true">
        if inches < 12 { "inches" } else { "inches ({in_words(inches)})" }
      </span>
    </span>
  </label>
}
