import widgets/toasts
import ../rules/length { in_words, longest_entry, read_inches }

// A field that takes inches, and repeats its value in feet.
//
// It reads its own text, since a field that's tied to a number only says "This isn't valid."
pub view InchesField(
  label: Str,
  inches: Int,
  least: Int,
  most: Int = longest_entry,
  id: HtmlName? = none,
  on.change: Int,
) {
  fn enter(text: Str) {
    if read_inches(text) is some(entered) and least <= entered <= most {
      on.change(entered)
    } else {
      toasts.show("{label}: Enter whole inches, from {least} to {most}.", kind: :warning)
    }
  }

  <label>
    {label}
    <span class="input">
      <input id={id} inputmode="numeric" value="{inches}" on.change={enter(value)}/>
      <span class="unit" aria-hidden="true">
        if inches < 12 { "inches" } else { "inches ({in_words(inches)})" }
      </span>
    </span>
  </label>
}
