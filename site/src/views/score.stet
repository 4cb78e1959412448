// The task, and how the apprentice's layout is doing.
import ../rules/length { in_words }
import ../rules/spacing { Rule }
import ../state/desk
import ../state/practice

pub view Score() {
  live rules = desk.sheet.exercise.rules

  <section class="card score" class.passing={desk.review.is_passing}>
    <h2 aria-live="polite">{headline()}</h2>
    <dl class="rules">
      <dt>"Walls"</dt>
      <dd>{summary(@rules.wall)}</dd>
      if desk.review.stretches.any(stretch => stretch.surface == :counter) {
        <dt>"Countertops"</dt>
        <dd>{summary(@rules.counter)}</dd>
      }
    </dl>
    <div class="row">
      <button class="ghost" disabled={desk.review.placed == 0} on.click={practice.clear_outlets()}>
        "Clear outlets"
      </button>
    </div>
  </section>
}

fn headline() -> Text {
  outlets = desk.review.placed.with_noun("outlet", "outlets")
  if desk.review.is_passing { return "Your layout passes with {outlets}." }
  if desk.review.placed == 0 { return "Clear all the red with as few outlets as you can." }
  "With {outlets}, {in_words(desk.review.inches_too_far())} is still too far."
}

fn summary(rule: Rule) -> Text {
  reach = "Every point within {in_words(rule.reach)} of an outlet"
  if rule.minimum == 0 {
    reach
  } else {
    "{reach}, on stretches of {in_words(rule.minimum)} or more"
  }
}
