// The task, and how the apprentice's layout is doing.
import ../rules/length { in_words, with_lengths_unbroken }
import ../rules/spacing { Rule }
import ../state/desk
import ../state/practice

pub view Score() {
  live rules = desk.sheet.exercise.rules

  <section class="card score" class.passing={desk.review.is_passing}>
    <h2 aria-live="polite">{with_lengths_unbroken(headline())}</h2>
    <dl class="rules">
      <dt>"Walls"</dt>
      <dd>{summary(@rules.wall)}</dd>
      if desk.review.stretches.any(stretch => stretch.surface == :counter) {
        <dt>"Countertops"</dt>
        <dd>{summary(@rules.counter)}</dd>
      }
      <dt>"Clearance"</dt>
      <dd>
        "{in_words(@rules.clearance)} from fixed glass, heaters, corners and each stretch's ends"
      </dd>
    </dl>
    if practice.is_comparing { <Tally/> }
    <div class="row">
      <button class.primary={not practice.is_comparing} on.click={practice.toggle_comparing()}>
        if practice.is_comparing { "Hide the model answer" } else { "Compare with the fewest" }
      </button>
      <button class="ghost" disabled={desk.review.placed == 0} on.click={practice.clear_outlets()}>
        "Clear outlets"
      </button>
    </div>
  </section>
}

view Tally() {
  live required = desk.review.findings.filter(finding => not finding.is_exempt)
  live passing = @required.count(finding => finding.grade() != :failing)

  <dl class="tally">
    <div><dt>"Your outlets"</dt><dd>"{desk.review.placed}"</dd></div>
    <div><dt><i class="model-peg"></i>"Fewest needed"</dt><dd>"{desk.review.model.size}"</dd></div>
    <div><dt>"Stretches served"</dt><dd>"{@passing} of {@required.size}"</dd></div>
    if desk.review.takes_floor_outlets() {
      <div><dt>"Your floor outlets"</dt><dd>"{desk.review.floor_outlets()}"</dd></div>
      <div class="wide">
        <dt><i class="model-peg in-floor"></i>"Model's floor outlets"</dt>
        <dd>"{desk.review.model_floor_outlets()}"</dd>
      </div>
    }
  </dl>
}

fn headline() -> Text {
  outlets = desk.review.placed.with_noun("outlet", "outlets")
  if not desk.review.is_passing {
    if desk.review.placed == 0 { return "Clear all the red with as few outlets as you can." }
    return "With {outlets}, {in_words(desk.review.inches_too_far())} is still out of reach."
  }

  if desk.review.placed == 0 { return "Under these rules, this room needs no outlets." }
  if not practice.is_comparing { return "Your layout passes with {outlets}. Could fewer do?" }
  if desk.review.is_perfect() { return "Perfect. No passing layout has fewer outlets." }
  "Your layout passes, with {surplus()} than it needs."
}

fn surplus() -> Text {
  extra = desk.review.placed - desk.review.model.size
  if extra > 0 { return extra.with_noun("more outlet", "more outlets") }
  in_floor = desk.review.floor_outlets() - desk.review.model_floor_outlets()
  in_floor.with_noun("more floor outlet", "more floor outlets")
}

fn summary(rule: Rule) -> Text {
  reach = "Every point within {in_words(rule.reach)} of an outlet"
  if rule.minimum == 0 {
    reach
  } else {
    "{reach}, on stretches of {in_words(rule.minimum)} or more"
  }
}
