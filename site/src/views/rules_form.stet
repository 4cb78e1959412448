import ../rules/spacing { Rule, Rules, shortest_reach, starting_rules, widest_clearance }
import ../state/desk
import ../state/setup
import ./inches_field { InchesField }

pub view RulesForm() {
  live rules = desk.sheet.exercise.rules

  <section class="card step">
    <header>
      <h2>"Enter the rules you teach"</h2>
      <button
        class="ghost small"
        disabled={@rules == starting_rules}
        on.click={setup.set_rules(starting_rules)}
      >
        "Reset rules"
      </button>
    </header>
    <div class="fields">
      <RuleFields
        surface="Wall"
        rule={@rules.wall}
        on.change={setup.set_rules(Rules { ..@rules, wall: value })}
      />
      <RuleFields
        surface="Countertop"
        rule={@rules.counter}
        on.change={setup.set_rules(Rules { ..@rules, counter: value })}
      />
      <InchesField
        label="Clearance"
        inches={@rules.clearance}
        least={0}
        most={widest_clearance}
        on.change={setup.set_rules(Rules { ..@rules, clearance: value })}
      />
    </div>
    <p class="muted">
      "No point may be farther from an outlet than the reach. "
      "A stretch that's shorter than the minimum needs no outlet. "
      "No outlet may be nearer than the clearance to fixed glass, a heater, a corner or a stretch's end."
    </p>
  </section>
}

view RuleFields(surface: Str, rule: Rule, on.change: Rule) {
  <InchesField
    label="{surface} reach"
    inches={rule.reach}
    least={shortest_reach}
    on.change={on.change(Rule { ..rule, reach: value })}
  />
  <InchesField
    label="{surface} minimum"
    inches={rule.minimum}
    least={0}
    on.change={on.change(Rule { ..rule, minimum: value })}
  />
}
