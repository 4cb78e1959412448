// The list of the room's stretches.
import icons { Icon }
import ../rules/advice { explain }
import ../rules/barring { floor_outlet_on }
import ../rules/finding { Finding }
import ../rules/fixture { Kind }
import ../rules/length { in_words, with_lengths_unbroken }
import ../rules/naming { name_of }
import ../rules/stretch { Stretch, Surface }
import ../state/desk
import ../state/practice
import ./ruler { Ruler }

const least_share = 0.16

pub view Unrolled() {
  live notes = scale_notes()

  <section class="unrolled">
    <header>
      <h2>"The walls, unrolled"</h2>
      <Legend/>
    </header>
    if not @notes.is_empty() { <p class="scales">{@notes.join(" ")}</p> }
    if desk.review.findings.is_empty() {
      <p class="empty">"Openings and appliances fill every wall, so there's nothing to measure."</p>
    }
    <ol>
      for finding in desk.review.findings { <StretchRow finding={finding}/> }
    </ol>
  </section>
}

// The plan uses the same colors.
view Legend() {
  live runs = desk.review.findings.flat_map(finding => finding.strip.runs)
  live barriers = desk.review.findings.flat_map(finding => finding.barriers)

  <ul class="legend">
    <li><i class="swatch"></i>"In reach"</li>
    <li><i class="swatch too-far"></i>"Out of reach"</li>
    <li><i class="fold"></i>"Corner"</li>
    for kind in Kind.all.filter(kind => @barriers.any(it => it.kind == kind)) {
      <li><i class="swatch barrier-{kind.name}"></i>{kind.label}</li>
    }
    if @runs.any(run => not run.takes_floor) {
      <li><i class="swatch barred-run"></i>"Barred: no outlet"</li>
    }
    for surface in Surface.all {
      if @runs.any(run => run.takes_floor and run.extent.surface == surface) {
        <li><i class="swatch floor-run"></i>"Takes {floor_outlet_on(surface)}s"</li>
      }
    }
    if practice.is_comparing { <li><i class="model-peg"></i>"Model"</li> }
  </ul>
}

view StretchRow(finding: Finding) {
  <li class="stretch" data-letter={finding.letter}>
    <header>
      <h3>{name_of(finding)}</h3>
      <p class="extent">{extent(finding)}</p>
      <Verdict finding={finding}/>
      <button
        class="ghost icon small"
        aria-label="Add an outlet to {name_of(finding)}"
        data-tip="Add an outlet"
        on.click={practice.press_plus(event, finding)}
      >
        <Icon name={icons.plus}/>
      </button>
    </header>
    <Ruler finding={finding} share={share_of_width(finding)}/>
    if practice.is_comparing { <Advice finding={finding}/> }
  </li>
}

view Advice(finding: Finding) {
  live sentences = explain(finding, desk.sheet.exercise.rules).map(it => with_lengths_unbroken(it))

  <div class="advice advice-{finding.grade().name}">
    <p>
      <strong class="counts">
        "You have {finding.outlets.size}, and the model has {finding.model.size}."
      </strong>
      " {@sentences[0]}"
    </p>
    for index, sentence in @sentences[1..] key index { <p>{sentence}</p> }
  </div>
}

view Verdict(finding: Finding) {
  if finding.grade() == :failing {
    <span class="badge danger">"{in_words(finding.inches_too_far())} out of reach"</span>
  } else if finding.grade() == :wasteful and practice.is_comparing {
    <span class="badge warning">"{finding.outlets.size - finding.model.size} extra"</span>
  } else if finding.is_exempt {
    <span class="badge">"Needs none"</span>
  } else {
    <span class="badge success">"Passes"</span>
  }
}

fn extent(finding: Finding) -> Text {
  length = in_words(finding.stretch().length)
  if finding.stretch().is_loop() { return "{length} around the whole room, so its ends join" }
  "{length} from {finding.starts_at} to {finding.ends_at}"
}

// Rulers of one surface share a scale, except that a very short one is enlarged to be usable.
fn share_of_width(finding: Finding) -> F64 { max(true_share(finding.stretch()), least_share) }

fn true_share(stretch: Stretch) -> F64 {
  F64(stretch.length) / F64(longest_of(stretch.surface) else stretch.length)
}

fn longest_of(surface: Surface) -> Size? {
  desk.review.stretches.filter(it => it.surface == surface).map(it => it.length).max()
}

fn scale_notes() -> List<Text> {
  var notes = List<Text>()
  if longest_of(:wall) is some(wall) and longest_of(:counter) is some(counter) and wall != counter {
    notes.push("Walls and countertops are drawn to different scales.")
  }

  if desk.review.stretches.any(stretch => true_share(stretch) < least_share) {
    notes.push("Very short stretches are drawn larger than scale.")
  }

  notes
}
