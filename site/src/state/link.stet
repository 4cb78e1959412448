// Hands an exercise to the class as a link, which holds the whole room and its rules.
import codec
import json
import router
import widgets/toasts
import ../rules/worksheet { Exercise, Worksheet }
import ./desk
import ./mode

const prefix = "exercise="

// A link's exercise waits here while the page asks whether it may replace the saved work.
pub var offered: Exercise? = none

pub fn address_of(page: Str, exercise: Exercise) -> Text {
  "{page.cut('#').0}#{prefix}{codec.base64_url(json.encode(exercise))}"
}

fn read_exercise(encoded: Str) -> Exercise? {
  bytes = try codec.from_base64_exact(encoded, codec.base64_url_safe)
  json.try_decode<Exercise>(try bytes.utf8())
}

task follow_link {
  restart on router.url

  fragment = router.fragment()
  encoded = fragment.strip_prefix(prefix) else return
  match read_exercise(encoded) {
    some(exercise) if desk.has_work and exercise != desk.sheet.exercise => @offered = exercise
    some(exercise) => start(exercise)
    none => toasts.show(
      "That link is damaged or incomplete. Ask for it again.",
      kind: :error,
      duration: 0s,
    )
  }

  // Otherwise a reload would bring this exercise back over whatever came after it.
  router.replace("#")
}

// An apprentice who opens the same link again keeps their outlets.
pub fn start(exercise: Exercise) {
  @offered = none
  mode.switch_to(:practice)
  if exercise == desk.sheet.exercise { return }
  if desk.start_over(Worksheet(exercise)) {
    toasts.show("This is the exercise from your link. Undo brings back the last one.")
  }
}

pub fn decline() { @offered = none }
