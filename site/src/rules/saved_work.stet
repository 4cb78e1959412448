// A worksheet as the browser keeps it.
import json { Json }
import ./worksheet { Exercise, Outlet, Worksheet, have_own_numbers }

// Saved text may have been changed by hand, and is refused if it breaks either claim. The room and
// the rules check themselves as they're read.
pub type SavedWork { exercise: Exercise, pub readonly outlets: List<Outlet> = [] }
  claim every outlet in @outlets { @exercise.room.can_hold(outlet.place) }
  // allow(slow-guard): outlets are placed by hand, and a link from someone else holds none.
  claim have_own_numbers(@outlets)

pub SavedWork is Json

pub fn SavedWork.new(sheet: Worksheet) -> SavedWork {
  SavedWork { exercise: sheet.exercise, outlets: sheet.outlets }
}

pub fn SavedWork.opened(self) -> Worksheet {
  claim result.exercise == @exercise and result.outlets == @outlets

  Worksheet(@exercise).moved_to(@exercise.room, @outlets)
}

pub fn read_saved_work(text: Str) -> SavedWork? { json.try_decode<SavedWork>(text) }

pub proof fn saved_work_is_never_refused(sheet: Worksheet) {
  claim read_saved_work(json.encode(SavedWork(sheet)))?.opened() == sheet
}
