// A worksheet as the browser keeps it.
import json { Json }
import ./worksheet { Exercise, Outlet, Worksheet, have_own_numbers }

// Saved text may have been changed by hand, and is refused if it breaks either claim. The room and
// the rules check themselves as they're read.
//
// Earlier releases let an outlet go behind a corner fixture, so this asks less than Worksheet does.
pub type SavedWork { exercise: Exercise, pub readonly outlets: List<Outlet> = [] }
  claim every outlet in @outlets { @exercise.room.is_unoccupied(outlet.place) }
  // allow(slow-guard): outlets are placed by hand, and a link from someone else holds none.
  claim have_own_numbers(@outlets)

pub SavedWork is Json

pub fn SavedWork.new(sheet: Worksheet) -> SavedWork {
  // The prover can't tell that this check returns. `saved_work_is_never_refused` says that it
  // passes.
  if not sheet.outlets.all(outlet => sheet.exercise.room.is_unoccupied(outlet.place)) {
    panic("no outlet is where a break stands")
  }

  SavedWork { exercise: sheet.exercise, outlets: sheet.outlets }
}

// Leaves out any outlet that's behind a corner fixture, or in a barred run.
pub fn SavedWork.opened(self) -> Worksheet {
  claim result.exercise == @exercise
  claim result.outlets == @outlets.filter(outlet => result.allows(outlet.place))

  Worksheet.keeping(@exercise, @outlets)
}

pub fn read_saved_work(text: Str) -> SavedWork? { json.try_decode<SavedWork>(text) }

pub proof fn saved_work_is_never_refused(sheet: Worksheet) {
  claim every outlet in sheet.outlets {
    if sheet.exercise.room.is_unoccupied(outlet.place) returns is_free { is_free }
  }

  claim if json.encode(SavedWork(sheet)) returns text and read_saved_work(text) returns found {
    found == SavedWork(sheet)
  }

  claim if SavedWork(sheet).opened() returns opened { opened == sheet }
}
