import icons { Icon }
import widgets/dialog
import widgets/shortcuts
import ../state/keys
import ./icon_button { IconButton }

pub view Help() {
  var is_open = false

  <IconButton label="Help" class="ghost" on.click={@is_open = true}>
    <Icon name={icons.circle_question_mark}/>
  </IconButton>
  if @is_open {
    <dialog.Dialog class="help" aria-label="How a room is measured" on.close={@is_open = false}>
      <h2>"How a room is measured"</h2>
      <ul>
        <li>
          "Distance follows the wall, around corners and under windows. Point at a wall to see the tape."
        </li>
        <li>
          "A door, an archway, a fireplace, a sink, a range or a fridge ends a stretch. No outlet reaches across one."
        </li>
        <li>
          "A countertop is a stretch of its own, with its own rule. Its outlets don't serve the wall beside it."
        </li>
        <li>
          "A fixture that's less than 6 in from a square or sharper inside corner also takes the wall beside it, as far as it stands out."
        </li>
        <li>"A stretch that's shorter than the minimum needs no outlet."</li>
        <li>
          "Fixed glass and baseboard heaters count as wall, but no outlet goes on them. Nor may one be nearer than the clearance to them, to a corner or to a stretch's end."
        </li>
        <li>
          "If some of that barred wall can't be reached from outside it, the whole run takes floor outlets, or pop-up outlets on a countertop."
        </li>
        <li>
          "A floor outlet costs several times as much as one in the wall, and a pop-up outlet counts as one. A perfect layout has the fewest outlets, and as few of those as can be are floor outlets."
        </li>
        <li>
          "Where a stretch's two ends are alike, the plan and its ruler mark them, as A1 and A2."
        </li>
      </ul>
      <p class="muted">
        "This checks spacing alone, by the rules that were entered. It isn't a code inspection."
      </p>
      <h3>"Keys"</h3>
      <shortcuts.Sheet commands={keys.listed}/>
      <footer><button class="primary" on.click={@is_open = false}>"Close"</button></footer>
    </dialog.Dialog>
  }
}
