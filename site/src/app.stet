import browser
import site
import widgets/tabs
import widgets/toasts
import widgets/tooltips
import ./state/double_click
import ./state/keys
import ./state/mode
import ./views/fixtures_form { FixturesForm }
import ./views/handout { Handout }
import ./views/link_offer { LinkOffer }
import ./views/practice_board { PracticeBoard }
import ./views/room_form { RoomForm }
import ./views/rules_form { RulesForm }
import ./views/score { Score }
import ./views/setup_plan { SetupPlan }
import ./views/top_bar { TopBar }
import ./views/touch { release_focus_on_touch }
import ./views/unrolled { Unrolled }

// A school can put the built page in any folder of its site.
const config = site.Config { base: "./" }

view Page() {
  <div
    class="app"
    on.keydown={keys.press(event)}
    on.pointerup={double_click.note_release(event)}
    on.mount={double_click.watch_buttons(element)}
  >
    <TopBar/>
    <main on.mount={release_focus_on_touch(element)}>
      <tabs.Panel id="modes" class="workspace">
        match mode.current {
          :practice => <Practice/>
          :setup => <Setup/>
        }
      </tabs.Panel>
    </main>
    <LinkOffer/>
    <toasts.ToastList/>
    <tooltips.Tooltips/>
  </div>
}

view Practice() {
  <div class="board dark"><PracticeBoard/></div>
  <div class="side"><Score/><Unrolled/></div>
}

view Setup() {
  <div class="board dark"><SetupPlan/></div>
  <div class="side"><RulesForm/><RoomForm/><FixturesForm/><Handout/></div>
}
