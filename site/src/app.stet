import icons { Icon }
import widgets/toasts
import widgets/tooltips
import ./state/desk
import ./state/practice
import ./views/outlet_bar { OutletBar }
import ./views/practice_plan { PracticePlan }
import ./views/score { Score }
import ./views/unrolled { Unrolled }

view Page() {
  <div class="app">
    <TopBar/>
    <main class="workspace">
      <section class="board dark" aria-label="Drawing board">
        <PracticePlan/>
        <OutletBar/>
      </section>
      <div class="side"><Score/><Unrolled/></div>
    </main>
    <toasts.ToastList/>
    <tooltips.Tooltips/>
  </div>
}

view TopBar() {
  <header class="top-bar">
    <h1><Icon name={icons.plug_zap}/>"Outlet Spacing Practice"</h1>
    <div class="row tools">
      <button
        class="ghost icon"
        aria-label="Undo"
        data-tip="Undo"
        disabled={not desk.can_undo}
        on.click={desk.step_back()}
      >
        <Icon name={icons.undo_2}/>
      </button>
      <button
        class="ghost icon"
        aria-label="Redo"
        data-tip="Redo"
        disabled={not desk.can_redo}
        on.click={desk.step_forward()}
      >
        <Icon name={icons.redo_2}/>
      </button>
    </div>
  </header>
}
