import widgets/toasts
import widgets/tooltips
import ./state/keys
import ./views/outlet_bar { OutletBar }
import ./views/practice_plan { PracticePlan }
import ./views/score { Score }
import ./views/top_bar { TopBar }
import ./views/unrolled { Unrolled }

view Page() {
  <div class="app" on.keydown={keys.press(event)}>
    <TopBar/>
    <main class="workspace">
      <section class="board dark" aria-label="Drawing board">
        <PracticePlan/>
        <OutletBar/>
      </section>
      <div class="side"><Score/><Unrolled/></div>
    </main>
    <toasts.ToastList/>
    <tooltips.Tooltips/>
  </div>
}
