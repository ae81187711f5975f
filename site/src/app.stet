// A calculator for search exercises. rules/ has the arithmetic and its proofs, session.stet has the
// state, and views/ has what's drawn.
import widgets/dialog
import widgets/toasts
import ./views/charts { Charts }
import ./views/comparison { Comparison }
import ./views/dialogs { OpenDialog }
import ./views/hero { Hero }
import ./views/method { Method }
import ./views/plan_table { PlanTable }
import ./views/resources { ResourceControls }
import ./views/search_log { SearchLog }
import ./views/teams { Teams }
import ./views/top_bar { TopBar }

view Page() {
  <div>
    <TopBar/>
    <main>
      <Hero/>
      <div class="panels">
        <div class="toolbar"><ResourceControls/></div>
        <PlanTable/>
        <Charts/>
        <Teams/>
        <Comparison/>
        <SearchLog/>
        <Method/>
      </div>
    </main>
    <OpenDialog/>
    <dialog.ConfirmDialog/>
    <toasts.ToastList/>
  </div>
}
