// A career timeline that turns overlapping jobs, courses and side work into honest totals.
import icons { Icon }
import widgets/tooltips
import ./timeline/timeline { Timeline }

view Page() {
  <div class="app">
    <header class="masthead">
      <h1><Icon name={icons.chart_gantt}/>"Years of Experience"</h1>
    </header>
    <main>
      <div class="workspace"><Timeline/></div>
    </main>
    <tooltips.Tooltips/>
  </div>
}
