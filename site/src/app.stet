import widgets/toasts
import ./state
import ./views/screens { Screens }
import ./views/toolbar { Toolbar }
import ./views/panorama { Panorama }
import ./views/totals { Totals }

view Page() {
  <header class="measure row">
    <hgroup>
      <h1>"Cash for the Huts"</h1>
      <p>
        "Most huts on the Gamsgrat Trail take only cash. Plan your days, and see how much to carry."
      </p>
    </hgroup>
    <Toolbar/>
  </header>
  <main class="measure">
    if state.is_unreadable {
      <p class="alert warning" role="alert">
        "Your saved plan couldn't be read, so these figures are an example family's. If you change anything, this plan takes its place."
      </p>
    }
    <Panorama/>
    <Totals/>
    <Screens/>
  </main>
  <footer class="measure muted">
    "The trail, its club and its prices are made up. Your plan is saved in this browser, and goes nowhere else."
  </footer>
  <toasts.ToastList/>
}
