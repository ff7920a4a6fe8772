// The steps of planning, each in a tab.
import widgets/tabs
import ../state
import ./days { Days }
import ./family { Family }
import ./membership { Club }
import ./price_list { PriceList }
import ./printout { Printout }
import ./withdrawals { Withdrawals }

table Screen | title: Str | needs_walkers: Bool {
  family     | "Family"   | false
  days       | "Days"     | true
  club       | "Club"     | true
  cash       | "Cash"     | true
  bills | "Bills" | true
  prices | "Prices" | false
}

var screen = Screen.family

pub view Screens() {
  <div>
    <tabs.Tabs
      id="screens"
      class="screen-tabs screen-only"
      aria-label="Steps"
      items={Screen.all}
      selected={@screen}
      on.select={@screen = value}
    >
      view label(it) { {it.title} }
    </tabs.Tabs>
    <tabs.Panel id="screens" class="screen">
      if @screen.needs_walkers and state.trip.walkers.is_empty() {
        <p class="empty">"Nobody is walking yet. Add somebody under Family."</p>
      } else {
        match @screen {
          :family => <Family/>
          :days => <Days/>
          :club => <Club/>
          :cash => <Withdrawals/>
          :bills => <Printout/>
          :prices => <PriceList/>
        }
      }
    </tabs.Panel>
  </div>
}
