// The steps of planning, each in a tab.
import icons { Icon }
import widgets/tabs
import ../navigation { Screen }
import ../rules/money { euros }
import ../rules/total { total_cost }
import ../state
import ./bills { Bills }
import ./cash { Cash }
import ./days { Days }
import ./family { Family }
import ./membership { Club }
import ./price_list { PriceList }

pub view Screens() {
  <div>
    <div id="top-of-screens"></div>
    <ScreenTabs/>
    <tabs.Panel id="screens" class="screen">
      if navigation.screen.needs_walkers and state.trip.walkers.is_empty() {
        <p class="empty">"Nobody is walking yet. Add somebody under Family."</p>
      } else {
        match navigation.screen {
          :family => <Family/>
          :days => <Days/>
          :club => <Club/>
          :cash => <Cash/>
          :bills => <Bills/>
          :prices => <PriceList/>
        }
      }
      if not state.trip.walkers.is_empty() { <NextStep/> }
    </tabs.Panel>
  </div>
}

// This stays at the top of the window, so it repeats the totals that scroll away.
view ScreenTabs() {
  <div class="screen-bar screen-only">
    <tabs.Tabs
      id="screens"
      class="screen-tabs"
      aria-label="Steps"
      items={Screen.all}
      selected={navigation.screen}
      on.select={navigation.show(value)}
    >
      view label(it) { {it.title} }
    </tabs.Tabs>
    <p class="running wide-only">
      "{euros(total_cost(state.trip))} in all, "
      <strong>"{euros(state.budget.cash_spent())} in cash"</strong>
    </p>
  </div>
}

// These buttons are at the foot of the page, so they take the keyboard up to the panel that opens.
// The focus goes first, since it scrolls the panel's top under the tabs, and showing it scrolls
// back.
view NextStep() {
  fn go_to_day(number: Int) {
    Window.focus("days-panel")
    navigation.show_day(number)
  }

  fn go_to(screen: Screen) {
    Window.focus("screens-panel")
    navigation.show(screen)
  }

  <div class="next screen-only">
    if navigation.screen == :days and navigation.day < state.trip.section.day_count() {
      <button on.click={go_to_day(navigation.day + 1)}>
        "On to day {navigation.day + 1}"<Icon name={icons.arrow_right}/>
      </button>
    } else if Screen.all.get(Int(navigation.screen) + 1) is some(next)
        and next.invitation is some(text) {
      <button on.click={go_to(next)}>{text}<Icon name={icons.arrow_right}/></button>
    }
  </div>
}
