// One day at a time, with what can be picked along the way.
import widgets/tabs
import ../navigation
import ../state
import ./extras { Extras }
import ./labels { day_label }
import ./menu { Menu }
import ./packages { Packages }
import ./receipt { Receipt }

pub view Days() {
  live section = state.trip.section
  live day = navigation.day
  live passed = @section.halts_on(@day).filter(halt => not @section.is_morning_after(halt))

  <tabs.Tabs
    id="days"
    class="day-tabs"
    aria-label="Day"
    items={List.filled_by(@section.day_count(), i => i + 1)}
    selected={@day}
    on.select={navigation.show_day(value)}
  >
    view label(number) {
      <strong>{day_label(state.trip, number)}</strong>
      " "
      <small>{@section.end_of(number).place.title}</small>
      if @section.is_rest_day(number) { " " <small class="rest">"Rest day"</small> }
    }
  </tabs.Tabs>
  <tabs.Panel id="days" class="with-aside">
    <div class="stack">
      for halt in @passed if halt.place != @section.start key halt.place {
        <Menu halt={halt}/>
        if @section.is_night(halt) { <Packages halt={halt}/> }
      }
      <Extras key={@section.end_of(@day)} halts={@passed}/>
    </div>
    <aside><Receipt number={@day}/></aside>
  </tabs.Panel>
}
