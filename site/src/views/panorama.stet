// The picture at the top of the page: the walk from the side, above the cash that's carried on it.
import ../navigation
import ../rules/budget { Budget }
import ../rules/legs { legs_of }
import ../rules/money { short_euros }
import ../rules/section { Section, arrival }
import ../rules/trail { Place }
import ../state
import ./outline { Summit, cash_bottom, cash_y, ground_bottom, svg_points, x_at, x_at_end, y_at }

const far_range = "0,215 0,120 70,78 118,104 190,42 246,88 300,60 372,112 452,58 500,84 548,48 620,96 700,36 768,78 838,50 900,96 968,54 1030,86 1110,46 1160,88 1200,70 1200,215"

pub view Panorama() {
  live section = state.trip.section

  <figure>
    <div class="scroller" tabindex="0" role="group" aria-label="The walk">
      <svg
        viewBox="0 0 {outline.width} 356"
        role="img"
        aria-label="The trail's heights, and the cash in hand along it"
      >
        <Landscape section={@section}/>
        for day in 1..=@section.day_count() { <DayLabel section={@section} day={day}/> }
        for place in @section.places() { <Marker place={place}/> }
        <CashChart section={@section} budget={state.budget} reserve={state.trip.wallet.reserve}/>
      </svg>
    </div>
    <figcaption class="row">
      <span class="key cash-only">"Cash only"</span>
      <span class="key">"Takes cards"</span>
      <span class="key in-hand">"Cash in hand"</span>
      <span class="key reserve">"Emergency reserve, {short_euros(state.trip.wallet.reserve)}"</span>
      <span class="narrow-only screen-only">"Swipe for the rest →"</span>
    </figcaption>
  </figure>
}

view Landscape(section: Section) {
  <linearGradient
    id="slopes"
    gradientUnits="userSpaceOnUse"
    x1="0"
    x2="0"
    y1={y_at(3000)}
    y2={ground_bottom}
  >
    <stop offset="0.08" class="snow"/>
    <stop offset="0.24" class="rock"/>
    <stop offset="0.48" class="meadow"/>
    <stop offset="1" class="forest"/>
  </linearGradient>
  <polygon class="far-range" points={far_range}/>
  <polygon class="ground" points={svg_points(outline.ground(section))}/>
  <rect class="day-band" y={ground_bottom - 1} width={outline.width} height="25"/>
  for summit in Summit.all
      if section.start.km < summit.km < section.finish.km and summit.meters > 2700 {
    <text class="summit" x={x_at(section, summit.km)} y={y_at(summit.meters) - 22}>
      {summit.title}
    </text>
    <path class="cross" d="M{x_at(section, summit.km)} {y_at(summit.meters)} v-15 m-4 4 h8"/>
  }
}

// A click on a marker or a day is only a shortcut. The keyboard reaches each day by its tab.
view Marker(place: Place) {
  <g
    class="marker"
    role="presentation"
    on.click={navigation.show_day(state.trip.section.day_of(arrival(place)))}
    class.cash-only={state.trip.is_cash_only(place)}
    transform="translate({x_at(state.trip.section, place.km)} {y_at(place.meters)})"
  >
    <title>"{place.title}, {place.meters.with_commas()} m"</title>
    match place.kind {
      :dairy => <circle r="4.5"/>
      :lift => <path d="M-6 -9 h12 v10 h-12 z M0 -9 v-6 m-8 2 l16 -4"/>
      :hut => <path d="M-8 3 v-9 h-3 l11 -9 l11 9 h-3 v9 z"/>
      :village | :trailhead => <path d="M-12 3 v-16 l4 -10 l4 10 v6 l8 -5 l9 6 v9 z"/>
    }
    if place.kind == :hut { <text y="19">{place.title}</text> }
    if place.is_village() { <text class="village" y="-29">{place.title}</text> }
  </g>
}

view DayLabel(section: Section, day: Int) {
  live left = x_at_end(section, day - 1)
  live right = x_at_end(section, day)

  <g
    class="day"
    role="presentation"
    class.open={navigation.screen == :days and navigation.day == day}
    on.click={navigation.show_day(day)}
  >
    <rect x={@left} width={@right - @left} height={ground_bottom + 24}/>
    <path d="M{@left} {ground_bottom + 4} v16 M{@right} {ground_bottom + 4} v16"/>
    <text x={(@left + @right) / 2} y={ground_bottom + 16}>"Day {day}"</text>
  </g>
}

view CashChart(section: Section, budget: Budget, reserve: Int) {
  live left = x_at(section, section.start.km)
  live right = x_at_end(section, section.day_count())
  live reserve_top = cash_y(budget, reserve)

  <rect class="chart-paper" y={ground_bottom + 24} width={outline.width} height="120"/>
  <polygon class="cash" points={svg_points(outline.cash_steps(section, budget))}/>
  <rect
    class="reserve"
    x={@left}
    y={@reserve_top}
    width={@right - @left}
    height={cash_bottom - @reserve_top}
  />
  for leg in legs_of(budget) if leg.withdrawn() > 0 {
    at = outline.above_withdrawals(section, budget, leg.village)
    <text class="withdrawal" x={at.x} y={at.y}>"+{short_euros(leg.withdrawn())}"</text>
  }
}
