// What each walker's meals would cost at one place under each deal.
import fields
import extra/data_table
import ../rules/meals { Deal }
import ../rules/money { euros }
import ../rules/section { Halt }
import ../rules/trail { Place }
import ../rules/walker { Walker }
import ../state

// The costs are named after the deals, whose names are those of the table's columns.
data Comparison {
  id: Int,
  name: Text,
  separate: Int,
  half_board: Int,
  full_board: Int,
  best: Deal,
  saved: Int,
}

Comparison is fields.Fields

fn compare(walker: Walker, halt: Halt) -> Comparison {
  order = walker.order(halt, walker.is_member())
  (meals, best) = (order.meals(), order.best_deal())
  Comparison {
    id: walker.id,
    name: walker.name,
    separate: meals.cost(:separate),
    half_board: meals.cost(:half_board),
    full_board: meals.cost(:full_board),
    best,
    saved: meals.cost(:separate) - meals.cost(best),
  }
}

fn columns_at(place: Place) -> List<data_table.Column> {
  offered = Deal.all.filter(deal => deal.is_offered(place))
  [data_table.column("name", "Walker", sortable: false)]
    + offered.map(deal => data_table.column(deal.name, deal.title, sortable: false))
    + [data_table.column("saved", "A package saves", sortable: false)]
}

pub view Packages(halt: Halt) {
  live rows = state.trip.walkers.map(walker => compare(walker, halt))
  live columns = columns_at(halt.place)
  live table = data_table.table(@rows, row => "{row.id}", @columns, is_paged: false)

  <section class="card stack packages">
    <hgroup>
      <h2>"A package, or separate dishes?"</h2>
      <p>
        "Half board is soup, a main dish, strudel and breakfast. "
        if Deal.full_board.is_offered(halt.place) { "Full board adds a packed lunch. " }
        "Each price is for all the meals that the walker picked here, and the bill uses the cheapest."
      </p>
    </hgroup>
    <data_table.Table table={@table} label="Meal deals at {halt.place.title}">
      view cell(row, field) {
        match field {
          "separate" => <Cost amount={row.separate} is_best={row.best == :separate}/>
          "half_board" => <Cost amount={row.half_board} is_best={row.best == :half_board}/>
          "full_board" => <Cost amount={row.full_board} is_best={row.best == :full_board}/>
          "saved" => if row.saved > 0 { {euros(row.saved)} } else { "nothing" }
          else => "{row.name}"
        }
      }
    </data_table.Table>
  </section>
}

view Cost(amount: Int, is_best: Bool) {
  if is_best {
    <strong class="success">"✓ {euros(amount)}"</strong>
  } else {
    <span class="muted">{euros(amount)}</span>
  }
}
