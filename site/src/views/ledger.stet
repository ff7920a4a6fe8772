// Every time that cash changes hands, with what's left afterward.
import fields
import extra/data_table
import ../rules/budget { Visit }
import ../rules/money { euros }
import ../rules/section { Section }
import ../state

data Movement { day: Int, place: Text, withdrawn: Text, paid: Text, left: Text }
Movement is fields.Fields

fn movement(section: Section, visit: Visit) -> Movement {
  Movement {
    day: section.day_of(visit.bill.halt),
    place: visit.bill.halt.place.title,
    withdrawn: if visit.withdrawal > 0 { "+{euros(visit.withdrawal)}" } else { "" },
    paid: if visit.bill.cash_due() > 0 { euros(-visit.bill.cash_due()) } else { "" },
    left: euros(visit.cash_left),
  }
}

// The longest walk has 34 rows. A table with no pages would draw only those that are in view.
const one_page = data_table.Query { page_size: 50 }

pub view Ledger() {
  live moved = state.budget.visits.filter(it => it.withdrawal > 0 or it.bill.cash_due() > 0)
  live rows = @moved.map(visit => movement(state.trip.section, visit))
  live columns = [
    data_table.column("day", "Day", sortable: false),
    data_table.column("place", "Place", sortable: false),
    data_table.column("withdrawn", "Withdraw", sortable: false, numeric: true),
    data_table.column("paid", "Pay", sortable: false, numeric: true),
    data_table.column("left", "Cash left", sortable: false, numeric: true),
  ]
  live table = data_table.table(@rows, row => "{row.day} {row.place}", @columns, query: one_page)

  <section class="card stack ledger">
    <hgroup>
      <h2>"Your cash, stop by stop"</h2>
      <p>
        "You set out with {euros(state.trip.wallet.in_pocket + state.budget.from_home)}, and no bill takes you below the {euros(state.trip.wallet.reserve)} reserve."
      </p>
    </hgroup>
    <data_table.Table
      table={@table}
      label="Cash, stop by stop"
      cards={false}
      empty="No cash changes hands."
    />
  </section>
}
