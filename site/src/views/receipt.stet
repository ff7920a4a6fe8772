// A day's itemized bill, in the order that things happen.
import icons { Icon }
import ../rules/bill { Bill, Line }
import ../rules/day { day_in }
import ../rules/money { euros }
import ../state
import ./labels { Payment, day_label, day_route }

pub view Receipt(number: Int) {
  live today = day_in(state.budget, state.trip.section, number)

  <article class="receipt" aria-label="Bill for day {number}">
    <header>
      <h2>{day_label(state.trip, number)}</h2>
      <p>{day_route(state.trip, number)}</p>
    </header>
    if number == 1 and state.budget.from_home > 0 {
      <Fetch text="Bring from home" amount={state.budget.from_home}/>
    }
    for visit in @today.visits key visit.bill.halt.place {
      if visit.withdrawal > 0 {
        <Fetch text="Withdraw in {visit.bill.halt.place.title}" amount={visit.withdrawal}/>
      }
      <PlaceBill bill={visit.bill}/>
    }
    <footer>
      <div class="total"><Entry text="The day's total" amount={@today.total()}/></div>
      <Entry text="In cash" amount={@today.in_cash()}/>
      <Entry text="By card" amount={@today.total() - @today.in_cash()}/>
      <div class="left">
        <Entry text="Cash left, with the reserve" amount={@today.cash_left()}/>
      </div>
    </footer>
  </article>
}

view Fetch(text: Str, amount: Int) {
  <div class="fetch"><Icon name={icons.landmark}/><Entry text={text} amount={amount}/></div>
}

view PlaceBill(bill: Bill) {
  live lines = bill.lines()

  if @lines.is_empty() and bill.extras.is_empty() { return }
  <section>
    <h3 class="entry">
      <span>"{bill.halt.place.title} " <Payment is_cash_only={bill.is_cash_only}/></span>
      " "
      <span class="amount">{euros(bill.total())}</span>
    </h3>
    for line in @lines key line.charge {
      <Entry text={line.charge.item.title} detail={who_pays(line)} amount={line.total()}/>
    }
    if bill.tips() > 0 {
      <Entry text="Tip {state.trip.tip.label}" amount={bill.tips()}/>
    }
    for extra in bill.extras { <Entry text={extra.title} amount={extra.amount}/> }
  </section>
}

fn who_pays(line: Line) -> Text {
  names = line.names.join(", ")
  if line.charge.discount > 0 { "{names} (club rate)" } else { names }
}

view Entry(text: Str, amount: Int, detail: Str = "") {
  <p class="entry">
    <span>"{text} " <small>{detail}</small></span>
    " "
    <span class="amount">{euros(amount)}</span>
  </p>
}
