# Cash for the Huts

A budget for a family's hut-to-hut walk in the Austrian Alps, where most huts take only cash. It works out what to withdraw in each village, when a meal package beats separate dishes, and whose club membership would pay for itself. The Gamsgrat Trail, its club and its prices are made up.

It's a web page with no server, written in Stet, and the plan is saved in your browser. **Stet's pages are experimental,** and this one has been tried only in Chromium.

    stet run --watch                  # serves the page, and prints its address
    stet prove --thorough             # proves the claims
    stet test --thorough --scripts    # needs Node 22.15 or later, and Chromium

## Using it

The page opens with an example family. The picture shows the trail above the cash in your pocket, and a click on it opens that day.

1. **Family:** say who's walking, and between which villages.
2. **Days:** pick beds, meals, showers and cable cars for each person, and add expenses of your own.
3. **Club:** see each person's savings against their fee.
4. **Cash:** set the reserve and your cards' limit, and try a broken machine or card reader.
5. **Bills:** print the withdrawals and the daily bills.

**Prices** has the whole price list, and Undo takes back a change.

## The rules

These are **proved** for every family and every choice, in site/src/rules/. The proofs are about calculations that finish, so they leave out a sum that overflows, which would take far more than anyone can type.

- **The cash lasts.** If you follow the plan, every cash-only bill between the start and the finish is paid, and the reserve is whole after each. Withdrawals are in €10 notes, within your limit, and only at village machines that work. If the plan fetches any cash, you finish with less than €10 over the reserve. (budget.stet, cash.stet)
- **A discount is the member's own.** A charge is below the guest's price for that age exactly when that person is a member, and it's for a bunk, a bed in a room, the climber's stew or a cable car, at a club place, and wasn't already free. One person's joining changes nobody else's charges. (prices.stet, bill.stet, joining.stet)
- **Joining is recommended exactly when the savings exceed the fee,** which is exactly when it lowers the walk's total. (club.stet, joining.stet)
- **Each person's meals are billed by the cheapest deal on offer,** and a package is used only if it saves something. Each dish is paid for by itself or in the package, and never both. (meals.stet, walker.stet)
- **Everyone has exactly one bed** at each hut or inn. (picks.stet)

These are **only tested:**

- The price list itself: the age bands and rates, the size of each discount, what each place sells and what a package covers.
- That the places come in walking order, and that a press of a button becomes the right pick on the right bill.
- That the walk's total, which is added up by person, equals the bills and the fees.
- The grouping of bills into printed lines, days and villages.
- That no note could be withdrawn later than the plan says.
- All that the page draws and does. Page tests compare its figures with answers that were worked out by hand, and try its forms, Undo, two tabs at once, a phone and the print styles.

## Where the brief was silent

- The first withdrawal includes the reserve, which is then carried to the end. In a village, you go to the machine before you pay the inn.
- What a low limit or a broken machine can't supply is withdrawn earlier. If that's still too little, the plan says what to bring from home.
- Wherever cards are taken, you pay by card. Club fees are paid by card before the walk, and somebody who's already a member pays none. Bank fees aren't counted.
- Savings count this walk alone. A member and a guest are each priced with their own best meal deal, and breaking even isn't enough.
- Breakfast and a packed lunch go on the bill of the night before. No night is billed in the village that you start from, or in Bad Auen at the trail's end.
- Shortening the walk keeps the picks and expenses of the days that are left out, but doesn't bill them.
- Listed prices and discounts are rounded to ten cents, and an amount that you type can be up to €100,000.

## The code

site/src/rules/ has the rules, with no vars or views. state.stet keeps the trip, navigation.stet the open screen, and views/ draws them.

The page uses Stet's look, tabs, dialogs, toasts, icons, avatars, extra/undo and extra/data_table. Three parts that might have fitted were left:

- **extra/data_table** draws the meal comparison, the cash ledger and the price list, but not the picks or the bills. The picks are buttons that wrap to fit any family, and a bill is a receipt with withdrawals between its sections.
- **The combobox's MultiSelect** could say who wants an item, but would hide each person's price until it was opened.
- **Tooltips** aren't used in the picture, whose markers take no focus and have SVG titles.
