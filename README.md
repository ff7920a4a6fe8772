# Cash for the Huts

A budget for a family's hut-to-hut walk in the Austrian Alps, where most huts take only cash. It works out what to withdraw in each village, when a meal package beats separate dishes, and whose club membership would pay for itself. The Gamsgrat Trail, its club and its prices are made up.

It's a web page with no server, written in Stet, and the plan is saved in your browser. **Stet's pages are experimental,** and this one has been tried only in Chromium.

    stet run --watch                  # serves the page, and prints its address
    stet prove --thorough             # proves the claims
    stet test --thorough --scripts    # needs Node 22.15 or later, and Chromium

## Using it

The page opens with an example family. The picture shows the trail above the cash in your pocket, and a click on it opens that day.

1. **Family:** say who's walking, and between which villages.
2. **Days:** choose how many nights to stay, pick beds, meals, showers and cable cars for each person, and add expenses of your own.
3. **Club:** see each person's savings against their fee.
4. **Cash:** set the reserve, your cards' daily limit and the tip, and try a broken machine or card reader.
5. **Bills:** print the withdrawals and the daily bills.

**Prices** has the whole price list, and Undo takes back a change. The button at the foot of a day or a screen leads to the next, and takes the keyboard's focus to its top.

## The rules

These are **proved** for every family and every choice, apart from any part that says it's only tested. The claims are in site/src/rules/.

- **The cash lasts.** If you follow the plan, you can pay every cash-only bill and its tip when you come to it, without touching the reserve. That includes the first village and the last, and assumes that machines and card readers work unless you've ticked them under "What if…". Withdrawals are in €10 notes, only at village machines that work, and only on the days that you're there. No day's withdrawals exceed your daily limit. (budget.stet, cash.stet, trail.stet)
- **Each night that you stay is billed once, by its own picks, and no other night is.** A new day begins after each night, so no two share a day. Each dairy and cable car on the way has one bill. (budget.stet, trail.stet)
- **Your own expenses all count.** Each one on the walk is on exactly one bill, and one on a rest day that you don't take is on none. In the first village, or at a last inn with no night, you pay nothing else. That an expense goes to the place and day that you chose is only tested. (budget.stet, bill.stet)
- **You fetch no more than you need.** If the plan fetches any cash, you finish with less than €10 over the reserve. If it says to bring cash from home, €10 less would be too little, whatever you withdrew. No note is withdrawn that a later village could have given in time. Within a village, a day is used only if the day before is at the limit. (budget.stet)
- **A discount is the member's own.** At a club place, a member pays less than a guest of their age for a bunk, a bed in a room, the climber's stew or a cable car, unless it's free anyway or in their package. Nothing else is discounted, and no guest gets a discount. A member never pays more at a place than they would as a guest, counting the tip, and one person's joining changes nobody else's charges or tips. (prices.stet, walker.stet, bill.stet, joining.stet)
- **Joining is recommended exactly when the savings exceed the fee,** for anyone who isn't a member yet. That's exactly when it lowers the walk's total, and when their verdict begins with "Join". The savings count every night of your walk, and nothing outside it. Following the advice changes only memberships. No other choice of who joins costs less. (club.stet, joining.stet)
- **Each person is billed for just what they picked, the tax and their tip, by the cheapest deal on offer.** Each pick is paid for once, by itself or in the package, and a package is used only if it saves something. The savings of membership compare the cheapest deals too, each with its tip. (meals.stet, walker.stet, bill.stet)
- **Each walker's tip is the chosen share of their own food and drink on that bill,** rounded up to ten cents, and it's in that bill's total. They tip exactly when the choice isn't None and they're charged for food or drink there. The choice changes none of their charges. (tips.stet, walker.stet, bill.stet)
- **Everyone is billed for exactly one bed and one visitor's tax** on each night of the walk, and for none elsewhere. (walker.stet, bill.stet, budget.stet)
- **A pick changes only its own choice,** such as the main dish, at that place and on that day alone. Nobody has two main dishes, or anything that the place doesn't sell. (picks.stet)
- **Changing the number of nights loses nothing.** What's proved is that it changes no expense, no pick on a day of arrival, and no pick on a rest day that the plan remembers. That the plan remembers every rest day you've added, so that a dropped night comes back as it was, is only tested. (trip.stet)
- **"Use these picks every night" changes only the nights of your walk.** It adds only what you have on the night that's repeated, and removes or replaces only what you could have picked there and didn't. So a hut with no rooms, showers or stew doesn't cancel the others'. (picks.stet)
- **The list of missing main dishes is exact.** For each night that it checks, it names everyone aged six or more who has no main dish, and nobody else. That it checks just the nights of your walk is only tested. (dinners.stet)
- **The walk's total equals the bills and the fees.** It also equals the walkers' totals and your own expenses, so no charge or tip is left out or counted twice. (budget.stet)
- **The printout's lists lose nothing.** Each bill and withdrawal belongs to just its own day, and a day's bills are in walking order. A bill's lines, tips and extras add up to its total, and each line names just the people who have that charge. Each withdrawal belongs to one slip, in order and under its own village, and the slips have no others. A slip's total, such as "Withdraw €460", and the sum under it are only tested. (day.stet, bill.stet, legs.stet)

**The proofs don't cover:**

- Getting what you enter into the plan, or the answers onto the screen and paper. The proofs start from the plan as it's stored, with its walkers, route, nights, expenses and cash.
- The price list and the trail's table, which they take as given.
- A calculation that doesn't finish, as when a sum overflows, which would take far more than anyone can type.

These are **only tested:**

- The price list itself: the age bands, rates and fees, the size of each discount, what each place sells, which take cards or give club rates, and what a package covers.
- That each choice of tip is the share that its label says, where its line stands on a bill, and that the prices shown leave it out.
- That with None every amount is as it was before tips. The tests from before keep their figures.
- That the plan gets the nights, ages and amounts that you enter, that a button changes the right person's pick or membership, and that "Use these picks every night" does make each night match, as far as the menus allow.
- That a new night starts as a copy of the one before, that a new walker has the usual picks on every night, and that every way of walking on past an inn gives it a night.
- That with one night everywhere the withdrawals are as they were before the limit was daily, unless one was at the limit. A slow model checks that, and the days, bills, tips and withdrawals of generated trips.
- That the form lets no two walkers share a name or an id, and refuses a name that shows nothing.
- That a village has only one slip, and which slips have the sentence about later bills.
- That a saved plan reads back as it was, and that a change never overwrites another tab's.
- That a walker's form changes nobody else, whatever is done on another page. That rests on a new walker's id, which is drawn at random from 2⁵³.
- That the note about expenses that haven't been added names just what's waiting in the forms of the walk's days.
- Each day's totals, the totals of cash spent, withdrawn and carried, and writing cents as euros.
- All that the page draws and does. Page tests compare its figures with answers that were worked out by hand, and try its forms, Undo, two tabs at once, the keyboard's focus, a click straight after typing, a phone, long names, the slips' level sums and the print styles. One follows the printed plan with a purse, on generated trips.

These are **checked at run time,** as they're entered or read from a saved plan: that an age, an amount or a number of nights is in range, and that the route goes from one village to a later one.

## Nights and rest days

- You stay one, two or three nights at each hut or inn after the start, and one until you change it. At an inn where the walk ends you may choose none, and then pay only your own expenses there. Walking on past it makes that one night again, even if you shorten the walk afterward.
- Each extra night adds a rest day, with its own number, date, tab and bill, and its own stretch of the picture. It offers what that place sells, and expenses of your own there.
- Each night has its own picks, and is billed on its own day. A night that's added for the first time starts with the picks of the night before, and no expenses. A new walker gets the usual picks on every night, including those that were dropped.
- Fewer nights drop the last ones. Their picks and their rest days' expenses are kept, unbilled, and come back with them. If that drops the day that's open, Days moves to the stay's last day.
- A walk that starts at an inn's village counts only the expenses of the day that you would have arrived there.
- The Club screen adds up a place's nights in one line. The note on main dishes names the day wherever you stay several nights.

## Cash machines

- The limit is daily. You can use a village's machine once on the day you arrive, on each rest day, and on the morning you walk on. The first village has only day 1, and the last has no morning after.
- The machine comes before that day's bills in its village and beyond. A dairy on the way there is still paid first, from the cash that you carry.
- Within a village you withdraw as early as you can, so a later day is used only when the days before it are at the limit, in whole €10 notes.
- A village has one slip for the whole stay. If that takes several withdrawals, it gives their total, and each one's day and amount. The picture labels the total too.
- Where slips stand side by side, their sums start level.
- A machine or a card reader that's ticked under "What if…" is down for the whole stay.

## Tips

- "Tip on food and drink" is one choice for the whole walk: None, 5%, 10% or 15%. It's None in the example, after Start over, and in a plan from before tips.
- On each bill, each walker tips that share of what they're charged there for food and drink, rounded up to ten cents. That's dishes, breakfasts, packed lunches, drinks and packages, at the club rate if they get it. Beds, showers, the visitor's tax, cable cars and your own expenses aren't tipped.
- A bill has the walkers' tips together on one line, after the listed items and before your own expenses. It has no such line with None, or if nobody eats or drinks there.
- The tip is paid as the rest of its bill is. It counts in the day's and the walk's totals, and in each walker's total on Family.
- The price list, the prices on the picks and the comparison of packages are without tips.
- The savings on Club count the tip, since a member who pays less for a meal tips less on it. Otherwise the advice could turn down a membership that lowers the walk's total.
- An expense of your own stays, and is billed, even if it's called "Tip".

## Where the brief was silent

- The first withdrawal includes the reserve, which is then carried to the end. In a village, you go to the machine before you pay the inn.
- What a low limit or a broken machine can't supply is withdrawn earlier. If that's still too little, the plan says what to bring from home.
- A slip that withdraws something and leaves €10 or more over says that it's needed for later bills.
- Wherever cards are taken, you pay by card. Club fees are paid by card before the walk, and somebody who's already a member pays none. Bank fees aren't counted.
- Savings count this walk alone. A member and a guest are each priced with their own best meal deal, and breaking even isn't enough.
- Breakfast and a packed lunch go on the bill of the night before. No night is billed in the village that you start from, or in Bad Auen at the trail's end.
- Your own expenses in the first village belong to day 1. They come first on its bill, after the withdrawal, and are paid as that village takes payment. One that you added at an inn's village still counts if the walk is changed to start there.
- If somebody aged six or more has no main dish on a night of the walk, a note says who and where: at that place on Days, and once on Cash for the whole walk. It picks no dish and changes no amount, since some families cook for themselves.
- While a day of the walk has a title or an amount waiting in its expense form, a note on Cash and Bills gives the day and any title. It changes no amount, isn't printed, and shows only in the tab where you typed. An amount that was refused isn't kept once you leave its day, so without a title nothing is waiting there.
- Shortening the walk keeps the nights, picks and expenses of the days that are left out, but doesn't bill them.
- Case and zero-width characters don't count in deciding whether a name is taken, and a name or an expense's title that shows nothing is empty. What's accepted is saved as it was typed.
- A name can be up to 20 characters, and every pick shows all of it, in any window from 320 pixels wide.
- A walker's form changes only the walker that it was opened for, even if they've been renamed meanwhile. Once they've gone, it closes.
- If another tab has saved a plan that this one hasn't heard of, a change here is turned down, and the page shows the newer plan and says why.
- The first day counts as you type it, and all that's typed in one visit to its field is one step for Undo and Redo. A visit that leaves the date as it was is no step.
- An amount on Cash counts once you leave its field or press Enter. If you leave it by a click, it counts as the button comes up, so the page holds still under the pointer.
- Listed prices and discounts are rounded to ten cents, and an amount that you type can be up to €100,000. If one is refused, the page says how to write it, and a field on Cash goes back to what it held.

## Limits

- **Card readers are trusted** unless you tick them under "What if…". No other cash is set aside for one that fails, since the reserve is for that.
- **Repeating a night never replaces a pick that its place doesn't sell,** since the page can't know why you chose another. Adlerhorst sells no stew, so to replace the stew everywhere, repeat a night that sells it.
- **A browser that's killed** may lose its last changes.
- **A reload** loses the steps to undo, and typing that hasn't been sent: an expense that hasn't been added, a walker's open form, or an amount whose field you haven't left.
- **A plan that can't be read** isn't offered as a download. The page says that it's showing the example. The next change replaces the plan, whose text is then only in the browser's storage, under "trip.unread".
- **A tab that still runs an earlier page** shows no tips, and a change there sets the tip back to None. One from before rest days also shows one night everywhere, and saves the plan without them. Their expenses then count on the day of arrival. Reload any such tab first.
- **A plan that was edited by hand** isn't checked for repeated names or ids.
- **Names can still look alike** in other ways than by zero-width characters, such as with a Cyrillic "А" for a Latin "A", or another kind of space in the middle. If a saved plan has two names that now count as one, it opens, but neither walker's form can be saved until one is renamed.

## The code

site/src/rules/ has the rules, with no vars or views, and its proofs/ has their longer lemmas. A *halt* there is one day at one place, and picks, expenses and bills each belong to one. state.stet keeps the trip, navigation.stet the open screen, and views/ draws them. pointer.stet lets a field wait for the end of a press.

The page uses Stet's look, tabs, dialogs, toasts, icons, avatars, extra/undo and extra/data_table. Four parts that might have fitted were left:

- **extra/data_table** draws the meal comparison, the cash ledger and the price list, but not the picks or the bills. The picks are buttons that wrap to fit any family, and a bill is a receipt with withdrawals between its sections.
- **The combobox's MultiSelect** could say who wants an item, but would hide each person's price until it was opened.
- **Stet's own notice** of an entry that isn't valid has no example, and can come up under the pointer in the middle of a click. So a refused amount is explained under its field, and by a toast if you leave Cash.
- **Tooltips** aren't used in the picture, whose markers take no focus and have SVG titles.
