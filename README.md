# Cash for the Huts

This page works out the budget for a family's hut-to-hut walk in the Austrian Alps, where most huts take only cash. You pick each person's beds, meals, showers and cable cars. It tells you how much to withdraw in each village, when a meal package beats separate dishes, and whose club membership would pay for itself. The Gamsgrat Trail, its club and its prices are made up.

The page is written in Stet and has no server, so your plan is saved in your browser. Stet's pages are experimental, and this one has been tried only in Chromium.

## Plan a walk

You need Stet, and Node 22.15 or later. Run this in the project's folder, and open the address that it prints.

    stet run --watch

The first time, the page shows an example family of four, whose walk takes 8 days and costs €2,284.90. To give them a rest day and a tip, follow these steps.

1. Press **Days**, then **Day 5**, and then **2 nights** at Steinkar Hut. The walk now takes 9 days and costs €2,584.30.
2. Press **Cash**, and then **10%** under "Tip on food and drink". The walk costs €2,732.70.
3. Press **Club**, where joining now pays for all four. Press **Follow the advice, and save €73.60**. The walk costs €2,659.10, of which €1,736.70 is paid in cash.
4. Press **Bills**, and then **Print the plan**. The printout has a bill for each day, and these withdrawals:

| Village | Its slip says |
|-|-|
| St. Orth | Withdraw €430 |
| Obertann | Withdraw €920 |
| Mariabrunn | Withdraw €500 |

For your own walk, press **Start over**, and add your walkers and your route under **Family**. Make their picks on **Days**, and set your emergency reserve on **Cash**. **Prices** has the whole price list, and **Undo** takes back a change.

## What is proved, and what is only tested

The rules in this list must always hold. They are **proved** for every plan, as it's stored, and their claims are in the files named, under site/src/rules/.

- **The cash lasts.** If you follow the plan, you can pay every cash-only bill when you come to it, from the first village to the last, without touching the reserve. (budget.stet)
- **Every withdrawal can be made.** It's in €10 notes, at a working machine in a village, on a day that you're there. No day's withdrawals exceed your daily limit. (budget.stet)
- **You fetch no more than you need.** If the plan fetches any cash, you finish with less than €10 over the reserve. If it says to bring cash from home, €10 less would be too little. No note is withdrawn that a later village could have given in time, and a village's later day is used only if the day before is at the limit. (budget.stet)
- **Each stop is billed once.** Every night that you stay has one bill, by its own picks, and no other night has any. No two nights share a day. Each dairy and cable car on the way has one bill. (budget.stet, section.stet)
- **Your own expenses all count.** Each one on the day that you reach its place, or on a rest day that you take there, is on exactly one bill, and the others are on none. In the first village, or at a last inn with no night, you pay nothing else. (budget.stet, bill.stet)
- **Each person pays for just their picks, by the cheapest deal on offer.** A pick is paid for once, by itself or in a package, and a package is used only if it saves something. Everyone pays for one bed and one visitor's tax each night, and for none elsewhere. (meals.stet, walker.stet, bill.stet)
- **Each walker's tip is right,** by the first rule under [Tips](#tips), and is in its bill's total. The choice of tip changes no other charge. (tips.stet, walker.stet, bill.stet)
- **A discount is the member's own.** At a club place, a member pays less than a guest of their age for a bunk, a bed in a room, the climber's stew or a cable car, unless it's free anyway or in their package. Nothing else is discounted, and no guest gets a discount. A member never pays more at a place than they would as a guest, and one person's joining changes nobody else's part of a bill. (prices.stet, walker.stet, joining.stet)
- **Joining is recommended exactly when the savings exceed the fee,** for anyone who isn't a member yet. The savings compare their cheapest deals as a member and as a guest, over the whole of your walk and nothing outside it. Their verdict begins with "Join" exactly when joining lowers the walk's total. Following the advice changes only memberships, and no other choice of who joins costs less. (club.stet, joining.stet)
- **The walk's total equals the bills and the fees.** It also equals the walkers' totals and your own expenses. (total.stet)
- **A pick changes only its own choice,** such as the main dish, at that place and on that day. Nobody has two main dishes, or anything that the place doesn't sell. (picks.stet)
- **Repeating a night changes only the nights of your walk.** It adds only what you have on the repeated night, and removes only what you could have picked there and didn't. (picks.stet)
- **Changing the number of nights changes no expense,** and no pick on a day of arrival or on a rest day that the plan remembers. (trip.stet)
- **The list of missing main dishes is exact.** For each night that it's given, it names everyone aged six or more who has no main dish, and nobody else. (dinners.stet)
- **The printout's lists lose nothing.** Each bill and withdrawal belongs to just its own day, in walking order. A bill's lines, tips and expenses add up to its total, and each line names just the people who have that charge. The slips list each withdrawal once, in order and under its own village. (day.stet, bill.stet, legs.stet)

The proofs take the price list and the trail's table as given, and trust the machines and card readers, as [Limits](#limits) explains. They say nothing of a sum that overflows, which would take far more than anyone can type.

Treat everything else as **only tested,** including the other rules below. These are the parts that matter most.

- **The tables are only tested.** They hold the prices, ages, fees and discounts, what each place sells, which places take cards or give club rates, what a package covers, and the share that each choice of tip stands for.
- **Getting what you enter into the plan is only tested.** That includes the right walker, age, amount, place, day and number of nights, that the plan remembers every rest day, and that repeating a night does make the others match. Ages, amounts, nights and the route are also checked at run time, as they're entered or read back.
- **Getting the answers onto the screen and paper is only tested.** That includes each slip's total, such as "Withdraw €430", and the sum under it, each day's totals, the totals of cash spent, withdrawn and carried, and which nights are checked for a main dish.
- **Saving, Undo and working in two tabs are only tested.**

The tests compare the page with figures that were worked out by hand, and with the example above. On generated trips, a slow model checks the days, bills, tips and withdrawals, and another test follows the printed plan with a purse.

## The other rules

### Walkers

- A name can be up to 20 characters, and every pick shows all of it, in any window from 320 pixels wide.
- No two walkers share a name. Case and zero-width characters don't count in deciding that, and a name or an expense's title that shows nothing is empty. What's accepted is saved as it was typed.
- A new walker gets the usual picks on every night, including those that were dropped.
- A walker's form changes only the walker that it was opened for, even if they've been renamed meanwhile. Once they've gone, it closes. That rests on a new walker's id, which is drawn at random from 2⁵³.

### The route and its nights

- The walk goes from one village to a later one. You stay one, two or three nights at each hut or inn after the start, and one until you change it. Bad Auen, at the trail's end, has no inn.
- At an inn where the walk ends you may choose no night. Walking on past it makes that one night again, even if you shorten the walk afterward.
- Each extra night adds a rest day, with its own number, date, tab and bill, and its own stretch of the picture. It offers what that place sells, and expenses of your own there. The first time, it starts with the picks of the night before, and no expenses.
- Fewer nights drop the last ones, and a shorter walk leaves places out. Either way, the plan remembers their nights, picks and expenses, unbilled, and they come back as they were. If the open day is a dropped night's, Days moves to the stay's last day.

### Picks and prices

- Breakfast and a packed lunch go on the bill of the night before.
- "Use these picks every night" makes the other nights match, as far as the menus allow. A hut with no rooms, showers or stew doesn't cancel the others', since the page can't know why you chose something else there. So to replace the stew everywhere, repeat a night that sells it, and not Adlerhorst's.
- A note says who has no main dish and where: at that place on Days, and once on Cash for the whole walk. It names the day wherever you stay several nights. It picks no dish and changes no amount, since some families cook for themselves.
- Listed prices and discounts are rounded to ten cents.

### Your own expenses

- An expense is paid as its place takes payment. It's billed whatever it's called, even "Tip".
- Expenses in the first village belong to day 1, and come first on its bill, after the withdrawal. If the walk is changed to start at an inn's village, the expenses of the day that you would have arrived there still count, and those of its rest days don't.
- While a day of the walk has a title or an amount waiting in its expense form, a note on Cash and Bills gives the day and any title. It changes no amount, isn't printed, and shows only in the tab where you typed. An amount that was refused isn't kept once you leave its day.

### Tips

- On each bill, each walker tips the chosen share of what they're charged there for food and drink, rounded up to ten cents. That covers dishes, breakfasts, packed lunches, drinks and packages, at the club rate if they get it, and nothing else.
- The share is one choice for the whole walk: None, 5%, 10% or 15%. It's None in the example family's plan, after Start over, and in a plan from before tips.
- A bill has the tips together on one line, after the listed items and before your own expenses, unless they come to nothing. They're paid as the rest of that bill is, and count in the day's, the walk's and each walker's totals.
- The price list, the prices on the picks and the comparison of packages leave tips out. The savings on Club count them, since a member who pays less for a meal tips less on it.

### The club

- Fees are paid by card before the walk, and somebody who's already a member pays none.
- Club lists each walker's savings by place, with a stay's nights added up in one line.

### Cash

- Wherever cards are taken, you pay by card. Bank fees aren't counted.
- You can use a village's machine once on the day you arrive, on each rest day, and on the morning you walk on. The first village has only day 1, and the last has no morning after.
- The machine comes before that day's bills in its village and beyond. A dairy on the way there is still paid first, from the cash that you carry.
- The first withdrawal includes the reserve, which is then carried to the end. What a machine can't supply is withdrawn earlier, and if that's still too little, the plan says what to bring from home.
- A machine or a card reader that's ticked under "What if…" is down for the whole stay.
- A village has one slip for the whole stay. If that takes several withdrawals, it gives their total, and each one's day and amount. The last village has a slip only if cash changes hands there.
- A slip that withdraws something and leaves €10 or more over says that it's needed for later bills. Where slips stand side by side, their sums start level.

### Typing and moving about

- An amount can be up to €100,000. If one is refused, the page says how to write it, and a field on Cash goes back to what it held.
- An amount on Cash counts once you leave its field or press Enter. If you leave it by a click, it counts as the button comes up, so the page holds still under the pointer.
- The picture shows the trail above the cash in your pocket, with each village's total withdrawal. A click on it opens that day.
- The button at the foot of a day or a screen leads to the next, and takes the keyboard's focus to its top.

### Undo and saving

- Undo takes back the last 100 steps. The first day counts as you type it, and all that's typed in one visit to its field is one step. A visit that leaves the date as it was is no step.
- A saved plan reads back as it was, and a change never overwrites another tab's. If another tab has saved a plan that this one hasn't heard of, a change here is turned down, and the page shows the newer plan and says why.

## Limits

- **Machines and card readers are trusted** unless you tick them under "What if…". No cash is set aside for one that fails, and the reserve may not cover it. The example family reaches Eissee Hut with €177.80, reserve included, and its bill there is €295.20.
- **A tab that still runs an earlier page** may show no tips or rest days, so reload it before you change anything. The earlier pages that were tried, built with today's toolchain, refused to save over a newer plan, and lost nothing. Pages built with an older toolchain weren't tried. They may save the plan without its tip or its rest days, whose expenses would then count on the day of arrival.
- **A reload** loses the steps to undo, and typing that hasn't been sent: an expense that hasn't been added, a walker's open form, or an amount whose field you haven't left.
- **A browser that's killed** may lose its last changes.
- **A plan that can't be read** isn't offered as a download. The page says that it's showing the example. The next change replaces the plan, whose text is then only in the browser's storage, under "trip.unread".
- **A plan that was edited by hand** isn't checked for repeated names or ids.
- **Names can still look alike,** such as with a Cyrillic "А" for a Latin "A", or another kind of space in the middle. If a saved plan has two names that now count as one, it opens, but neither walker's form can be saved until one is renamed.

## The code

A change has to pass both of these commands. The tests need Chromium.

    stet prove --thorough
    stet test --thorough --scripts

The code is in site/src/, and each file's tests are beside it. The tests share helpers.tests and rules/test_trips.tests.

- rules/ has the rules, with no vars or views. trail.stet is the fixed trail, section.stet is the family's route, trip.stet is the plan that's saved, and budget.stet works out its bills and withdrawals. A *halt* is one day at one place, and an *extra* is an expense of your own.
- rules/claims/ spells out what the budget promises, and rules/proofs/ has the longer lemmas. A spec function or a slow model may look like a copy of the code that it checks. Keep them apart, since one slip would otherwise change both.
- state.stet keeps the trip, undo_steps.stet the steps to undo, and navigation.stet the open screen. views/ draws them, and pointer.stet lets a field wait for the end of a press.

The page uses Stet's look, tabs, dialogs, toasts, icons, avatars, extra/undo and extra/data_table. Four parts that might have fitted were left.

- **extra/data_table** draws the meal comparison, the cash ledger and the price list, but not the picks or the bills. The picks are buttons that wrap to fit any family, and a bill is a receipt with withdrawals between its sections.
- **The combobox's MultiSelect** could say who wants an item, but would hide each person's price until it was opened.
- **Stet's own notice** of an entry that isn't valid has no example, and can come up under the pointer in the middle of a click. So a refused amount is explained under its field, and by a toast if you leave Cash.
- **Tooltips** aren't used in the picture, whose markers take no focus and have SVG titles.
