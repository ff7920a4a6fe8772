# Reviews

## 2027-01-08, at b8acb45

One bug was found. No wrong amount was found for any plan.

### Bug

**1. A walker's form that was left open saves its change onto a different walker, with no warning.** It takes two tabs, and one of them has to be away while the other changes the family.

Start from the example family, in Chromium.

1. In tab A, press "Edit Felix" and type 10 as his age. Don't save. Go to another site in that tab.
2. In tab B, remove Felix and add Oma, aged 70. The walk costs €2,445.90, and the withdrawals are €460, €730 and €580.
3. In tab A, press the browser's Back button. The form is still open, and says Felix, 10. Press Save.

- **The right answer:** Oma stays 70, since nobody edited her and the form named Felix. The form should close, as it does if tab A stays on the page, or the change should be turned down. README.md says that a change never overwrites another tab's.
- **What happened:** in both tabs, Oma is "Age 10, child rate". The walk costs €2,225.10, and the withdrawals are €430, €660 and €530. That's €150 too little, which is the whole reserve. Neither tab says anything. Undo is offered in tab A alone.
- **Names too:** type "Anne" in Anna's form in tab A, and leave. In tab B, start over and add Paul, 50. Back and Save in tab A renames Paul to Anne.

### For the owner to decide

README.md names each of these under "Limits". Each was tried.

- **A tab that still runs the page from before tips takes the tip out of the plan.** With 10% chosen in a new tab, one drink picked in the old tab (541fe81) set the tip to None in both, with no warning. The withdrawals fell from €1,760 to €1,670. Is "reload any such tab first" enough, when only README.md says it?

An earlier ticket (ca5398c) accepted the rest. These are what they can cost.

- **The reserve doesn't cover a card reader that fails,** though that's the reason given for trusting them. The example family reaches Eissee Hut with €177.80, reserve included, and its bill is €295.20. The next machine is a day away.
- **Start over and then a reload loses the plan for good,** since a reload empties Undo. The question that's asked first doesn't mention that your own expenses go too.
- **A saved plan that's cut short** is announced, but after the next change its text is only in the browser's storage.
- **Names can look alike or blank.** "Аnna" with a Cyrillic А is accepted beside Anna, and so is a name of one Braille blank (U+2800).

### What was tried

All of it was on the built page, in Chromium.

- **The figures.** About 3,000 random changes were made through the page's controls: walkers at each edge of an age band, routes, nights, picks, expenses, memberships, tips, limits from €0 up, broken machines and readers, Undo and reloads. On 497 of the plans, the totals, verdicts, ledger, slips and daily bills were compared with a model written for this review, from the saved plan. All agreed.
- **Typing.** Amounts with commas, points, spaces and exponents, in English, German, French and Swiss German. Odd ages. Names with emoji, Hebrew, markup and accents. Dates typed, edited and cleared key by key, over New Year, on a leap day and in far time zones.
- **Doing things twice, and getting them back.** Double clicks on Remove, Add, Save and the next day's button. Undo, Redo and Start over, also straight after typing. Two tabs, a frozen tab, the Back button, full storage, and a repeated id in a saved plan.
- **Size and paper.** With 40 walkers on 22 days, each press that was timed took under 0.3 s. A4 printouts for 4 walkers in dark mode, and for 12. A window 320 pixels wide.
- **What's called proved.** In a scratch copy, all 121 claims were still proved with five slips in place together: choosing any number of nights gave one, a rest day was never remembered as planned, a rest day's expense went on the day of arrival, a new expense was halved, and a slip's total was halved. The committed code does none of these. README.md now says which part of each rule is proved.

Not tried: another browser, a browser that's killed, and a tab from before rest days.
