# Reviews

Each review describes the page at its own commit. The wrong walker, the forgotten expense, the lost stew, the cut names and the date's Undo have since been fixed. The other questions are settled, and README.md has them under "Limits".

## 2027-01-08, second review, at 2ea4a14

No new bug was found. The first review's bug, below, is still open, and is easier to reach than it says.

### The open bug needs only one tab

Start from the example family, in Chromium.

1. Press "Edit Felix" and type 10 as his age. Don't save. Go to another site.
2. In the same tab, open the page again by its address. Remove Felix and add Oma, aged 70.
3. Press the browser's Back button twice. Felix's form is still open. Press Save.

- **The right answer:** Oma stays 70, since nobody edited her, and the withdrawals stay at €1,770.
- **What happened:** she's "Age 10, child rate", and the withdrawals are €1,620, with no warning.

### For the owner to decide

Each starts from the example family. None breaks a rule in SPEC.md or README.md.

- **An expense that's typed but not added is left out, and nothing says so.** On day 5, type "Guide" and 200, and press "On to day 6", which is just below the form. Cash and Bills say to withdraw €1,670, where the guide needs €1,870. That's more than the reserve. The text is still in day 5's form. Should Cash or Bills mention it?
- **"Use these picks every night" at Adlerhorst takes away Anna's stew on the six other nights.** Adlerhorst sells no stew, so she has Käsespätzle there, and that counts as choosing another dish. Her verdict goes from "Join: €7.30 ahead" to "Don't join: €6.50 short". Rooms and showers survive a hut that lacks them. Should the stew?
- **A killed browser loses its last few seconds,** as README.md allows. Felix was removed, and was back after a kill at 3 seconds, but not at 8.
- **README.md's limit about a tab that runs an earlier page may be out of date.** Three earlier pages (541fe81, 12fdbbc and 8ce3ba3) were built with today's toolchain. Once the current page had saved, a change in the old tab said "Your changes couldn't be saved on this device", and the tip, rest days and expenses were kept. So the first review's lost tip wasn't seen again. A page built by an earlier toolchain wasn't tried, and may still lose it.
- **Two small things.** Undo takes back a typed date a key at a time, so from 14 November to 25 February it passes three dates that nobody meant. On a phone 360 pixels wide, Maximilian and Maximiliane are both "Maxi…" on the picks.

### What was tried

All of it was on the built page, in Chromium.

- **From a press to the plan.** The first review began from the saved plan, so this one checked the step before. About 1,500 random changes were made by mouse, by touch and by keyboard. After each, the saved plan was compared with what README.md says the press should do: picks, All and None, nights and their copies, repeating a night, walkers, routes, expenses, memberships, cash, Undo and Redo. All agreed.
- **Stale screens.** After 689 of those steps, the open screen and the picture were compared with the same plan freshly loaded. All agreed. So did 332 prices on the picks with the price list, and each place in the picture opened its own day on a walk of 16 days.
- **Saving.** Storage that's denied, a plan saved by an early build, Back to a page that has to reload, and another tab's change while an amount or an expense is half typed.
- **Typing.** Amounts in eight languages, with Arabic and full-width digits. Years of two, five and six digits, and 31 December 9999. Half an emoji in a name. An amount ended by a tap, a right click or Start over.
- **Paper and sight.** Letter, A5 and A4 landscape, for 4, 9 and 25 walkers: every amount on the bills and slips is in the PDF. High-contrast colors on Days and Cash.

Not tried: another browser, a real phone, and a screen reader.

## 2027-01-08, at b8acb45

One bug was found. No wrong amount was found for any plan.

### Bug

**1. A walker's form that was left open saves its change onto a different walker, with no warning.** It takes two tabs, and one of them has to be away while the other changes the family.

Start from the example family, in Chromium.

1. In tab A, press "Edit Felix" and type 10 as his age. Don't save. Go to another site in that tab.
2. In tab B, remove Felix and add Oma, aged 70. The walk costs €2,445.90, and the withdrawals are €460, €730 and €580.
3. In tab A, press the browser's Back button. The form is still open, and says Felix, 10. Press Save.

- **The right answer:** Oma stays 70, since nobody edited her and the form named Felix. The form should close, as it does if tab A stays on the page, or the change should be turned down. README.md says that a change never overwrites another tab's.
- **What happened:** in both tabs, Oma is "Age 10, child rate". The walk costs €2,225.10, and the withdrawals are €430, €660 and €530. That's €150 too little, which is the whole reserve. Neither tab says anything. Undo is offered in tab A alone.
- **Names too:** type "Anne" in Anna's form in tab A, and leave. In tab B, start over and add Paul, 50. Back and Save in tab A renames Paul to Anne.

### For the owner to decide

README.md names each of these under "Limits". Each was tried.

- **A tab that still runs the page from before tips takes the tip out of the plan.** With 10% chosen in a new tab, one drink picked in the old tab (541fe81) set the tip to None in both, with no warning. The withdrawals fell from €1,760 to €1,670. Is "reload any such tab first" enough, when only README.md says it?

An earlier ticket (ca5398c) accepted the rest. These are what they can cost.

- **The reserve doesn't cover a card reader that fails,** though that's the reason given for trusting them. The example family reaches Eissee Hut with €177.80, reserve included, and its bill is €295.20. The next machine is a day away.
- **Start over and then a reload loses the plan for good,** since a reload empties Undo. The question that's asked first doesn't mention that your own expenses go too.
- **A saved plan that's cut short** is announced, but after the next change its text is only in the browser's storage.
- **Names can look alike or blank.** "Аnna" with a Cyrillic А is accepted beside Anna, and so is a name of one Braille blank (U+2800).

### What was tried

All of it was on the built page, in Chromium.

- **The figures.** About 3,000 random changes were made through the page's controls: walkers at each edge of an age band, routes, nights, picks, expenses, memberships, tips, limits from €0 up, broken machines and readers, Undo and reloads. On 497 of the plans, the totals, verdicts, ledger, slips and daily bills were compared with a model written for this review, from the saved plan. All agreed.
- **Typing.** Amounts with commas, points, spaces and exponents, in English, German, French and Swiss German. Odd ages. Names with emoji, Hebrew, markup and accents. Dates typed, edited and cleared key by key, over New Year, on a leap day and in far time zones.
- **Doing things twice, and getting them back.** Double clicks on Remove, Add, Save and the next day's button. Undo, Redo and Start over, also straight after typing. Two tabs, a frozen tab, the Back button, full storage, and a repeated id in a saved plan.
- **Size and paper.** With 40 walkers on 22 days, each press that was timed took under 0.3 s. A4 printouts for 4 walkers in dark mode, and for 12. A window 320 pixels wide.
- **What's called proved.** In a scratch copy, all 121 claims were still proved with five slips in place together: choosing any number of nights gave one, a rest day was never remembered as planned, a rest day's expense went on the day of arrival, a new expense was halved, and a slip's total was halved. The committed code does none of these. README.md now says which part of each rule is proved.

Not tried: another browser, a browser that's killed, and a tab from before rest days.
