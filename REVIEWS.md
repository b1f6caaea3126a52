# Reviews

## 8 January 2027, at 6eb03db

Two bugs, both in drawing with a mouse. I found no wrong figure or verdict for a pattern as it's drawn.

### What I tried

All of it was on the built page, in Chromium.

- 300 random reviews against a model written apart from the code, with real time zones. They had up to 16 weeks, 8 crews and five added shifts, and any hours, weekend, year and clocks. Every crew's figures and ✕ marks, the verdicts, the weekend strips, the weeks marked "Free" and the unstaffed hours agreed.
- The minute on each side of a weekend's edge, odd limits, odd names in the CSV, and files that were cut short, doubled, or had a blank or out-of-range weekend.
- Replacing a review and getting it back, two tabs, a damaged kept review, a killed browser, and the previous release beside this one.
- Doing things twice, and going straight from one control to the next.
- The largest review, which takes under half a second a click, fits a phone's width and prints on eight pages. The example prints on two.

### Bugs, worst first

**1. A double click on a dialog's Save or Cancel overwrites the day behind the button, without a word.**

- Input: on a first visit, in a viewport of 1366 × 768, choose "Start from", then "Five crews, 2-2-2-4". Scroll just far enough to reach "Change", set the weekend's end to Monday 06:00, and double-click Save. My clicks were about 0.15 s apart. It happens whenever the button lies over a day.
- Right answer: what one click gives. Week 5 stays `--EELLN`, and the proposal breaks 2 of 6 terms. The ticket and README.md say that moving the weekend changes no shift, and no verdict but those on weekends.
- What it did: week 5 became `--EELLE`, and that was kept. The proposal breaks 3 of 6 terms, with "Only 8 h after the late shift on Saturday of week 5", and has 40 h unstaffed. Undo brings the night back, if the member notices before a reload.
- Cancel does it too. On a first visit at 1366 × 650, choose the present pattern, open "Name and times" and double-click Cancel. Nothing should change. Sunday of week 4 went from Off to Early, and "Keeps every term" became "Breaks 4 of 6 terms".

**2. The first stroke after typing a limit or an offset is thrown away.**

- Input: on a first visit, type 12 in "Rest between shifts", and don't press Enter or Tab. Drag from Monday to Friday of week 3, with the Early brush that's already chosen.
- Right answer: the limit is 12 and week 3 is `EEEEEEE`, as it is if Enter is pressed first. README.md says that a click or a drag draws.
- What it did: the limit was saved, but week 3 stayed `--ELLEE`, with no notice. A single click is lost in the same way, and the next one works.
- The wheel does it too. Type 8 as crew B's offset, and then turn crew A's ring by a quarter. A's offset should be 7, and stayed 0.

### For the owner to decide

README.md names each of these, so I don't count them as bugs. The patterns have one crew and the example's limits.

- **Friday's night costs a weekend that it doesn't touch.** This is README.md's open question. With a weekend from Saturday 06:00, `-LLLL--` has 52 free weekends if Late is 18:00–01:59, and none if it's 18:00–02:00, though that's over four hours before the weekend begins.
- **The same hours can get opposite verdicts.** With that weekend, work from 00:00 to 06:00 on Wednesday to Saturday gives no free weekend if it's drawn as Night (`-NNNN--`). Drawn as Early (`--EEEE-`), it gives 52 and "Keeps every term", though it counts as a night both ways.
- **Five nights running can pass a limit of four.** With Early at 00:00–08:00, `NNN-EE- -------` works every night from Monday's to Friday's. Runs go by the day that's drawn, so "Nights in a row" is 3 and is kept. Only "Rest after nights" objects, and if that's blank, the page says "Keeps every term".
- **A tab that's still on the previous release erases the weekend's hours.** `LLLLL--` with a weekend from Friday 18:00 breaks 2 of 6 terms. After one letter was typed in the old tab's response, the new tab went back to Saturday 00:00 and "Keeps every term", with no notice and no Undo.
- **A rest typed as "11.30" is 11 h 18.** The field then shows 11:18, but a member who meant half past and doesn't look gets a limit that's 12 minutes too lax.
- **Kept work can be lost.** A day that was drawn a second before the browser was killed was gone afterwards, with no notice. A kept review that's cut short gives way to the example, with a warning, and the page offers no way to get its text back.
