# Reviews

Each describes the page as it was then. All six bugs have since been fixed, and the owner has kept the rule on Friday's night.

## 8 January 2027, at 6eb03db

Two bugs, both in drawing with a mouse. I found no wrong figure or verdict for a pattern as it's drawn.

### What I tried

All of it was on the built page, in Chromium.

- 300 random reviews against a model written apart from the code, with real time zones. They had up to 16 weeks, 8 crews and five added shifts, and any hours, weekend, year and clocks. Every crew's figures and ✕ marks, the verdicts, the weekend strips, the weeks marked "Free" and the unstaffed hours agreed.
- The minute on each side of a weekend's edge, odd limits, odd names in the CSV, and files that were cut short, doubled, or had a blank or out-of-range weekend.
- Replacing a review and getting it back, two tabs, a damaged kept review, a killed browser, and the previous release beside this one.
- Doing things twice, and going straight from one control to the next.
- The largest review, which takes under half a second a click, fits a phone's width and prints on eight pages. The example prints on two.

### Bugs, worst first

**1. A double click on a dialog's Save or Cancel overwrites the day behind the button, without a word.**

- Input: on a first visit, in a viewport of 1366 × 768, choose "Start from", then "Five crews, 2-2-2-4". Scroll just far enough to reach "Change", set the weekend's end to Monday 06:00, and double-click Save. My clicks were about 0.15 s apart. It happens whenever the button lies over a day.
- Right answer: what one click gives. Week 5 stays `--EELLN`, and the proposal breaks 2 of 6 terms. The ticket and README.md say that moving the weekend changes no shift, and no verdict but those on weekends.
- What it did: week 5 became `--EELLE`, and that was kept. The proposal breaks 3 of 6 terms, with "Only 8 h after the late shift on Saturday of week 5", and has 40 h unstaffed. Undo brings the night back, if the member notices before a reload.
- Cancel does it too. On a first visit at 1366 × 650, choose the present pattern, open "Name and times" and double-click Cancel. Nothing should change. Sunday of week 4 went from Off to Early, and "Keeps every term" became "Breaks 4 of 6 terms".

**2. The first stroke after typing a limit or an offset is thrown away.**

- Input: on a first visit, type 12 in "Rest between shifts", and don't press Enter or Tab. Drag from Monday to Friday of week 3, with the Early brush that's already chosen.
- Right answer: the limit is 12 and week 3 is `EEEEEEE`, as it is if Enter is pressed first. README.md says that a click or a drag draws.
- What it did: the limit was saved, but week 3 stayed `--ELLEE`, with no notice. A single click is lost in the same way, and the next one works.
- The wheel does it too. Type 8 as crew B's offset, and then turn crew A's ring by a quarter. A's offset should be 7, and stayed 0.

### For the owner to decide

README.md names each of these, so I don't count them as bugs. The patterns have one crew and the example's limits.

- **Friday's night costs a weekend that it doesn't touch.** This is README.md's open question. With a weekend from Saturday 06:00, `-LLLL--` has 52 free weekends if Late is 18:00–01:59, and none if it's 18:00–02:00, though that's over four hours before the weekend begins.
- **The same hours can get opposite verdicts.** With that weekend, work from 00:00 to 06:00 on Wednesday to Saturday gives no free weekend if it's drawn as Night (`-NNNN--`). Drawn as Early (`--EEEE-`), it gives 52 and "Keeps every term", though it counts as a night both ways.
- **Five nights running can pass a limit of four.** With Early at 00:00–08:00, `NNN-EE- -------` works every night from Monday's to Friday's. Runs go by the day that's drawn, so "Nights in a row" is 3 and is kept. Only "Rest after nights" objects, and if that's blank, the page says "Keeps every term".
- **A tab that's still on the previous release erases the weekend's hours.** `LLLLL--` with a weekend from Friday 18:00 breaks 2 of 6 terms. After one letter was typed in the old tab's response, the new tab went back to Saturday 00:00 and "Keeps every term", with no notice and no Undo.
- **A rest typed as "11.30" is 11 h 18.** The field then shows 11:18, but a member who meant half past and doesn't look gets a limit that's 12 minutes too lax.
- **Kept work can be lost.** A day that was drawn a second before the browser was killed was gone afterwards, with no notice. A kept review that's cut short gives way to the example, with a warning, and the page offers no way to get its text back.

## 8 January 2027, a second review, at 62db541

Four more bugs: three in drawing with a mouse, and one in how a shift's hours are shown. I found no wrong figure or verdict for a pattern as it's drawn. The code hasn't changed since the review above, so its two bugs are still open.

### What I tried

All of it was on the built page, in Chromium, where the first review didn't look.

- Whether the days stay under the pointer as a verdict changes, at widths from 340 to 1,400. Clicks and drags on shifts that cross midnight, and Escape during a drag.
- 750 random actions through the page's own controls, in 25 sessions. After every fifth, the comparison matched a fresh load of the kept review. Undo went back through each state to the example, Redo came forward again, and nothing stopped with an error.
- An emulated phone: a tap on each worked day and each block, scrolling over the cycle, and turning a ring.
- Fast typing on 16 weeks with a slowed processor, dates and times typed key by key, huge and odd numbers, and Ctrl+Z inside fields.
- Storage that's full or blocked, which warns and lets the work go on. Going away and back, and files with a byte-order mark, CRLF or Latin-1.
- Names in Arabic and Hebrew. PDFs on A4 and Letter, with a dialog open, with breaches that run over a page, and with wide figures.

### Bugs, worst first

**1. At some window widths, a click or a drag overwrites the week above.**

- Input: on a first visit, in a viewport of 683 × 650, which is half of a 1366 screen, choose "Start from", then "Continental 2-2-3". Pick Late. Without scrolling, drag straight from Monday to Friday of week 2, a quarter of the way down its row.
- Right answer: `EELLNNN LLLLLLL` for weeks 1 and 2, as at 1366 wide. The member only drew on week 2.
- What it did: `LLLLLNN L-EELLL`, and that was kept. As the button went down, "Keeps every term" became "Breaks …" and the whole cycle jumped 25 px down. Four days of week 1 were overwritten, one of them a Night, and week 2 got only its Monday.
- One click does it too, with the mouse held still. A click with Late, a fifth of the way down Tuesday of week 2, also turned Tuesday of week 1 from Early to Late, with no notice.
- The cycle jumps at widths of 664–686 and 1056–1074 here, which may depend on the fonts. It took a press in about the top third of a row, when both patterns kept every term.

**2. A click on a night that isn't drawn as Night changes the next day.**

- Input: set Late to 22:00–06:00, so that its brush says "counts as a night", and draw `LLLLL--`. Pick Off, and click the middle of the first L.
- Right answer: `-LLLL--`, which has four nights in a row. The shift that was clicked goes, as it does for a Night with the same hours.
- What it did: `L-LLL--`. The shift that was clicked stayed, and Tuesday's was erased.
- An added shift of 22:00–06:00 also stays when it's clicked with Off, unless it has the night mark, which is off at first.

**3. The comparison shows a shift's hours backwards if its name is in Arabic or Hebrew.**

- Input: add a shift named "تدريب", with the letter T, from 06:00 to 18:00. Draw it, and open "Compare".
- Right answer: its hours read 06:00–18:00, like the others in that English sentence.
- What it did: from left to right, the line read "Early 06:00–14:00, T = 18:00–06:00", and then the name. So a day shift reads as a night. A night named "לילה", from 18:00 to 06:00, read "M = 06:00–18:00". The figures are right.

**4. A drag from right to left misses the night that it ends on.**

- Input: on a first visit, pick Off. In week 1, drag from the middle of Wednesday's N to the middle of Monday's N, which lies over early Tuesday.
- Right answer: `-----LL`, as the same drag gives from left to right.
- What it did: `N----LL`.

### For the owner to decide

An owner could have wanted these, so I don't count them as bugs.

- **Ctrl+Z in a limit's field takes back the text and not the limit.** On the example, enter 8 for "Rest between shifts", and press Enter and then Ctrl+Z. The row reads "at least 11 hours" with a tick, though the proposal has a rest of 8 h. It stays so until the field is left, and a reload before that brings back 8.
- **A finger can't turn a ring from the side of the wheel,** where the drag begins straight down. It works from the top.
