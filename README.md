# Shift Pattern Review

This page helps a works council to answer a proposed round-the-clock shift pattern. You draw a cycle of shifts and stagger the crews. The page tests it against the council's terms, and prints a comparison with the present pattern. It has no server, and nothing leaves the browser.

It's written in Stet, whose pages are experimental, and it has only been tried in Chromium. To start it, run this in the project's folder, and open the address that it prints.

    stet run --watch

## From a proposal to a printed comparison

A first visit shows an example, whose limits are not legal advice. The figures below are for 2027.

1. **Read the verdict.** The proposed pattern is chosen, and says "Breaks 4 of 6 terms". The council's terms list each breach, such as "Crews A, B, C, D: no free weekend all year." Week 2 shows why, since its weekend is "Lost to Friday night".
2. **Draw.** Pick Off, and click the middle of Friday in week 2. That weekend is now "Free", and the proposal "Breaks 2 of 6 terms". This has a cost, for the wheel now shows 32 h unstaffed.
3. **Open "Unroll the year".** It shows each crew's calendar, and how its minutes add up. Crew A has 13 of 52 weekends free.
4. **Open "Compare".** It sets the two patterns side by side. Crew A's "Nights in a row" go from 3 to 5, and the 5 has a ✕ because the limit is 4.
5. **Print.** Write the council's response, and press "Print comparison".

For a review of your own, enter the council's limits, and then choose and draw each pattern in turn.

- Click or drag over the days, or type E, L, N and O for Early, Late, Night and Off. Escape drops a drag.
- Turn a ring of the wheel, or enter a number, to offset a crew.
- "Name and times" sets a pattern's hours, and "More shifts" adds, edits and removes shifts of its own.
- "Start from" replaces the whole pattern, added shifts included, with a template or a copy of the other pattern.
- "Change", under the council's terms, sets when the weekend begins and ends.
- "Unroll the year" has the year, the clock changes, which start as Central Europe's, and a CSV of all the shifts.
- "Save to a file" passes the review to another member.

## Known limits

- Ctrl+Z in a limit's field shows the old limit beside the new one's verdict, until the field is left.
- A finger can't turn a ring from the wheel's side.
- With a weekend from Saturday 06:00, a shift on Saturday from 00:00 to 06:00 costs it if drawn as Friday's Night, but not if drawn as Saturday's Early.

## The rules

The owner's brief, in SPEC.md, gives the first three.

1. Rest and nights in a row are checked across the join where the cycle repeats, and so are working days in a row.
2. A weekend is free only if no shift touches it, including Friday's night shift.
3. Each crew's yearly minutes equal the sum of its actual shifts.

A rule that's marked † settles something that the brief leaves open, and a council's agreement may settle it differently.

### Cycles and crews

- A cycle has 1 to 16 whole weeks, so one of ten days is drawn as ten weeks. Each kind of shift has the same hours on every day. †
- There are 1 to 8 crews, which are compared by their letters. An offset of 7 means that a crew works everything seven days later. †
- An offset is always within its cycle. One that's typed, left over from a longer cycle or already kept in the browser goes round it. †
- Nothing that's done to one pattern alters the other.

### Added shifts

- A pattern has up to five added shifts, each with its own brush and colour. Each has a name of 1 to 20 characters, a letter from A to Z to draw it by, and a start and a different end.
- A name's characters are counted as they're seen, so an accented letter is one, however it's typed. †
- Names and letters are unique in a pattern, ignoring case. Early, Late, Night, Off, E, L, N and O are taken.
- An added shift is work in every term and figure. One that doesn't staff the works is left out only of staffed hours and "Stagger evenly".
- A shift stays on its days when it's edited. Removing one that's drawn asks what takes its days, and one Undo restores both. Adding, editing or removing a shift never changes what's worked on any other day.

### Nights

- Night runs past midnight or begins after it, and follows the day that it's drawn on. So Friday's Night from 00:00 to 08:00 is worked on Saturday. An added shift that's marked as a night shift follows all of Night's rules, and any other shift begins on its own day. †
- A shift counts as a night if it's Night or is so marked, or if three hours or more of it in all fall between 23:00 and 06:00. That period and the three hours are fixed. Each pattern goes by its own hours on the clock, so a clock change alters nothing.
- A shift that counts as a night is one in every term and figure, but keeps its name, its letter and its time. Nights of any kind that are drawn on consecutive days are one run.

### Weekends

- The council sets when the weekend begins, from Friday 12:00 to Saturday 12:00, and when it ends, from Sunday 12:00 to Monday 12:00. Both are by the clock and to the minute, and are saved as one change. At first it's Saturday 00:00 to Monday 00:00.
- It holds for both patterns and every crew. Moving it changes no shift, and no figure or verdict but those on weekends.
- Friday's night shift is any shift that's drawn on Friday, counts as a night and ends after Saturday 00:00. It always costs the weekend, even if it's over before the weekend begins.
- A shift that meets a weekend only at an edge doesn't touch it. A weekend belongs to the year of its Saturday, whenever it begins. †
- The shading on the cycle and the wheel follows the weekend's hours. The calendar frames a free weekend's Saturday and Sunday, even if a shift lies before or after it on one of them.

### Terms and the year

- A figure that equals its limit keeps the term, and hours are compared to the minute. †
- "Rest after nights" follows any night whose next day isn't a night. Runs go by the day that a shift is drawn on, so a day that's drawn as Off ends one, even if the next day's shift begins that night. †
- "Hours in seven days" is the largest sum of the shifts drawn on seven consecutive days of the repeated cycle, each whole and by the clock. A sum over the limit is the term's one breach. The earliest day in the cycle wins a tie, and may be a day off. †
- A shift counts whole, with its breaks, in the year of the day that it's drawn on. Leave and public holidays aren't taken off. †
- Minutes are those that really pass, so a night is an hour shorter or longer when the clocks change. A rest that only the spring change takes under its limit is a breach. A rest belongs to the year of the shift before it, even if it lasts into the next spring. †

### What's typed

- A limit on rest, or on hours in seven days, is a whole number of minutes from 0 to 999 hours, typed as 11, 11.5, 11,5 or 11:30. A decimal has one or two places and is never rounded, so "11.30" means 11 h 18. The other limits are whole numbers from 0 to 999. †
- Limits, offsets and the year can be typed in any script's digits. †
- A limit, a shift or a weekend that breaks its rules is refused with advice, and the old one stays. A weekend's time can't be blank.
- A typed name never changes the order of the hours, numbers and words round it, on screen or on paper. Saved reviews and the CSV hold it as it was typed.

### Drawing and scrolling

- A click, a tap or a drag changes only what the member pointed at. A press on a shift's block means the day that the shift is drawn on, across the join too. Where blocks overlap it means the one on top, and beside a block it means the day under the pointer.
- A drag doesn't take in an earlier day's block that it only crosses. It does take in one that it's let go on, in the week where it began.
- A double click does what one click does if the first takes away what it was on, such as a dialog, a menu or a block. Quick clicks on different days all draw.
- A stroke or a turn of a ring counts even straight after typing. The entry is one change and the stroke the next, and a refused entry still gets its advice.
- Drawing never moves the days, at any width, wherever the page is scrolled to. So the warning about an unreadable review leaves a gap until the page is reloaded, and an edit that shortens the page may leave room under its foot.
- That room goes when the window is resized, turned or zoomed, at a change from another tab, and at an Undo or a Redo, including the browser's own in a field. Only the page's margin is then left, and a page that fits the window is shown from its top.

### Undo and other tabs

- The last 1,000 changes can be undone, until the page is reloaded or another tab changes the review. Undo can reach any text that was deleted from the response.
- Undo and Redo say what they changed. Their keys do nothing while a dialog is open.
- If a tab has missed another's changes, its next change is refused with a notice, and it catches up.

### Kept reviews and files

- Every change is kept in the browser, but a crash may lose the last minute's work, so save to a file whatever matters.
- If the kept review can't be read, as after a rollback, the example stands in, with a warning until the first change. The unreadable review isn't offered as a file.
- Before a file replaces the review, the page asks whether to save the current one first, open without saving, or cancel. It doesn't ask if the current review is the untouched example, or the same as the file's. Opening can be undone.
- A file doesn't open if its shifts, offsets, limits or weekend break the rules above.
- In the CSV, "Day" is the day that a shift is drawn on, and its start and end have their own dates. It begins with a byte-order mark, for Excel, only if a name in it isn't ASCII.
- Every review that an earlier release kept or saved still opens, with the same answers.
- Reload any tab that's still open on an earlier release. Those silently drop added shifts, the limit on seven days and the weekend's hours, if they're too old to have them, and then count from Saturday 00:00 to Monday 00:00. One without added shifts can't read a review that draws one, and the earliest can't read a rest limit that isn't whole hours.

## What's proved, and what's only tested

These are proved for any cycle, shifts, offsets, limits and weekend.

- **Nights and weekends.** A shift counts as a night, and a weekend is free, exactly when the rules above say so. A weekend is only said to be lost to Friday night, or to a shift that runs into it, if that's so. Moving the weekend changes no shift, and no figure or verdict but those on weekends, and making it longer never frees one.
- **Verdicts.** A term that has a limit is kept exactly when every crew is within it, across the join too, and any other is "Not checked". Rest is measured by the clock in the repeating cycle, and in real minutes in each crew's year. "Keeps every term" is said exactly when some term has a limit and none is broken.
- **Breaches.** Every breach is listed once, with its true days, length, crew or number, and nothing else is. For weekends in a row, only each crew's longest run is listed. Two of a crew's rests that a clock change cuts to the same length are one breach.
- **Minutes.** A crew's year has each day once, with the right shift. Its minutes are the sum of those shifts' real lengths, and the rows of "How the minutes add up" come to that total.
- **Figures.** Each of a crew's eleven figures is right, with the average week rounded to the minute, and has a ✕ exactly when it's past its limit. If both patterns have the figure, a change that takes it past a limit is marked as worse, and one that brings it back as better. One that only the proposal has can get a ✕ without being marked as worse.
- **Edits.** Adding or removing a week or a crew, and setting an offset, leave every offset within the cycle. A drawn shift is always worked at its own hours. Adding or editing one changes no day's drawing and no other shift's hours or marks, and removing one gives just its days to the chosen shift. No change to one pattern alters the other.

Apart from those on offsets, the proofs don't rule out that the page stops with an error in place of an answer. A pattern's shape, the ranges of the limits, the year and the weekend, and a year's length and order of clock changes are checked at run time.

The rest is only tested.

- The proofs take the year's days and clock changes as given. Tests compare them with Stet's calendar and time zone libraries, and compare every figure with a plain walk through the calendar, on generated patterns.
- Tests check which edit a click, a key or a dialog makes, and that each pattern's answers follow the chosen weekend, year and limits and are shown under that pattern.
- They check how answers are worded and drawn, such as a breach's sentence, which note a lost weekend gets, the badge's colour and count, and the "Change" column.
- They check unstaffed hours, "Stagger evenly", "Start from", the other edits, printing and the example above.
- They check the last four groups of rules, from typing to files. That the days stay in place is tried at every tenth width from 340 to 1,400 pixels, and turning and zooming as changes of size. For a right-to-left name, they look for Unicode's isolate marks, and leave the ordering to the browser.

## The code

`stet test` runs the tests, `stet prove` proves the claims, and `stet release` writes the site to site/dist. These paths are under site/src.

- rules/ has the rules, with no vars or views, and its lemmas/ has the longer proofs. rules/meaning.stet says what it means to keep each term. It, the spec functions and the tests' plain models look like copies of the code on purpose, so don't merge them with it.
- state.stet holds the review, its history and any drag that's under way. painting.stet and review_files.stet act on it, and shifts_csv.stet writes the CSV.
- app.stet lays out the page, and views/ draws its parts. Build a dialog that has fields on `FormDialog`, and show any typed name through `words.typed`.
- double_click.stet drops the second half of a double click where it would do harm, and foot.stet looks after the room under the page's foot.
- The tests share helpers.tests and rules/samples.tests. old_releases.tests has reviews as they were saved, whose field names must stay, whatever the code calls them.

The page uses Stet's look, icons, tabs, dialog, menus, toasts, tooltips, shortcuts, uploads, extra/undo and extra/data_table. It leaves three parts that might seem to fit.

- The cycle and the calendar aren't extra/data_table's grid, since they're drawings, and a night has to lie across two days.
- The wheel doesn't use extra/zoomable, since it always fits, and a drag there turns a ring.
- The comparison doesn't use extra/diff_view, which compares text and not figures.
