# Shift Pattern Review

A page for a works council that has to answer a proposed round-the-clock shift pattern. It unrolls one cycle across staggered crews, tests it against the council's terms, and prints a comparison with the present pattern. It has no server, and nothing leaves the browser. It's written in Stet, whose pages are experimental, and it has only been tried in Chromium.

    stet run --watch    # serves the page
    stet test
    stet prove
    stet release        # writes the site to site/dist

## Using it

The page opens on an example, whose limits are only examples and not legal advice. Choose the present or the proposed pattern, and replace it with your own.

1. **Draw.** Pick a shift and click or drag over the days, or type E, L, N and O. Escape drops a drag. Turn a ring of the wheel, or enter a number, to offset a crew. Enter the council's limits, and each breach is reported as you draw.
2. **Unroll the year.** See each crew's calendar, and how its minutes add up. Choose the year and the clock changes here, which start as Central Europe's.
3. **Compare.** Read the two patterns term by term and crew by crew, write the council's response, and print it.

"Change", at the foot of the council's terms, sets when the weekend begins and ends. Both are saved together, as one change. The shading on the cycle and the wheel follows those hours, and the calendar frames a free weekend's Saturday and Sunday, even if a shift lies before or after it on one of them.

"More shifts" adds, edits and removes a pattern's own shifts. Each gets a brush, a colour and a letter to type, and stays on its days when it's edited. Removing one that's drawn asks what takes its days, and one Undo restores both. "Start from" replaces the added shifts along with the rest, from a template or from a whole copy of the other pattern. The keys for Undo and Redo do nothing while a dialog is open.

Every change is kept in the browser, and "Save to a file" passes a review to another member. In the CSV, "Day" is the day that a shift is drawn on, and its start and end have their own dates. It begins with a byte-order mark, for Excel, only if a name in it isn't ASCII.

Before a file replaces the review, the page asks whether to save the current one to a file first, open without saving, or cancel. It doesn't ask if the current review is the untouched example, or the same as the file's. Opening can be undone.

The last 1,000 changes can be undone, until the page is reloaded or another tab changes the review. Undo and Redo say what they changed, and Undo can reach any text that was deleted from the response. If a tab has missed another's changes, its next change is refused with a notice, and it catches up.

What the browser keeps has two limits, so save to a file whatever matters.

- A kept review that can't be read, as after a rollback, isn't offered as a file. The example stands in, with a warning until the first change. Earlier releases can't read a review, kept or in a file, that draws an added shift. If it draws none, they drop its added shifts and its limit on hours in seven days without a word. They drop the weekend's hours in the same way, and count from Saturday 00:00 to Monday 00:00, so reload any tab that's still open on one. The earliest also can't read a rest limit that isn't whole hours.
- A browser's crash may lose the last minute's work.

## The rules that it keeps

- Rest, nights in a row and working days in a row are checked across the join where the cycle repeats.
- A weekend is free only if no shift touches it, including Friday's night shift. That shift always costs the weekend, even if it's over before the weekend begins. It's any shift drawn on Friday, marked or not, that counts as a night and ends after Saturday 00:00.
- The council sets when the weekend begins, from Friday 12:00 to Saturday 12:00, and when it ends, from Sunday 12:00 to Monday 12:00, to the minute and by the clock. At first it's Saturday 00:00 to Monday 00:00. An entry that's blank or out of range is refused with advice, and such a file doesn't open.
- Both patterns, and every crew, are judged by the same weekend. Moving it changes no shift, and no figure or verdict but those on weekends.
- Each crew's yearly minutes equal the sum of its actual shifts.
- A shift counts as a night if it's drawn as Night or marked as a night shift, or if three hours or more of it in all, by the clock, fall between 23:00 and 06:00. That period and the three hours are fixed. Each pattern goes by its own hours, and a clock change alters nothing.
- Such a shift is a night in every term and figure, but keeps its name, its letter and its time. Nights of any kind that are drawn on consecutive days are one run.
- A rest keeps its term exactly when it's at least the limit, to the minute.
- "Hours in seven days" adds up the shifts drawn on any seven consecutive days of the repeated cycle, each whole and by the clock. It's kept exactly when the largest sum is at most the limit. Otherwise that sum is its one breach, from the earliest day in the cycle on a tie.
- An added shift is work in every term and figure. One that's marked as a night shift follows all of Night's rules. One that doesn't staff the works is left out only of staffed hours and "Stagger evenly".
- A pattern has up to five added shifts. Each has a name of 1 to 20 characters, a letter from A to Z, and a start and a different end. Names and letters are unique in a pattern, ignoring case, and Early, Late, Night, Off, E, L, N and O are taken. An entry that breaks a rule is refused with advice, and such a file doesn't open.
- Adding, editing or removing a shift never changes what's worked on a day that wasn't drawn with it. Nothing done to one pattern alters the other.
- Every review that an earlier release kept or saved still opens, with the same answers.
- A click, a tap or a drag changes only what the member pointed at. A press on a shift's block means the day that the shift is drawn on, across the join too. Where blocks overlap it means the one on top, and beside a block, the day under the pointer.
- A drag doesn't take in an earlier day's block that it only crosses. It does take in one that it's let go on, in the week where it began.
- A double click does what one click does if the first takes away what it was on, such as a dialog, a menu or a block. Quick clicks on different days all draw.
- Drawing never moves the days, at any width, wherever the page is scrolled to. So the warning about an unreadable review leaves a gap until the page is reloaded, and a stroke that shortens the page may leave room under its foot. So may another edit in this tab.
- There's no room under the page's foot, beyond its margin, after the window is resized, turned or zoomed, after an Undo or a Redo, or after a change from another tab. That includes the browser's own Undo and Redo in a field. A page that fits in the window is then shown from its top.
- A stroke or a turn of a ring counts even straight after typing. The entry is one change and the stroke the next, and an entry that's refused still gets its advice.
- A typed name never changes the order of the hours, numbers and words round it, on screen or on paper. Saved reviews and the CSV hold it as it was typed.

The brief leaves these open, and a council's agreement may settle them differently.

- A weekend belongs to the year of its Saturday, whenever it begins. A shift that meets it only at an edge doesn't touch it.
- A shift that's drawn as Night runs past midnight or begins after it. A day's night is the one that follows it, so Friday's night from 00:00 to 08:00 is worked on Saturday. An Early, a Late or an added shift without the night mark always begins on its own day.
- A shift counts whole, with its breaks, in the year of the day that it's drawn on. Leave and public holidays aren't taken off.
- Minutes are those that really pass, so a night is an hour shorter or longer when the clocks change. A rest that only the spring change takes under its limit is a breach. A rest belongs to the year of the shift before it, even if it lasts into the next spring.
- A limit on rest, or on hours in seven days, is any whole number of minutes from 0 to 999 hours, typed as 11, 11.5, 11,5 or 11:30. A decimal has one or two places, and is never rounded, so "11.30" means 11 h 18. The other limits are whole numbers from 0 to 999. Anything else is refused with advice, and the old limit stays.
- Limits, offsets and the year can be typed in any script's digits.
- Runs go by the day that a shift is drawn on, whenever it's worked.
- A figure that equals its limit keeps the term. "Rest after nights" follows any night whose next day isn't a night.
- A name's length is in characters as they're seen, so an accented letter is one, however it's typed.
- The first of the heaviest seven days can be a day off, if that ties with a later one.
- A cycle has 1 to 16 whole weeks, so one of ten days is drawn as ten weeks. Each kind of shift has the same hours on every day.
- There are 1 to 8 crews, which are compared by their letters. An offset of 7 means that a crew works everything seven days later.
- An offset is always within its cycle. One that's typed, or left over from a longer cycle, goes round it, and a file that has one outside it doesn't open. If the browser had already kept such a file, its offsets go round too.

## What's proved, and what's only tested

These are proved for any cycle, shift times, added shifts, offsets, limits and weekend hours. site/src/rules/meaning.stet says what it means to keep each term.

- **Nights.** A shift counts as a night exactly when it's drawn as Night, is marked as a night shift, or has three hours or more between 23:00 and 06:00. Every term and figure below goes by that.
- **Rest.** A rest term is kept exactly when none of its rests is too short. Each is measured by the clock in every repeat of the cycle, and in real minutes in each crew's year.
- **Runs.** The terms on nights, working days and weekends worked in a row are kept exactly when the repeating cycle gives no crew a run over the limit. Nights and working days go by the day that a shift is drawn on. So a day that's drawn as Off ends a run, even if the next day's shift begins that night.
- **Weekends.** A weekend is free exactly when no shift overlaps its hours and the crew doesn't work Friday's night shift, as defined above. That second condition only matters if the weekend begins after Saturday 00:00. The term on free weekends is kept exactly when every crew has enough.
- **Moving the weekend.** The same pattern has the same shifts and minutes under any weekend, and the same figures, verdicts and breaches, apart from those on weekends. Making the weekend longer never frees one.
- **Seven days.** The term is kept exactly when no seven days in a row have more hours drawn on them than the limit, across the join too. Its one breach gives the largest sum, and the earliest day of the cycle that begins such a sum.
- **Minutes.** A crew's year has each day once, with the shift that the cycle and its offset give it. Its minutes are the sum of those shifts' real lengths. The rows of "How the minutes add up" come to that total.
- **Verdicts.** Each term's "Kept", ✕ or "Not checked" follows from those rules and its limit. "Keeps every term" is said exactly when at least one term has a limit and none is broken.
- **Breaches.** Every breach is listed once, and nothing else is. A short rest has its true days and length, and a long run of nights or working days has its true start and whole length. The others have their true crew and number. For weekends in a row, only each crew's longest run is listed. Two of a crew's rests that a clock change cuts to the same length are one breach.
- **Figures.** Each of a crew's eleven figures is right, with the average week rounded to the minute. A figure has a ✕ exactly when it's past its limit.
- **Better or worse.** If both patterns have a figure, a change that takes it past a limit is marked as worse, and one that brings it back, as better. An added crew has nothing to be compared with, and nor has the rest after nights if one pattern has no nights. So those can get a ✕ without being marked as worse.
- **Offsets.** Adding or removing a week or a crew, and setting an offset, leave every offset within the cycle.
- **Added shifts.** A drawn shift is never taken for a day off, and is worked at its own hours. Adding or editing one changes no day's drawing, and no other shift's hours or marks. Removing one gives just its days to the chosen shift. No change to one pattern alters the other.

The proofs cover the calculations and the edits themselves. They don't cover which edit a click or a key makes, or how an answer is shown. Apart from those on offsets, they also don't rule out that the page stops with an error in place of an answer.

These are checked at run time.

- A pattern's shape, whenever one is made or read: its whole weeks, its crews and their offsets, its first Monday, its shifts' hours, names and letters, and that it has every shift that's drawn. So are the ranges of a limit, of the year and of the weekend's hours. A file that breaks one is refused.
- That a year has 365 or 366 days, and that its clock changes are in order, with the springs a year apart.

The rest is only tested.

- Where the year begins and ends, and when the clocks change. The proofs take these as given, and tests compare them with Stet's calendar and time zone libraries. Every crew's figures are also compared with a plain walk through the calendar, on generated patterns, years, first Mondays, clock rules and weekend hours.
- That both patterns are judged by the weekend, year and limits that were set, and that each answer is shown under the right pattern.
- How the answers are worded and drawn. That includes a breach's sentence, the note beside a week, the weekend's shading, the count in "Breaks 4 of 6 terms", the differences in the "Change" column, and which shifts share a row of the sum.
- Unstaffed hours, "Stagger evenly" and which shifts those two leave out, "Start from", and what the other edits do to the cycle.
- That each dialog makes just the change that was entered, to the right shift of the right pattern. That includes the weekend's dialog, and the question when a shift is removed.
- That older reviews open with the same answers.
- How a typed number is read, and that saved limits keep their meaning. Tests try every rest that a field can show, and every one that was saved in whole hours.
- Which day a click, a tap or a drag means, double clicks, and a stroke straight after typing. That the days stay in place is tried at every tenth width from 340 to 1,400 pixels.
- That no room is left under the page's foot, and that the strokes after it has gone move no day. Turning and zooming are tried as the changes of size that they make.
- That a name which runs from right to left is set apart wherever it's shown. The tests look for Unicode's isolate marks round it, and leave the ordering to the browser.
- The advice for a refused entry, and the page's other gestures, undo, saving, several tabs, files, the question before one opens, and printing.

No known bug is open. The six in REVIEWS.md are fixed.

## The code

site/src/rules has the rules, with no vars or views, and its lemmas/ has the longer proofs. state.stet holds the review and its history, painting.stet and files.stet act on it, and site/src/views draws it. double_click.stet watches the whole page for the second half of a double click. Show any name that was typed through `words.typed`.

The page uses Stet's look, icons, tabs, dialog, menus, toasts, tooltips, shortcuts, uploads, extra/undo and extra/data_table. It leaves these:

- extra/data_table's grid, for the cycle and the calendar. Those are drawings and not rows of records, and a night has to lie across two days.
- extra/zoomable, for the wheel, which always fits. A drag there turns a ring.
- extra/diff_view, for the comparison, since it compares text and not figures.
