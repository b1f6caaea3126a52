# Shift Pattern Review

A page for a works council that has to answer a proposed round-the-clock shift pattern. It unrolls one cycle across staggered crews, tests it against the council's terms, and prints a comparison with the present pattern. It has no server, and nothing leaves the browser. It's written in Stet, whose pages are experimental, and it has only been tried in Chromium.

    stet run --watch    # serves the page
    stet test
    stet prove
    stet release        # writes the site to site/dist

## Using it

The page opens on an example, whose limits are only examples and not legal advice. Choose the present or the proposed pattern, and replace it with your own.

1. **Draw.** Pick a shift and click or drag over the days, or type E, L, N and O. Escape drops a drag. Turn a ring of the wheel, or enter a number, to offset a crew. Enter the council's limits, and each breach is reported as you draw.
2. **Unroll the year.** See each crew's calendar, and how its minutes add up. Choose the year and the clock changes here, which start as Central Europe's.
3. **Compare.** Read the two patterns term by term and crew by crew, write the council's response, and print it.

Every change can be undone, and is kept in the browser. "Save to a file" passes a review to another member.

## The rules that it keeps

- Rest, nights in a row and working days in a row are checked across the join where the cycle repeats.
- A weekend is free only if no shift touches it, including Friday's night shift.
- Each crew's yearly minutes equal the sum of its actual shifts.

The brief leaves these open, and a council's agreement may settle them differently.

- A weekend runs from Saturday 00:00 to Monday 00:00, and belongs to the year of its Saturday. A shift that ends at Friday midnight doesn't touch it.
- A night shift runs past midnight or begins after it. A day's night is the one that follows it, so Friday's night from 00:00 to 08:00 is worked on Saturday.
- A shift counts whole, with its breaks, in the year of the day that it's drawn on. Leave and public holidays aren't taken off.
- Minutes are those that really pass, so a night is an hour shorter or longer when the clocks change. A rest that only the spring change takes under its limit is a breach.
- A figure that equals its limit keeps the term. "Rest after nights" follows any night whose next day isn't a night.
- A cycle has 1 to 16 whole weeks, so one of ten days is drawn as ten weeks. Each kind of shift has the same hours on every day.
- There are 1 to 8 crews, which are compared by their letters. An offset of 7 means that a crew works everything seven days later.

## What's proved, and what's only tested

These are proved in site/src/rules, for any cycle, shift times, offsets and limits. A proof covers the calls that return, and doesn't rule out a panic.

- **Rest.** If a rest term is kept, then no rest that it covers is shorter by the clock, on any day of any repeat of the cycle. Each short rest that's found in the cycle is a real one.
- **Runs.** The terms on nights and working days in a row are kept exactly when the endlessly repeated cycle has no longer run.
- **Weekends.** A weekend is counted as free exactly when no shift overlaps it, and never after a Friday night shift. The term on free weekends is kept exactly when every crew has enough.
- **Minutes.** A crew's year has each day once, with the shift that the cycle and its offset give it, and its minutes are the sum of those shifts' real lengths.

The rest is only tested.

- Where the year begins and ends, which days are Saturdays, and when the clocks change. The proofs take these as given, and tests compare them with Stet's calendar and time zone libraries.
- Rests that a clock change shortens, weekends worked in a row, and the other figures of the comparison. These are compared with a plain walk through the calendar, on generated patterns.
- Unstaffed hours, and "Stagger evenly".
- All that the page says and draws, and its gestures, undo, saving, files and printing.

## The code

site/src/rules has the rules, with no vars or views. state.stet holds the review and its history, painting.stet and files.stet act on it, and site/src/views draws it.

The page uses Stet's look, icons, tabs, dialog, menus, toasts, tooltips, shortcuts, uploads, extra/undo and extra/data_table. It leaves these:

- extra/data_table's grid, for the cycle and the calendar. Those are drawings and not rows of records, and a night has to lie across two days.
- extra/zoomable, for the wheel, which always fits. A drag there turns a ring.
- extra/diff_view, for the comparison, since it compares text and not figures.
