// The card that unrolls the pattern over a year, one crew at a time.
import fields
import icons { Icon }
import extra/data_table { column }
import widgets/toasts
import ../rules/pattern { crew_names }
import ../rules/review { Review }
import ../rules/roster { Roster }
import ../rules/shifts { ShiftKinds }
import ../rules/year { Clocks, YearNumber }
import ../shifts_csv
import ../state
import ./calendar { Calendar, Legend }
import ./number_field { NumberField }
import ./words { duration }

const year_advice = "Give a year from 2007 to 9998."

pub view YearCard() {
  var chosen = 0
  live crew = min(@chosen, state.shown.rosters.size - 1)
  live roster = state.shown.rosters[@crew]
  live kinds = state.shown.pattern.kinds

  <section class="card stack year">
    <header>
      <hgroup><h2>"Crew {crew_names[@crew]} in {state.review.year}"</h2></hgroup>
      <YearFields/>
    </header>
    <div class="row spread">
      <div class="segmented" role="group" aria-label="Crew">
        for index in 0..state.shown.rosters.size {
          <button
            aria-label="Crew {crew_names[index]}"
            aria-pressed={index == @crew}
            on.click={@chosen = index}
          >
            {crew_names[index]}
          </button>
        }
      </div>
      <Legend kinds={@kinds}/>
    </div>
    <dl class="stats">
      <div><dt>"Shifts"</dt><dd>"{@roster.shifts()}"</dd></div>
      <div><dt>"In the year"</dt><dd>{duration(@roster.minutes)}</dd></div>
      <div><dt>"Average week"</dt><dd>{duration(@roster.minutes_per_week())}</dd></div>
      <div>
        <dt>"Free weekends"</dt><dd>"{@roster.free_weekends()} of {@roster.saturdays().size}"</dd>
      </div>
    </dl>
    <Calendar roster={@roster} kinds={@kinds}/>
  </section>
  <section class="card stack sum">
    <header>
      <hgroup>
        <h2>"How the minutes add up"</h2>
        <p>
          "Each shift counts from its start to its end, breaks included, on the day that it’s drawn."
        </p>
      </hgroup>
      <button class="small" on.click={shifts_csv.download()}>
        <Icon name={icons.download}/>"All crews’ shifts as CSV"
      </button>
    </header>
    <Sum roster={@roster} kinds={@kinds}/>
  </section>
}

fn enter_year(entered: Int?) {
  if entered is some(number) and YearNumber.of(number) is some(year) {
    state.save(Review { ..state.review, year })
  } else {
    toasts.show(year_advice, kind: :error)
  }
}

view YearFields() {
  <div class="row settings">
    <label>
      "Year"
      <NumberField label="Year" number={state.review.year} on.enter={enter_year(value)}/>
    </label>
    <label>
      "Clocks"
      <select
        aria-label="Clocks"
        value={state.review.clocks}
        on.change={state.save(Review { ..state.review, clocks: value })}
      >
        for clocks in Clocks.all { <option value={clocks.name}>{clocks.label}</option> }
      </select>
    </label>
  </div>
}

data SumRow { id: Text, shift: Text, count: Text, length: Text, minutes: Text }
SumRow is fields.Fields

fn sum_rows(roster: Roster, kinds: ShiftKinds) -> List<SumRow> {
  tallies = roster.tallies()
  in_order = kinds.duties().flat_map(duty => tallies.filter(tally => tally.duty == duty))
  var rows = in_order.map(tally => {
    is_usual = kinds.hours(tally.duty)?.minutes() == tally.minutes_each
    label = words.shift_name(kinds, tally.duty)
    SumRow {
      id: "{tally.duty.name} {tally.minutes_each}",
      shift: if is_usual { label } else { "{label}, clock change" },
      count: "{tally.count}",
      length: tally.minutes_each.with_commas(),
      minutes: (tally.count * tally.minutes_each).with_commas(),
    }
  })

  rows.push(SumRow {
    id: "total",
    shift: "Total",
    count: "{roster.shifts()}",
    length: "",
    minutes: roster.minutes.with_commas(),
  })

  rows
}

view Sum(roster: Roster, kinds: ShiftKinds) {
  live columns = [
    column("shift", "Shift", sortable: false, cell_class: "wrap"),
    column("count", "Count", sortable: false, numeric: true),
    column("length", "Each", sortable: false, numeric: true),
    column("minutes", "Minutes", sortable: false, numeric: true),
  ]
  live table = data_table.table(sum_rows(roster, kinds), row => row.id, @columns)

  <data_table.Table table={@table} label="Minutes by kind of shift" cards={false}/>
}
