// One crew's year under the present pattern and under the proposed one.
import fields
import extra/data_table { column }
import ../rules/breaches { Verdict }
import ../rules/figures { Figure, Measure, Trend, figure, is_crossed, trend }
import ../rules/pattern { crew_names }
import ../state
import ./strips { WeekendStrip }
import ./words

data Cell { text: Text, is_breach: Bool }
data Row { label: Text, present: Cell, proposed: Cell, change: Text, trend: Trend }
Cell is fields.Fields
Row is fields.Fields

pub view CrewComparison(crew: Int) {
  live rows = Measure.all.map(measure => {
    (before, after) = (figure(state.present, crew, measure), figure(state.proposed, crew, measure))
    Row {
      label: measure.label,
      present: cell_of(before, measure, crew, state.present_verdicts),
      proposed: cell_of(after, measure, crew, state.proposed_verdicts),
      change: difference(measure, before, after),
      trend: trend(measure, before, after),
    }
  })

  live columns = [
    column("label", "Crew {crew_names[crew]}", sortable: false, cell_class: "wrap"),
    column("present.text", "Present", sortable: false, numeric: true),
    column("proposed.text", "Proposed", sortable: false, numeric: true),
    column("change", "Change", sortable: false, numeric: true),
  ]
  live table = data_table.table(@rows, row => row.label, @columns)

  <div class="comparison" data-crew={crew}>
    <data_table.Table table={@table} label="Crew {crew_names[crew]} compared" cards={false}>
      view cell(row, field) {
        match field {
          "present.text" => <Value cell={row.present}/>
          "proposed.text" => <Value cell={row.proposed}/>
          "change" => <span class="trend-{row.trend.name}">{row.change}</span>
          else => "{row.label}"
        }
      }
    </data_table.Table>
    <WeekendStrip label="Present" roster={state.present.rosters.get(crew)}/>
    <WeekendStrip label="Proposed" roster={state.proposed.rosters.get(crew)}/>
  </div>
}

view Value(cell: Cell) {
  if cell.is_breach {
    <strong class="breach" data-tip="This breaks a term">"✕ {cell.text}"</strong>
  } else {
    {cell.text}
  }
}

fn cell_of(value: Figure, measure: Measure, crew: Int, verdicts: [Verdict]) -> Cell {
  is_breach = is_crossed(verdicts, crew, measure, value)
  match value {
    :amount(amount) => Cell { text: written(measure, amount), is_breach }
    :endless => Cell { text: "no end", is_breach }
    :absent => Cell { text: "–", is_breach }
  }
}

fn written(measure: Measure, amount: Int) -> Text {
  if measure.is_duration { words.duration(amount) } else { amount.with_commas() }
}

fn difference(measure: Measure, present: Figure, proposed: Figure) -> Text {
  match (present, proposed) {
    (:absent, _) | (_, :absent) => "–"
    (:amount(before), :amount(after)) if after > before => "+{written(measure, after - before)}"
    (:amount(before), :amount(after)) if after < before => "−{written(measure, before - after)}"
    (:amount(_), :endless) => "more"
    (:endless, :amount(_)) => "fewer"
    else => "same"
  }
}
