// When the weekend begins and ends. A day and its time are saved together, since either may be out
// of range until the other has changed.
import time { TimeOfDay }
import ../rules/shifts { minutes_per_day }
import ../rules/weekends { Beginning, Ending, Weekend }
import ../state
import ./dialogs { FormDialog, Mistake, merged }
import ./hours_form { minute_of_day, time_of_day }
import ./words

const begins_advice = "Weekend begins: give a time from Friday 12:00 to Saturday 12:00."
const ends_advice = "Weekend ends: give a time from Sunday 12:00 to Monday 12:00."

// `day` counts from Saturday, so Friday is -1.
data Entry { day: Int, clock: TimeOfDay? }

fn Entry.new(minute: Int) -> Entry {
  Entry {
    day: minute.floor_div(minutes_per_day),
    clock: time_of_day(minute.floor_mod(minutes_per_day)),
  }
}

fn Entry.minute(self) -> Int? { @day * minutes_per_day + minute_of_day(try @clock) }

data Form { begins: Entry, ends: Entry }

fn Form.new(weekend: Weekend) -> Form {
  Form { begins: Entry(weekend.begins), ends: Entry(weekend.ends) }
}

fn Form.merged(self, opened: Form, latest: Form) -> Form {
  Form {
    begins: merged(@begins, opened.begins, latest.begins),
    ends: merged(@ends, opened.ends, latest.ends),
  }
}

fn Form.weekend(self) -> Weekend {
  first = @begins.minute() else fail Mistake { advice: begins_advice }
  begins = Beginning.of(first) else fail Mistake { advice: begins_advice }
  last = @ends.minute() else fail Mistake { advice: ends_advice }
  ends = Ending.of(last) else fail Mistake { advice: ends_advice }
  Weekend { begins, ends }
}

pub view WeekendDialog(on.close) {
  var opened = Form(state.weekend)
  var entered = Form(state.weekend)

  fn save() -> Bool {
    weekend = @entered.merged(@opened, Form(state.weekend)).weekend()
    state.save(state.review.with_weekend(weekend))
  }

  <FormDialog title="The weekend" save={save} on.close={on.close()}>
    <EntryFields label="Weekend begins" first_day={-1} entry={edit @entered.begins}/>
    <EntryFields label="Weekend ends" first_day={1} entry={edit @entered.ends}/>
    <small class="muted">
      "It holds for both patterns. A shift that touches these hours costs the crew that weekend, and Friday’s night shift always does."
    </small>
  </FormDialog>
}

view EntryFields(label: Str, first_day: Int, edit entry: Entry) {
  <div class="entry">
    <strong>{label}</strong>
    <select aria-label="{label} on" value={edit @entry.day}>
      for day in first_day..first_day + 2 {
        <option value="{day}">{words.weekend_day(day)}</option>
      }
    </select>
    <input type="time" aria-label="{label} at" value={edit @entry.clock}/>
    <small class="muted">
      "From {words.weekend_day(first_day)} 12:00 to {words.weekend_day(first_day + 1)} 12:00."
    </small>
  </div>
}
