// A pattern's name, first Monday and shift times. They're saved together, since a time that's half
// typed would otherwise be checked as if it were meant.
import time { Date }
import ../rules/changes { Details }
import ../rules/pattern { Pattern }
import ../rules/shifts { Duty }
import ../state
import ./dialogs { FormDialog, Mistake, merged }
import ./hours_form { HoursForm }
import ./words

data Form { name: Text, first_monday: Date?, early: HoursForm, late: HoursForm, night: HoursForm }

fn Form.new(pattern: Pattern) -> Form {
  Form {
    name: pattern.name,
    first_monday: pattern.first_monday,
    early: HoursForm(pattern.kinds.early),
    late: HoursForm(pattern.kinds.late),
    night: HoursForm(pattern.kinds.night),
  }
}

fn Form.merged(self, opened: Form, latest: Form) -> Form {
  Form {
    name: merged(@name, opened.name, latest.name),
    first_monday: merged(@first_monday, opened.first_monday, latest.first_monday),
    early: merged(@early, opened.early, latest.early),
    late: merged(@late, opened.late, latest.late),
    night: merged(@night, opened.night, latest.night),
  }
}

fn Form.details(self) -> Details {
  if @name.is_blank() { fail Mistake { advice: "Give the pattern a name." } }
  first = @first_monday else fail Mistake { advice: "Give the Monday on which week 1 begins." }
  if first.weekday() != 1 {
    fail Mistake {
      advice: "{words.date(first)} is a {words.weekdays[first.weekday() - 1]}. Week 1 has to begin on a Monday.",
    }
  }

  (early, late, night) = (@early.hours("early"), @late.hours("late"), @night.hours("night"))
  if not night.suits_a_night() {
    fail Mistake { advice: "The night shift has to run past midnight, or begin after it." }
  }

  Details { name: @name.trim(), first_monday: first, early, late, night }
}

pub view DetailsDialog(pattern: Pattern, on.close) {
  var opened = Form(pattern)
  var entered = Form(pattern)

  fn save() -> Bool {
    details = @entered.merged(@opened, Form(pattern)).details()
    state.make(:set_details(details))
  }

  <FormDialog title="Name and times" save={save} on.close={on.close()}>
    <label>"Name" <input maxlength="60" value={edit @entered.name}/></label>
    <label>
      "Week 1 begins on"
      <input type="date" aria-label="Week 1 begins on" value={edit @entered.first_monday}/>
      <small>"A Monday, for a crew with no offset. The cycle is unrolled before it too."</small>
    </label>
    <HoursFields duty={:early} label="Early" hours={edit @entered.early}/>
    <HoursFields duty={:late} label="Late" hours={edit @entered.late}/>
    <HoursFields duty={:night} label="Night" hours={edit @entered.night}/>
    <small class="muted">
      "A day’s night shift is the one that follows it, even if it begins after midnight."
    </small>
  </FormDialog>
}

view HoursFields(duty: Duty, label: Str, edit hours: HoursForm) {
  <div class="hours duty-{duty.name}">
    <strong>{label}</strong>
    <input type="time" aria-label="{label} shift starts" value={edit @hours.start}/>
    "to"
    <input type="time" aria-label="{label} shift ends" value={edit @hours.end}/>
  </div>
}
