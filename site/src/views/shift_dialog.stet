// Adds a shift to the pattern, or edits one that was added.
import unicode
import ../rules/shifts {
  AddedShift, Duty, Letter, ShiftKinds, ShiftName, is_letter_taken, is_name_taken, max_name_length,
}
import ../state
import ./dialogs { FormDialog, Mistake, merged }
import ./hours_form { HoursForm }
import ./words

pub const full_advice = "A pattern can have up to five added shifts. Remove one to make room."
pub const gone_advice = "Another tab has removed or replaced this shift."

data Form { name: Text, letter: Text, hours: HoursForm, has_night_mark: Bool, staffs_works: Bool }

const blank = Form {
  name: "",
  letter: "",
  hours: HoursForm { start: none, end: none },
  has_night_mark: false,
  staffs_works: true,
}

fn Form.new(shift: AddedShift) -> Form {
  Form {
    name: shift.name,
    letter: shift.letter,
    hours: HoursForm(shift.hours),
    has_night_mark: shift.has_night_mark,
    staffs_works: shift.staffs_works,
  }
}

fn Form.merged(self, opened: Form, latest: Form) -> Form {
  Form {
    name: merged(@name, opened.name, latest.name),
    letter: merged(@letter, opened.letter, latest.letter),
    hours: merged(@hours, opened.hours, latest.hours),
    has_night_mark: merged(@has_night_mark, opened.has_night_mark, latest.has_night_mark),
    staffs_works: merged(@staffs_works, opened.staffs_works, latest.staffs_works),
  }
}

fn Form.shift(self, duty: Duty, kinds: ShiftKinds) -> AddedShift {
  others = kinds.added.filter(other => other.duty != duty)
  name = ShiftName.of(unicode.trim(@name))
    else fail Mistake { advice: "Give the shift a name of 1 to {max_name_length} characters." }
  if is_name_taken(name, others) {
    fail Mistake { advice: "The name “{words.typed(name)}” is taken. Choose another." }
  }

  letter = Letter.of(unicode.trim(@letter).upper_ascii())
    else fail Mistake { advice: "Give the shift one letter from A to Z." }
  if is_letter_taken(letter, others) {
    fail Mistake { advice: "The letter {letter} is taken. Choose another." }
  }

  hours = @hours.hours(words.typed(name))
  if @has_night_mark and not hours.suits_a_night() {
    fail Mistake { advice: "A night shift has to run past midnight, or begin after it." }
  }

  AddedShift {
    duty,
    name,
    letter,
    hours,
    has_night_mark: @has_night_mark,
    staffs_works: @staffs_works,
  }
}

fn entered_shift(entered: Form, edited: AddedShift?, kinds: ShiftKinds) -> AddedShift {
  if edited is some(opened) {
    latest = kinds.find_again(opened) else fail Mistake { advice: gone_advice }
    entered.merged(Form(opened), Form(latest)).shift(latest.duty, kinds)
  } else {
    duty = kinds.spare_duty() else fail Mistake { advice: full_advice }
    entered.shift(duty, kinds)
  }
}

// `edited` is the shift as it was when the dialog opened, or none for a new one.
pub view ShiftDialog(kinds: ShiftKinds, edited: AddedShift?, on.close) {
  var entered = edited.map(shift => Form(shift)) else blank
  live title: Text = if edited is some(shift) {
    "Edit {words.typed(shift.name)}"
  } else {
    "A new shift"
  }

  fn save() -> Bool {
    state.make(:set_shift(entered_shift(@entered, edited, kinds)))
  }

  <FormDialog title={@title} save={save} on.close={on.close()}>
    <div class="fields">
      <label>"Name" <input value={edit @entered.name}/></label>
      <label>"Letter" <input class="letter" value={edit @entered.letter}/></label>
      <label>"Starts" <input type="time" value={edit @entered.hours.start}/></label>
      <label>"Ends" <input type="time" value={edit @entered.hours.end}/></label>
    </div>
    <Mark label="Night shift" is_on={edit @entered.has_night_mark}>
      "Like Night, it always counts as a night, and follows the day that it’s drawn on even if it begins after midnight."
    </Mark>
    <Mark label="Staffs the works" is_on={edit @entered.staffs_works}>
      "Take this off for training, say. It’s still work in every term and figure."
    </Mark>
  </FormDialog>
}

view Mark(label: Str, edit is_on: Bool, children: view()) {
  <div class="mark">
    <label><input type="checkbox" checked={edit @is_on}/>{label}</label>
    <small class="muted">children()</small>
  </div>
}
