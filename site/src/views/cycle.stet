// The card on which the cycle is drawn.
import icons { Icon }
import widgets/menus { Menu, MenuItem }
import widgets/toasts
import ../painting
import ../rules/nights { is_counted_as_night }
import ../rules/pattern { Pattern, max_weeks }
import ../rules/shifts { AddedShift, ShiftKinds, added_duties }
import ../rules/strokes { Spot }
import ../rules/templates { Template }
import ../state
import ./details { DetailsDialog }
import ./remove_question { RemoveQuestion }
import ./shift_dialog { ShiftDialog, full_advice }
import ./stepper { Stepper }
import ./timeline { longest_overhang, overhangs, piece_of }
import ./week { Bar, Week, WeekdayNames }
import ./words

type Dialog = details | new_shift | edit_shift(AddedShift) | remove_shift(AddedShift)

var dialog: Dialog? = none

pub view CycleCard() {
  live pattern = state.shown.pattern

  <section class="card stack cycle">
    <header>
      <hgroup>
        <h2>"The cycle"</h2>
        <p>
          "Pick a shift, then the days to work it."
          <span class="wide-only">
            " You can drag, or type {letters(@pattern.kinds)} and O from any day."
          </span>
        </p>
      </hgroup>
      <Stepper
        count={@pattern.weeks()}
        most={max_weeks}
        noun="week"
        on.remove={state.make(:remove_week)}
        on.add={state.make(:add_week)}
      />
    </header>
    <div class="row">
      <Brushes pattern={@pattern}/>
      <div class="row end tools">
        <ShiftMenu pattern={@pattern}/>
        <button class="ghost" on.click={@dialog = :details}>
          <Icon name={icons.clock}/>"Name and times"
        </button>
        <TemplateMenu/>
      </div>
    </div>
    <Weeks pattern={@pattern}/>
    if @dialog is some(dialog) {
      match dialog {
        :details => <DetailsDialog pattern={@pattern} on.close={close()}/>
        :new_shift => <ShiftDialog key={0} kinds={@pattern.kinds} edited={none} on.close={close()}/>
        :edit_shift(shift) => <ShiftDialog
          key={shift.duty}
          kinds={@pattern.kinds}
          edited={shift}
          on.close={close()}
        />
        :remove_shift(shift) => <RemoveQuestion pattern={@pattern} seen={shift} on.close={close()}/>
      }
    }
  </section>
}

fn close() { @dialog = none }

fn begin_adding(kinds: ShiftKinds) {
  if kinds.spare_duty() is none {
    toasts.show(full_advice, kind: :error)
  } else {
    @dialog = :new_shift
  }
}

fn begin_removing(pattern: Pattern, shift: AddedShift) {
  if pattern.days.has(shift.duty) {
    @dialog = :remove_shift(shift)
  } else {
    state.make(:remove_shift(shift.duty, :off))
  }
}

view ShiftMenu(pattern: Pattern) {
  <Menu class="ghost">
    view label() { "More shifts" <Icon name={icons.chevron_down}/> }
    <MenuItem on.click={begin_adding(pattern.kinds)}>
      <Icon name={icons.plus}/>"Add a shift"
    </MenuItem>
    for shift in pattern.kinds.added {
      <MenuItem on.click={@dialog = :edit_shift(shift)}>
        <Icon name={icons.pencil}/>"Edit {words.typed(shift.name)}"
      </MenuItem>
    }
    for shift in pattern.kinds.added {
      <MenuItem on.click={begin_removing(pattern, shift)}>
        <Icon name={icons.trash_2}/>"Remove {words.typed(shift.name)}"
      </MenuItem>
    }
  </Menu>
}

fn letters(kinds: ShiftKinds) -> Text {
  kinds.duties().filter(duty => duty != :off).map(duty => kinds.letter(duty)).join(", ")
}

view TemplateMenu() {
  <Menu class="ghost">
    view label() { "Start from" <Icon name={icons.chevron_down}/> }
    <MenuItem on.click={state.make(:copy_of(state.other_pattern))}>
      if state.side == :present { "The proposed pattern" } else { "The present pattern" }
    </MenuItem>
    for template in Template.all {
      <MenuItem on.click={state.make(:start_from(template))}>{template.label}</MenuItem>
    }
  </Menu>
}

view Brushes(pattern: Pattern) {
  <div class="brushes" role="group" aria-label="Shift to draw">
    // Added shifts come last, so that the other four brushes keep their row.
    for duty in pattern.kinds.duties().sorted_by(duty => added_duties.has(duty)) {
      is_night_too = duty != :night and is_counted_as_night(pattern.kinds, duty)
      is_used = pattern.days.has(duty)
      <button
        class="plain brush duty-{duty.name}"
        class.added={added_duties.has(duty)}
        aria-label={pattern.kinds.label(duty)}
        aria-description={if is_night_too and is_used { words.night_note } else { none }}
        aria-pressed={duty == painting.brush}
        on.click={painting.choose(duty)}
      >
        <strong>{words.lettered(pattern.kinds, duty)}</strong>
        <small>{pattern.kinds.hours(duty).map(words.clock_range) else "No shift"}</small>
        // The note has its room before it's needed, or the first stroke would move the days.
        if is_night_too {
          <small class="night-note" class.unused={not is_used}>{words.night_note}</small>
        }
      </button>
    }
  </div>
}

view Weeks(pattern: Pattern) {
  <div class="weeks duty-{painting.brush.name}" role="group" aria-label="Days of the cycle">
    <WeekdayNames/>
    for week in 0..pattern.weeks() {
      <Week
        pattern={pattern}
        weekend={state.weekend}
        verdicts={state.shown_verdicts}
        week={week}
        data-week={week + 1}
      >
        for day in week * 7..week * 7 + 7 { <DayButton pattern={pattern} day={day}/> }
        <Overhangs pattern={state.before_draft} week={week}/>
      </Week>
    }
    <p class="join"><Icon name={icons.repeat}/>"The join, where the cycle begins again"</p>
    <div class="again" aria-hidden="true">
      <Week pattern={pattern} weekend={state.weekend} verdicts={state.shown_verdicts} week={0}/>
    </div>
  </div>
}

view DayButton(pattern: Pattern, day: Int) {
  <button
    id="day-{day}"
    class="plain day"
    tabindex={if day == painting.cursor { 0 } else { -1 }}
    aria-label="{words.cycle_day(day, pattern.weeks())}: {pattern.kinds.label(pattern.duty(day))}"
    on.pointerdown={painting.press(Spot { day, place: day, is_overhang: false }, event)}
    on.pointerenter={painting.enter_day(day)}
    on.click={painting.click(day, event)}
    on.keydown={painting.press_key(day, event)}
  ></button>
}

// A press on a block's overhang means the day that the shift is drawn on, so each has an unseen
// element over it. These stay until the stroke ends, or the pointer would enter the day beneath.
view Overhangs(pattern: Pattern, week: Int) {
  // The last shifts of the week before may reach into this one.
  for unrolled in week * 7 - longest_overhang..week * 7 + 7 {
    day = unrolled.floor_mod(pattern.days.size)
    spot = Spot { day, place: max(unrolled, week * 7), is_overhang: true }
    for part in overhangs(pattern, day) key part.start {
      if piece_of(part.days_later(unrolled - day), week) is some(piece) {
        <Bar
          piece={piece}
          class="overhang"
          data-day={day}
          on.pointerdown={painting.press(spot, event)}
          on.pointerenter={painting.enter_overhang(spot)}
          on.pointerleave={painting.leave_overhang()}
          on.click={painting.click(day, event)}
        />
      }
    }
  }
}
