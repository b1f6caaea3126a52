// One crew's year as twelve months.
import time
import ../rules/roster { Day, Roster }
import ../rules/shifts { ShiftKinds }
import ../rules/year { weekday }
import ./words

pub view Calendar(roster: Roster, kinds: ShiftKinds) {
  <div class="months">
    for index, name in time.month_names key index {
      days = roster.days.filter(day => day.date().month == index + 1)
      <div class="month" data-month={index + 1}>
        <h3>{name} <small>{words.duration(days.sum(day => day.minutes))}</small></h3>
        <div class="dates">
          for day_name in words.weekdays {
            <span class="initial" aria-hidden="true">{day_name[..1]}</span>
          }
          for day in days {
            <DateCell day={day} kinds={kinds} is_free={is_in_free_weekend(roster, day)}/>
          }
        </div>
      </div>
    }
  </div>
}

fn is_in_free_weekend(roster: Roster, day: Day) -> Bool {
  index = day.number - roster.days[0].number
  day.begins_free_weekend or (index > 0 and roster.days[index - 1].begins_free_weekend)
}

view DateCell(day: Day, kinds: ShiftKinds, is_free: Bool) {
  shift = "{words.shift_name(kinds, day.duty)}, {words.duration(day.minutes)}"
  what = match (is_free, day.duty) {
    (true, :off) => "Free weekend"
    (true, _) if day.begins_free_weekend => "{shift}, then a free weekend"
    (true, _) => "Free weekend, then {shift}"
    (false, :off) => "Off"
    (false, _) => shift
  }

  label = "{words.date(day.date())}: {what}"

  <span
    class="date duty-{day.duty.name}"
    class.free={is_free}
    style.grid-column={weekday(day.number) + 1}
    role="img"
    aria-label={label}
    data-tip={label}
  >
    <span class="of-month">"{day.date().day}"</span>
    if day.duty != :off { <b>{kinds.letter(day.duty)}</b> }
  </span>
}

pub view Legend(kinds: ShiftKinds) {
  <div class="legend">
    for duty in kinds.duties() {
      <span class="duty-{duty.name}">{words.lettered(kinds, duty)}</span>
    }
    <span class="free">"Free weekend"</span>
  </div>
}
