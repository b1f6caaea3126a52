// Compares the figures and the verdicts with a plain walk through the calendar, which knows nothing
// of joins and takes its clock changes from the zone library.
import time
import zone
import ./breaches { breaches }
import ./pattern { Offset, Pattern }
import ./samples { date, drawn }
import ./shifts { Duty, Times }
import ./terms { Limit }
import ./year { Year }

data Shift { day: Int, duty: Duty, start: Int, end: Int }

fn real_minute(place: zone.Zone, day: Int, minute: Int) -> Int {
  wall = zone.LocalTime {
    date: time.Date.from_day_number(day),
    time: time.TimeOfDay.from_ms_since_midnight(minute * 60_000),
  }

  match place.to_moment(wall) {
    :unique(moment) | :ambiguous(moment, _) => moment.ms() / 60_000
    :skipped(_, _) => real_minute(place, day, 3 * 60)
  }
}

fn walk(place: zone.Zone, pattern: Pattern, from: Int, to: Int) -> List<Shift> {
  var shifts = List<Shift>()
  for day in from..to {
    since_start = day - pattern.first_monday.day_number() - pattern.offsets[0]
    duty = pattern.days[since_start.floor_mod(pattern.days.size)]
    clock = pattern.times.hours(duty) else continue
    start_day = if duty == :night and clock.start < 720 { day + 1 } else { day }
    end_day = if clock.end < clock.start { start_day + 1 } else { start_day }
    (start, end) =
      (real_minute(place, start_day, clock.start), real_minute(place, end_day, clock.end))
    shifts.push(Shift { day, duty, start, end })
  }

  shifts
}

fn longest_of(days: [Int], step: Int, endless_from: Int) -> Figure {
  var length = 0, most = 0
  for i, day in days {
    length = if i > 0 and days[i - 1] + step == day { length + 1 } else { 1 }
    most = max(most, length)
  }

  if most >= endless_from { :endless } else { :amount(most) }
}

fn least_of(minutes: [Int]) -> Figure { :amount(minutes.min() else return :absent) }

// The first crew's figures for 2028, in the order of `Measure.all`.
fn plain_figures(pattern: Pattern) -> List<Figure> {
  place = zone.parse_posix("CET-1CEST,M3.5.0,M10.5.0/3") else panic("that's a rule")
  first: Int = date("2028-01-01").day_number()
  all = walk(place, pattern, first - 7, first + 500)
  var shifts = List<Shift>(), rests = List<Int>(), recoveries = List<Int>(), worked = List<Int>()
  for i, shift in all {
    if shift.day < first or shift.day >= first + 366 { continue }
    next = all[i + 1]
    shifts.push(shift)
    rests.push(next.start - shift.end)
    if shift.duty == :night and (next.duty != :night or next.day > shift.day + 1) {
      recoveries.push(next.start - shift.end)
    }
  }

  // 2028 begins on a Saturday.
  for day in first..first + 366 by 7 {
    (start, end) = (real_minute(place, day, 0), real_minute(place, day + 2, 0))
    if all.any(shift => shift.start < end and shift.end > start) { worked.push(day) }
  }

  nights = shifts.filter(shift => shift.duty == :night).map(shift => shift.day)
  minutes = shifts.sum(shift => shift.end - shift.start)
  [
    :amount(shifts.size),
    :amount(nights.size),
    :amount(minutes),
    :amount((F64(minutes * 7) / 366.0).round().to_int_clamped(0, 99_999)),
    least_of(rests),
    least_of(recoveries),
    longest_of(nights, 1, 366),
    longest_of(shifts.map(shift => shift.day), 1, 366),
    :amount(53 - worked.size),
    longest_of(worked, 7, 53),
  ]
}

fn in_2028(weeks: [[Duty; 7]], times: Times, offset: Offset) -> Schedule {
  days = weeks[..min(weeks.size, 16)].flat_map(week => week.map(duty => duty.letter))
  letters = if days.is_empty() { "NNNNNNN" } else { days.join("") }
  Schedule(
    Pattern { ..drawn(letters, offsets: [offset % letters.size]), times },
    Year(2028, :central_europe),
  )
}

test "every figure is what the walk finds" (weeks: List<[Duty; 7]>, times: Times, offset: Offset) {
  schedule = in_2028(weeks, times, offset)
  expect Measure.all.map(measure => figure(schedule, 0, measure)) == plain_figures(schedule.pattern)
}

test "a term is kept at the crew's own figure, and broken one past it" (
  weeks: List<[Duty; 7]>,
  times: Times,
  offset: Offset,
) {
  schedule = in_2028(weeks, times, offset)
  for measure in Measure.all {
    term = measure.term else continue
    :amount(amount) = figure(schedule, 0, measure) else continue
    reached = if measure.is_duration { amount.floor_div(60) } else { amount }
    stricter = if term.is_minimum { reached + 1 } else { reached - 1 }
    if Limit.of(reached) is some(limit) { expect breaches(schedule, term, limit) == [] }
    if Limit.of(stricter) is some(limit) { expect breaches(schedule, term, limit) != [] }
  }
}

expect trend(:rest, :amount(960), :amount(480)) == :worse
expect trend(:night_run, :endless, :amount(5)) == :better
expect trend(:minutes, :amount(1), :amount(2)) == :neither
