// Compares the figures and the verdicts with a plain walk through the calendar, which knows nothing
// of joins and takes its clock changes from the zone library.
import time
import zone
import ./breaches { breaches, verdicts }
import ./pattern { Offset, Pattern }
import ./samples { Sketch, date, drawn, place_with }
import ./shifts { Hours }
import ./templates { Template }
import ./terms { Count, Limit, Terms }
import ./weekends { Weekend, saturday_and_sunday }
import ./year { Clocks, Year, YearNumber }

data Shift { day: Int, is_night: Bool, start: Int, end: Int, by_the_clock: Int }

fn real_minute(place: zone.Zone, day: Int, minute: Int) -> Int {
  wall = zone.LocalTime {
    date: time.Date.from_day_number(day),
    time: time.TimeOfDay.from_ms_since_midnight(minute * 60_000),
  }

  match place.to_moment(wall) {
    :unique(moment) | :ambiguous(moment, _) => moment.ms() / 60_000
    :skipped(_, _) => real_minute(place, day, minute + 1)
  }
}

// Follows the clock through a shift, a minute at a time.
fn has_three_night_hours(clock: Hours) -> Bool {
  var minute: Int = clock.start, at_night = 0
  while minute != clock.end {
    if minute / 60 is 23 | 0..=5 { at_night += 1 }
    minute = (minute + 1) % 1440
  }

  at_night >= 180
}

fn walk(place: zone.Zone, pattern: Pattern, crew: Int, from: Int, to: Int) -> List<Shift> {
  is_early_a_night = has_three_night_hours(pattern.kinds.early)
  is_late_a_night = has_three_night_hours(pattern.kinds.late)
  added = Map.of(pattern.kinds.added, shift => {
    is_night = shift.has_night_mark or has_three_night_hours(shift.hours)
    (shift.duty, (shift.hours, shift.has_night_mark, is_night))
  })

  var shifts = List<Shift>()
  for day in from..to {
    since_start = day - pattern.first_monday.day_number() - pattern.offsets[crew]
    duty = pattern.days[since_start.floor_mod(pattern.days.size)]
    (clock, is_marked, is_night) = match duty {
      :early => (pattern.kinds.early, false, is_early_a_night)
      :late => (pattern.kinds.late, false, is_late_a_night)
      :night => (pattern.kinds.night, true, true)
      :off => continue
      else => added.get(duty) else panic("a pattern has its shifts")
    }

    start_day = if is_marked and clock.start < 720 { day + 1 } else { day }
    end_day = if clock.end < clock.start { start_day + 1 } else { start_day }
    (start, end) =
      (real_minute(place, start_day, clock.start), real_minute(place, end_day, clock.end))
    by_the_clock = (end_day - start_day) * 1440 + clock.end - clock.start
    shifts.push(Shift { day, is_night, start, end, by_the_clock })
  }

  shifts
}

fn longest_of(days: [Int], step: Int, endless_from: Int) -> Figure {
  var length = 0, most = 0
  for i, day in days {
    length = if i > 0 and days[i - 1] + step == day { length + 1 } else { 1 }
    most = max(most, length)
  }

  if most >= endless_from { :endless } else { :amount(most) }
}

fn least_of(minutes: [Int]) -> Figure { :amount(minutes.min() else return :absent) }

// Seven days that begin with a day off are no heavier than those from the next shift.
fn most_in_seven_days(shifts: [Shift]) -> Figure {
  var most = 0
  for i, first in shifts {
    within = shifts[i..min(i + 7, shifts.size)].filter(shift => shift.day < first.day + 7)
    most = max(most, within.sum(shift => shift.by_the_clock))
  }

  :amount(most)
}

// A crew's figures, in the order of `Measure.all`.
fn plain_figures(
  pattern: Pattern,
  crew: Int,
  year: YearNumber,
  clocks: Clocks,
  weekend: Weekend,
) -> List<Figure> {
  place = place_with(clocks)
  first: Int = date("{year}-01-01").day_number()
  length = date("{year}-12-31").day_number() + 1 - first
  all = walk(place, pattern, crew, first - 7, first + 500)
  var shifts = List<Shift>(), rests = List<Int>(), recoveries = List<Int>(), worked = List<Int>()
  for i, shift in all {
    if shift.day < first or shift.day >= first + length { continue }
    next = all[i + 1]
    shifts.push(shift)
    rests.push(next.start - shift.end)
    if shift.is_night and (not next.is_night or next.day > shift.day + 1) {
      recoveries.push(next.start - shift.end)
    }
  }

  days = List.filled_by(length, i => first + i)
  saturdays = days.filter(day => time.Date.from_day_number(day).weekday() == 6)
  for day in saturdays {
    start = real_minute(place, day + weekend.begins.floor_div(1440), weekend.begins.floor_mod(1440))
    end = real_minute(place, day + weekend.ends / 1440, weekend.ends % 1440)
    midnight = real_minute(place, day, 0)
    if all.any(shift => shift.start < end and shift.end > start)
        or all.any(shift => shift.day == day - 1 and shift.is_night and shift.end > midnight) {
      worked.push(day)
    }
  }

  nights = shifts.filter(shift => shift.is_night).map(shift => shift.day)
  minutes = shifts.sum(shift => shift.end - shift.start)
  [
    :amount(shifts.size),
    :amount(nights.size),
    :amount(minutes),
    :amount((F64(minutes * 7) / F64(length)).round().to_int_clamped(0, 99_999)),
    least_of(rests),
    least_of(recoveries),
    longest_of(nights, 1, length),
    longest_of(shifts.map(shift => shift.day), 1, length),
    :amount(saturdays.size - worked.size),
    longest_of(worked, 7, saturdays.size),
    most_in_seven_days(shifts),
  ]
}

fn expect_plain_figures(
  pattern: Pattern,
  year: YearNumber,
  clocks: Clocks,
  weekend: Weekend = saturday_and_sunday,
) {
  schedule = Schedule(pattern, Year(year, clocks), weekend)
  for crew in 0..pattern.offsets.size {
    expect Measure.all.map(measure => figure(schedule, crew, measure))
      == plain_figures(pattern, crew, year, clocks, weekend)
  }
}

test "every crew's figures are what the walk finds" (
  sketch: Sketch,
  year: YearNumber,
  clocks: Clocks,
  moved: Weekend?,
) {
  set_time_limit(120s)
  expect_plain_figures(sketch.pattern(), year, clocks, weekend: moved else saturday_and_sunday)
}

// These years begin on every day of the week, and two of them are leap years.
test "each template's figures are what the walk finds, under every clock rule" {
  set_time_limit(120s)
  clocks = Clocks.all[each(0..5)]
  for year in 2027..=2034 {
    for template in Template.all {
      expect_plain_figures(template.pattern(date("2030-06-03")), year, clocks)
    }
  }
}

test "the first Monday may be thousands of years from the year that's unrolled" {
  pattern = Template.five_crews.pattern(date(each("0001-01-01", "9999-12-27")))
  expect_plain_figures(pattern, each(2007, 9998), :north_america)
}

test "a rest that lasts into the next year's spring loses its hour" {
  pattern = Pattern { ..drawn("N" + "-".repeat(90)), first_monday: date("2027-12-27") }
  expect_plain_figures(pattern, 2027, each(Clocks.central_europe, Clocks.north_america))
}

test "a clock change neither makes a shift a night nor stops it from being one" {
  (end, count) = each((4 * 60, 52), (4 * 60 - 1, 0))
  var pattern = drawn("------E")
  pattern.kinds.early = Hours { start: 60, end }
  expect figure(Schedule(pattern, Year(2027, :central_europe), saturday_and_sunday), 0, :nights)
    == :amount(count)
}

const no_terms = Terms {
  rest: none,
  recovery: none,
  night_run: none,
  shift_run: none,
  free_weekends: none,
  weekend_run: none,
  seven_days: none,
}

fn as_limit(term: Term, amount: Int) -> Limit? {
  if term.is_in_hours() { Limit.of(amount) } else { try Count.of(amount) }
}

fn is_broken(schedule: Schedule, crew: Int, term: Term, limit: Limit) -> Bool {
  var terms = no_terms
  terms.set(term, limit)
  verdicts(schedule, terms).any(verdict => verdict.is_broken_for(crew))
}

test "a term is kept at each crew's own figure, and broken one past it" (
  sketch: Sketch,
  year: YearNumber,
  clocks: Clocks,
  moved: Weekend?,
) {
  set_time_limit(120s)
  schedule = Schedule(sketch.pattern(), Year(year, clocks), moved else saturday_and_sunday)
  for crew in 0..schedule.rosters.size {
    for measure in Measure.all {
      term = measure.term else continue
      :amount(reached) = figure(schedule, crew, measure) else continue
      stricter = if term.is_minimum { reached + 1 } else { reached - 1 }
      if as_limit(term, reached) is some(limit) {
        expect not is_broken(schedule, crew, term, limit)
      }

      if as_limit(term, stricter) is some(limit) { expect is_broken(schedule, crew, term, limit) }
    }
  }
}

expect trend(:rest, :amount(960), :amount(480)) == :worse
expect trend(:night_run, :endless, :amount(5)) == :better
expect trend(:minutes, :amount(1), :amount(2)) == :neither
