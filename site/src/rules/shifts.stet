// The kinds of shift, and the hours that each one keeps.
import json { Json }
import unicode

pub const minutes_per_day = 24 * 60
const noon = 12 * 60

// What a crew does on one day. An added shift has one of the numbered duties for as long as it
// lasts, so it keeps its days and its color through any edit to itself or to the others.
pub type Duty = early | late | night | off | added_1 | added_2 | added_3 | added_4 | added_5
pub Duty is Json

pub const added_duties: List<Duty> = [:added_1, :added_2, :added_3, :added_4, :added_5]
pub const worked_duties: List<Duty> = [Duty.early, :late, :night] + added_duties

// A stretch of time, in minutes from the midnight that begins day 0. It stops just short of `end`.
pub data Span { start: Int, end: Int }

pub fn Span.minutes(self) -> Int { @end - @start }

pub fn Span.days_later(self, days: Int) -> Span {
  Span { start: @start + days * minutes_per_day, end: @end + days * minutes_per_day }
}

pub fn Span.touches(self, other: Span) -> Bool { max(@start, other.start) < min(@end, other.end) }

pub type MinuteOfDay = Int where 0 <= it < minutes_per_day

// A shift's hours on the clock. An end that's before the start is on the next day.
pub data Hours { start: MinuteOfDay, end: MinuteOfDay } where start != end
pub Hours is Json

pub fn Hours.minutes(self) -> Int {
  claim 0 < result < minutes_per_day and (@start + result) % minutes_per_day == @end

  if @start < @end { @end - @start } else { @end + minutes_per_day - @start }
}

// A night shift either runs past midnight or begins after it.
pub fn Hours.suits_a_night(self) -> Bool { @start < noon or 0 < @end < @start }

pub const max_name_length = 20

pub type ShiftName = Text
  where it == unicode.trim(it) and 1 <= unicode.grapheme_count(it) <= max_name_length

pub type Letter = Text where it.size == 1 and 'A' <= it[0] <= 'Z'

pub data AddedShift {
  key duty: Duty,
  name: ShiftName,
  letter: Letter,
  hours: Hours,
  has_night_mark: Bool,
  staffs_works: Bool,
}
  where duty is not (:early | :late | :night | :off)
    and (not has_night_mark or hours.suits_a_night())

pub AddedShift is Json { has_night_mark as "is_night_shift" }

pub fn is_name_taken(name: Str, others: [AddedShift]) -> Bool {
  wanted = unicode.name_key(name)
  wanted is "early" | "late" | "night" | "off"
    or others.any(other => unicode.name_key(other.name) == wanted)
}

pub fn is_letter_taken(letter: Letter, others: [AddedShift]) -> Bool {
  letter is "E" | "L" | "N" | "O" or others.any(other => other.letter == letter)
}

fn are_distinct(added: [AddedShift]) -> Bool {
  for at, shift in added {
    earlier = added[..at]
    if earlier.any(other => other.duty == shift.duty)
        or is_name_taken(shift.name, earlier)
        or is_letter_taken(shift.letter, earlier) {
      return false
    }
  }

  true
}

// The shifts that a pattern can draw. This knows each one's name, letter, hours and marks.
pub data ShiftKinds { early: Hours, late: Hours, night: Hours, added: List<AddedShift> = [] }
  where night.suits_a_night() and are_distinct(added)

pub ShiftKinds is Json { omits_defaults = true }

pub fn ShiftKinds.added_shift(self, duty: Duty) -> read AddedShift? {
  @added.first_where(shift => shift.duty == duty)
}

// What has become of a shift that was seen earlier. Its duty alone doesn't tell, since a shift
// that's removed leaves that to the next one.
pub fn ShiftKinds.find_again(self, seen: AddedShift) -> AddedShift? {
  shift = try @added_shift(seen.duty)
  if shift.name == seen.name or shift.letter == seen.letter { shift } else { none }
}

pub fn ShiftKinds.has(self, duty: Duty) -> Bool {
  duty is :early | :late | :night | :off or @added.any(shift => shift.duty == duty)
}

// The duty for a new shift, if there's room for one.
pub fn ShiftKinds.spare_duty(self) -> Duty? { added_duties.first_where(duty => not @has(duty)) }

// The duties that can be drawn, in the order that they're shown.
pub fn ShiftKinds.duties(self) -> List<Duty> {
  [Duty.early, :late, :night] + @added.map(shift => shift.duty) + [Duty.off]
}

pub fn ShiftKinds.label(self, duty: Duty) -> Text {
  match duty {
    :early => "Early"
    :late => "Late"
    :night => "Night"
    :off => "Off"
    else => @added_shift(duty)?.name else panic("there's no such shift")
  }
}

pub fn ShiftKinds.letter(self, duty: Duty) -> Text {
  match duty {
    :early => "E"
    :late => "L"
    :night => "N"
    :off => "-"
    else => @added_shift(duty)?.letter else panic("there's no such shift")
  }
}

pub fn ShiftKinds.with_letter(self, letter: Str) -> Duty? {
  @duties().first_where(duty => @letter(duty) == letter)
}

pub fn ShiftKinds.hours(self, duty: Duty) -> Hours? {
  match duty {
    :early => @early
    :late => @late
    :night => @night
    :off => none
    else => @added_shift(duty)?.hours
  }
}

// Night always has the night mark, and an added shift may be given it. A shift that has it follows
// the day that it's drawn on. One without it may still count as a night, as nights.stet says.
pub fn ShiftKinds.has_night_mark(self, duty: Duty) -> Bool {
  claim result == (entry(self, duty) is some((_, true)))

  duty == :night or (@added_shift(duty) is some(shift) and shift.has_night_mark)
}

pub fn ShiftKinds.staffs_works(self, duty: Duty) -> Bool {
  duty is :early | :late | :night or (@added_shift(duty) is some(shift) and shift.staffs_works)
}

// The hours that were entered for a duty, and whether it has the night mark.
spec fn entry(kinds: ShiftKinds, duty: Duty) -> (Hours, Bool)? {
  match duty {
    :early => (kinds.early, false)
    :late => (kinds.late, false)
    :night => (kinds.night, true)
    else => {
      shift = try kinds.added.first_where(added => added.duty == duty)
      (shift.hours, shift.has_night_mark)
    }
  }
}

// When a duty is worked if it's drawn on day 0. A day's night is the one that follows it, so
// Friday's night shift from 00:00 to 08:00 is worked on Saturday morning.
pub fn ShiftKinds.span(self, duty: Duty) -> Span? {
  claim (result is none) == (duty == :off or not @has(duty))
  claim if result is some(span) { 0 <= span.start < span.end < 3 * minutes_per_day }
  claim if result is some(span) and @has_night_mark(duty) { span.end > minutes_per_day }

  // It keeps the hours that were entered, and only a night can begin on the next day.
  claim if result is some(span) {
    entry(self, duty) is some((entered, is_marked))
      and span.start % minutes_per_day == entered.start
      and span.end % minutes_per_day == entered.end
      and span.end - span.start < minutes_per_day
      and if is_marked {
        noon <= span.start < minutes_per_day + noon
      } else {
        span.start < minutes_per_day
      }
  }

  hours = try @hours(duty)
  is_after_midnight = @has_night_mark(duty) and hours.start < noon
  start = if is_after_midnight { hours.start + minutes_per_day } else { hours.start }
  Span { start, end: start + hours.minutes() }
}

pub fn eight_hour_shifts() -> ShiftKinds {
  ShiftKinds {
    early: Hours { start: 6 * 60, end: 14 * 60 },
    late: Hours { start: 14 * 60, end: 22 * 60 },
    night: Hours { start: 22 * 60, end: 6 * 60 },
  }
}
