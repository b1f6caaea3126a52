// The three kinds of shift, and the hours that each one keeps.
import json { Json }

pub const minutes_per_day = 24 * 60
const noon = 12 * 60

// What a crew does on one day.
pub type Duty = early | late | night | off
pub Duty is Json

pub const worked_duties: List<Duty> = [:early, :late, :night]

// A stretch of time, in minutes from the midnight that begins day 0. It stops just short of `end`.
pub data Span { start: Int, end: Int }

pub fn Span.minutes(self) -> Int { @end - @start }

pub fn Span.days_later(self, days: Int) -> Span {
  Span { start: @start + days * minutes_per_day, end: @end + days * minutes_per_day }
}

pub fn Span.touches(self, other: Span) -> Bool { max(@start, other.start) < min(@end, other.end) }

pub type MinuteOfDay = Int where 0 <= it < minutes_per_day

// A shift's hours on the clock. An end that's before the start is on the next day.
pub data Hours { start: MinuteOfDay, end: MinuteOfDay } where start != end
pub Hours is Json

pub fn Hours.minutes(self) -> Int {
  claim 0 < result < minutes_per_day and (@start + result) % minutes_per_day == @end

  if @start < @end { @end - @start } else { @end + minutes_per_day - @start }
}

// A night shift either runs past midnight or begins after it.
pub fn Hours.suits_a_night(self) -> Bool { @start < noon or 0 < @end < @start }

pub data Times { early: Hours, late: Hours, night: Hours } where night.suits_a_night()
pub Times is Json

// The duties that can be drawn, in the order that they're shown.
pub fn Times.duties(self) -> List<Duty> { [:early, :late, :night, :off] }

pub fn Times.label(self, duty: Duty) -> Text {
  match duty {
    :early => "Early"
    :late => "Late"
    :night => "Night"
    :off => "Off"
  }
}

pub fn Times.letter(self, duty: Duty) -> Text {
  match duty {
    :early => "E"
    :late => "L"
    :night => "N"
    :off => "-"
  }
}

pub fn Times.with_letter(self, letter: Str) -> Duty? {
  @duties().first_where(duty => @letter(duty) == letter)
}

pub fn Times.hours(self, duty: Duty) -> Hours? {
  match duty {
    :early => @early
    :late => @late
    :night => @night
    :off => none
  }
}

// When a duty is worked if it's drawn on day 0. A day's night is the one that follows it, so
// Friday's night shift from 00:00 to 08:00 is worked on Saturday morning.
pub fn Times.span(self, duty: Duty) -> Span? {
  claim (result is none) == (duty == :off)
  claim if result is some(span) { 0 <= span.start < span.end < 3 * minutes_per_day }
  claim if result is some(span) and duty == :night { span.end > minutes_per_day }

  // It keeps the hours that were entered, and only a night can begin on the next day.
  spec entered = if duty == :early { @early } else if duty == :late { @late } else { @night }
  claim if result is some(span) {
    span.start % minutes_per_day == entered.start
      and span.end % minutes_per_day == entered.end
      and span.end - span.start < minutes_per_day
      and if duty == :night {
        noon <= span.start < minutes_per_day + noon
      } else {
        span.start < minutes_per_day
      }
  }

  hours = try @hours(duty)
  is_after_midnight = duty == :night and hours.start < noon
  start = if is_after_midnight { hours.start + minutes_per_day } else { hours.start }
  Span { start, end: start + hours.minutes() }
}

pub const eight_hour_times = Times {
  early: Hours { start: 6 * 60, end: 14 * 60 },
  late: Hours { start: 14 * 60, end: 22 * 60 },
  night: Hours { start: 22 * 60, end: 6 * 60 },
}
