// Patterns for the tests of the rules.
import time
import zone
import ./pattern { Offset, Pattern }
import ./shifts { AddedShift, Duty, Hours, ShiftKinds, added_duties, eight_hour_shifts }
import ./templates { read_days }
import ./weekends { Weekend }
import ./year { Clocks }

pub fn date(text: Str) -> time.Date { time.Date.parse(text) else panic("that isn't a date") }

pub fn hours(start: Int, end: Int) -> Hours { Hours { start: start * 60, end: end * 60 } }

// A weekend from times such as "Friday 18:00".
pub fn between(begins: Str, ends: Str) -> Weekend {
  Weekend { begins: from_saturday(begins), ends: from_saturday(ends) }
}

fn from_saturday(text: Str) -> Int {
  (day, some(clock)) = text.cut(' ') else panic("that has no time")
  place = ["Friday", "Saturday", "Sunday", "Monday"].find(day) else panic("that isn't a day")
  digits = clock.replace(":", "").to_int() else panic("that isn't a time")
  (place - 1) * 1440 + digits / 100 * 60 + digits % 100
}

// Hours that lie on each side of midnight, and across it.
pub fn unusual_shifts() -> List<ShiftKinds> {
  [
    ShiftKinds { early: hours(8, 16), late: hours(16, 0), night: hours(0, 8) },
    ShiftKinds { early: hours(10, 18), late: hours(18, 2), night: hours(2, 10) },
    ShiftKinds { early: hours(0, 12), late: hours(12, 0), night: hours(18, 6) },
  ]
}

pub const long_day = AddedShift {
  duty: :added_1,
  name: "Long day",
  letter: "D",
  hours: hours(6, 18),
  has_night_mark: false,
  staffs_works: true,
}

pub const long_night = AddedShift {
  duty: :added_2,
  name: "Long night",
  letter: "M",
  hours: hours(18, 6),
  has_night_mark: true,
  staffs_works: true,
}

pub const training = AddedShift {
  duty: :added_3,
  name: "Training",
  letter: "T",
  hours: hours(8, 16),
  has_night_mark: false,
  staffs_works: false,
}

pub const midnight = AddedShift {
  duty: :added_4,
  name: "Midnight",
  letter: "X",
  hours: hours(0, 8),
  has_night_mark: true,
  staffs_works: true,
}

pub const three_shifts: List<AddedShift> = [long_day, long_night, training]

// A pattern whose Early, Late and Night have eight hours. It begins on Monday, 4 January 2027.
pub fn drawn(letters: Str, offsets: List<Offset> = [0], added: List<AddedShift> = []) -> Pattern {
  kinds = ShiftKinds { ..eight_hour_shifts(), added }
  Pattern {
    name: "Sample",
    days: read_days(letters, kinds),
    kinds,
    offsets,
    first_monday: date("2027-01-04"),
  }
}

// Only a pattern's own duties can be drawn, so a generated one that it lacks stands for another.
pub fn drawable(kinds: ShiftKinds, duty: Duty) -> Duty {
  if kinds.has(duty) { duty } else { kinds.duties()[Int(duty) % kinds.duties().size] }
}

pub fn spelled(days: [Duty]) -> Text {
  days.map(duty => eight_hour_shifts().letter(drawable(eight_hour_shifts(), duty))).join("")
}

pub type Weeks = Int where 1 <= it <= 16
pub type WeeksAway = Int where -100_000 <= it <= 400_000

// Days that are drawn one by one seldom make a long run or a long rest, and strokes often do.
pub type Drawing = days(List<[Duty; 7]>) | strokes(Weeks, List<(Offset, Offset, Duty)>)

pub data ShiftSketch { hours: Hours, has_night_mark: Bool, staffs_works: Bool }

// Generated names and letters are seldom allowed, so these shifts are given theirs.
pub data KindsSketch { early: Hours, late: Hours, night: Hours, added: [ShiftSketch?; 5] }
  where night.suits_a_night()

pub fn ShiftSketch.shift(self, place: Int) -> AddedShift {
  AddedShift {
    duty: added_duties[place],
    name: "Shift {place}",
    letter: ["P", "Q", "R", "S", "U"][place],
    hours: @hours,
    has_night_mark: @has_night_mark and @hours.suits_a_night(),
    staffs_works: @staffs_works,
  }
}

pub fn KindsSketch.kinds(self) -> ShiftKinds {
  added = [3, 0, 4, 1, 2].filter_map(place => @added[place]?.shift(place))
  ShiftKinds { early: @early, late: @late, night: @night, added }
}

// What a generated pattern is made from.
pub data Sketch {
  drawing: Drawing,
  kinds: KindsSketch?,
  offsets: List<Offset>,
  weeks_away: WeeksAway,
}

fn Drawing.duties(self) -> List<Duty> {
  match self {
    :days(weeks) if weeks.is_empty() => List.filled(7, Duty.night)
    :days(weeks) => weeks[..min(weeks.size, 16)].flat_map(week => week.map(duty => duty))
    :strokes(weeks, strokes) => {
      var days = List.filled(weeks * 7, Duty.off)
      for (first, more, duty) in strokes {
        for day in first..=first + more % days.size { days[day % days.size] = duty }
      }

      days
    }
  }
}

pub fn Sketch.pattern(self) -> Pattern {
  kinds = @kinds?.kinds() else eight_hour_shifts()
  days = @drawing.duties().map(duty => drawable(kinds, duty))
  offsets = @offsets[..min(@offsets.size, 8)].map(offset => Offset(offset % days.size))
  Pattern {
    name: "Sample",
    days,
    kinds,
    offsets: if offsets.is_empty() { [0] } else { offsets },
    first_monday: date("2027-01-04").plus_days(@weeks_away * 7) else panic("that's a date"),
  }
}

table posix_rule(clocks: Clocks) -> Str {
  :central_europe => "CET-1CEST,M3.5.0,M10.5.0/3"
  :western_europe => "GMT0BST,M3.5.0/1,M10.5.0"
  :eastern_europe => "EET-2EEST,M3.5.0/3,M10.5.0/4"
  :north_america  => "EST5EDT,M3.2.0,M11.1.0"
  :unchanging     => "UTC0"
}

// The zone library's own account of these clocks.
pub fn place_with(clocks: Clocks) -> zone.Zone {
  zone.parse_posix(posix_rule(clocks)) else panic("that's a rule")
}
