// Which days a drag over the cycle draws on. A block's overhang is the part of it that lies over a
// later day, such as the morning end of a night.
import ./shifts { Duty }

// What the pointer is on: a day, or the overhang of that day's block. `place` is the day too,
// unless the block is carried over from the week before, and so opens its row.
pub data Spot { day: Int, place: Int, is_overhang: Bool }

// `end` is the place that it has got to. The days that it has `passed` stay in it, and those that
// it has `reached` by an overhang only count while the pointer is on that.
pub type Stroke {
  pub readonly duty: Duty,
  start: Spot,
  end: Int,
  passed: List<Int>,
  reached: List<Int>,
}

pub fn Stroke.new(start: Spot, duty: Duty) -> Stroke {
  Stroke { duty, start, end: start.place, passed: [start.day], reached: [] }
}

pub fn Stroke.days(self) -> List<Int> { @passed + @reached }

pub fn Stroke.enter_day(edit self, day: Int) {
  added = days_between(@end, day).filter(other => not @passed.has(other))
  @passed += added
  @end = day
  @reached = []
}

// A stroke along a week takes in the day of an overhang that it ends on, but not of one that it
// only crosses, or that an unsteady click slips onto.
pub fn Stroke.enter_overhang(edit self, spot: Spot, days_in_cycle: Int) {
  beneath = (spot.day + 1) % days_in_cycle
  has_slipped = not @start.is_overhang and @passed == [beneath]
  if spot.place / 7 == @start.place / 7 and not has_slipped {
    @reached = days_between(@end, spot.place) + [spot.day]
  }
}

pub fn Stroke.leave_overhang(edit self) { @reached = [] }

// A quick pointer isn't reported on every day of the row or column that it moves along.
fn days_between(from: Int, to: Int) -> List<Int> {
  step = if from / 7 == to / 7 { 1 } else if from % 7 == to % 7 { 7 } else { return [to] }
  List.filled_by((to - from).abs() / step + 1, count => min(from, to) + count * step)
}
