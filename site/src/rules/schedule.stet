// A pattern, unrolled over a year for all of its crews.
import ./pattern { Pattern }
import ./rest { After, Rest, rest_after }
import ./roster { Roster, is_unrolled, saturday, unroll }
import ./shifts { Span }
import ./weekends
import ./year { Year }

pub type Schedule {
  pub readonly pattern: Pattern,
  pub readonly year: Year,
  pub readonly rosters: List<Roster>,
}
  claim @rosters.size == @pattern.offsets.size
  claim every crew, roster in @rosters { is_unrolled(roster, @pattern, crew, @year) }

pub fn Schedule.new(pattern: Pattern, year: Year) -> Schedule {
  claim result.pattern == pattern and result.year == year

  var rosters = List<Roster>()
  for crew in 0..pattern.offsets.size { rosters.push(unroll(pattern, crew, year)) }
  Schedule { pattern, year, rosters }
}

// The rest that follows each of a crew's shifts in the year, as it falls on the calendar.
pub fn Schedule.rests(self, crew: Int, after: After) -> List<Span> {
  in_cycle = List.filled_by(@pattern.days.size, day => rest_after(@pattern, after, day))
  roster = @rosters[crew]
  roster.days.filter_map(day => {
    rest = try in_cycle[(day.number - roster.origin).floor_mod(in_cycle.size)]
    rest.span.days_later(day.number - rest.day)
  })
}

// For each weekend of one cycle, whether a shift of this crew's touches it.
pub fn Schedule.worked_weekends(self, crew: Int) -> List<Bool> {
  first = saturday - @pattern.offsets[crew]
  List.filled_by(@pattern.weeks(), week => not weekends.is_free(@pattern, first + 7 * week))
}
