import ./samples { between, date, drawn, spelled }
import ./weekends { saturday_and_sunday }

// 2027 begins and ends on a Friday, so it has 53 of those.
test "New Year's Eve's night belongs, whole, to the old year" {
  roster = unroll(drawn("----N--"), 0, Year(2027, :unchanging), saturday_and_sunday)
  expect (roster.count(:night), roster.minutes, roster.free_weekends()) == (53, 53 * 480, 0)
  expect unroll(drawn("----N--"), 0, Year(2028, :unchanging), saturday_and_sunday).minutes
    == 52 * 480
}

test "last year's Friday night takes this year's first weekend" {
  roster = unroll(drawn("----N--"), 0, Year(2028, :unchanging), saturday_and_sunday)
  expect (roster.days.size, roster.saturdays().size, roster.free_weekends()) == (366, 53, 0)
}

test "a weekend that begins on New Year's Eve belongs to the year of its Saturday" {
  weekend = between("Friday 18:00", "Monday 00:00")
  expect [2027, 2028].map(
    year => unroll(drawn("EEEEE--"), 0, Year(year, :unchanging), weekend).free_weekends()
  ) == [52, 53]
}

test "an offset makes a crew's shifts later" {
  pattern = drawn("EEEEE--", offsets: [0, 1])
  year = Year(2027, :unchanging)
  expect spelled(unroll(pattern, 1, year, saturday_and_sunday).days[..5].map(day => day.duty))
    == "EE--E"
  expect [0, 1].map(crew => unroll(pattern, crew, year, saturday_and_sunday).free_weekends())
    == [52, 0]
}

test "the nights on which the clocks change are seven and nine hours long" {
  roster = unroll(drawn("-----N-"), 0, Year(2027, :central_europe), saturday_and_sunday)
  odd = roster.days.filter(day => day.minutes is not (0 | 480))
  expect odd.map(day => (day.date(), day.minutes))
    == [(date("2027-03-27"), 420), (date("2027-10-30"), 540)]
}
