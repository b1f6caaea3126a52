// Reads the numbers that a member types, in any script's digits.
import unicode
import ./terms { Count, Limit, Term }

pub fn whole_number(text: Str) -> Int? { with_ascii_digits(text.trim()).to_int() }

// Returns none for an entry that's refused.
pub fn read_limit(term: Term, text: Str) -> Limit? {
  if term.is_in_hours() {
    Limit.of(try read_hours(with_ascii_digits(text.trim())))
  } else {
    try Count.of(try whole_number(text))
  }
}

// Reads hours that are written as 11, 11.5, 11,5 or 11:30. Nothing is rounded.
fn read_hours(text: Str) -> Int? {
  pointed = text.replace(",", ".")
  (hours, minutes) = match (pointed.cut(':'), pointed.cut('.')) {
    ((whole, some(digits)), _) => (whole, try clock_minutes(digits))
    (_, (whole, some(places))) => (whole, try decimal_minutes(places))
    (_, (whole, none)) => (whole, 0)
  }

  (try Count.of(try hours.parse_digits(10))) * 60 + minutes
}

fn clock_minutes(digits: Str) -> Int? {
  minutes = try digits.parse_digits(10)
  if digits.size == 2 and minutes < 60 { minutes } else { none }
}

fn decimal_minutes(places: Str) -> Int? {
  if places.size > 2 { return none }
  hundredths = (try places.parse_digits(10)) * (if places.size == 1 { 10 } else { 1 })
  if hundredths * 60 % 100 == 0 { hundredths * 60 / 100 } else { none }
}

// What a limit's field shows.
pub fn limit_text(term: Term, limit: Limit) -> Text {
  if not term.is_in_hours() { return "{limit}" }
  if limit % 60 == 0 { "{limit / 60}" } else { "{limit / 60}:{(limit % 60).zero_pad(2)}" }
}

fn with_ascii_digits(text: Str) -> Text {
  var ascii = ""
  for char in text.chars {
    ascii.add(if unicode.digit_value(char) is some(digit) { "{digit}" } else { "{char}" })
  }

  ascii
}
