// Reads the numbers that a member types, in any script's digits.
import unicode

pub fn whole_number(text: Str) -> Int? { with_ascii_digits(text.trim()).to_int() }

fn with_ascii_digits(text: Str) -> Text {
  var ascii = ""
  for char in text.chars {
    ascii.add(if unicode.digit_value(char) is some(digit) { "{digit}" } else { "{char}" })
  }

  ascii
}
