// Phone numbers are kept as they're typed, and compared by their digits.

pub type Phone = Text
  where is_phone(it), "Enter a number of 7 to 15 digits. Put any extension in the note."

const punctuation = ascii_set(" +-().")

fn is_phone(text: Str) -> Bool {
  text.size <= 30
    and text.bytes.all(byte => byte.is_digit() or punctuation.has(byte))
    and 7 <= digits(text).size <= 15
}

fn digits(text: Str) -> List<u8> { text.bytes.filter(byte => byte.is_digit()) }

pub fn dial_link(text: Str) -> Href {
  number = digits(text).utf8_lossy()
  if text.trim().starts_with("+") { "tel:+{number}" } else { "tel:{number}" }
}

// Only the last ten digits count, so that adding a country code isn't taken for a correction.
pub fn is_same_number(first: Str, second: Str) -> Bool {
  last_ten_digits(first) == last_ten_digits(second)
}

fn last_ten_digits(text: Str) -> List<u8> {
  all = digits(text)
  all[max(0, all.size - 10)..]
}

expect is_same_number("(217) 555-0142", each("2175550142", "+1 217 555 0142"))
expect not is_same_number("(217) 555-0142", each("(317) 555-0142", "555-0142", "(217) 555-0124"))
expect Phone.of(each("555-0142", "+1 (217) 555.0142")) is not none
expect Phone.of(each("", "911", "call the desk", "555-0142 x12", "1234567890123456")) is none
