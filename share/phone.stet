// Phone numbers are kept as they're typed, and compared by their digits.

pub type Phone = Text
  where is_phone(it), "Enter a number of 7 to 15 digits. Put any extension in the note."

const punctuation = ascii_set(" +-().")

fn is_phone(text: Str) -> Bool {
  text.size <= 30
    and text.bytes.all(byte => byte.is_digit() or punctuation.has(byte))
    and 7 <= digits(text).size <= 15
}

fn digits(text: Str) -> List<u8> { text.bytes.filter(byte => byte.is_digit()) }

// `Href.tel` refuses a plus that isn't at the start, and such a number is dialed by its digits.
pub fn dial_link(text: Str) -> Href { Href.tel(text) else "tel:{digits(text).utf8_lossy()}" }

// Only the last ten digits count, so that adding a country code to a North American number isn't
// taken for a correction. For a shorter number, or one that drops a leading 0, it is.
pub fn is_same_number(first: Str, second: Str) -> Bool {
  claim result
    == every back in 1..=10 { digit_from_end(first, back) == digit_from_end(second, back) }

  last_ten_digits(first) == last_ten_digits(second)
}

// The last digit is 1 back. This is none if there aren't that many.
spec fn digit_from_end(text: Str, back: Int) -> u8? {
  all = text.bytes.filter(byte => '0' <= byte <= '9')
  all.get(all.size - back)
}

// Adding or removing punctuation anywhere in a number is never a correction.
pub proof fn punctuation_is_ignored(plain: Str, marked: Str, start: Str, marks: Str, end: Str) {
  require plain == "{start}{end}" and marked == "{start}{marks}{end}"
  require every byte in marks.bytes { not byte.is_digit() }
  claim is_same_number(marked, plain)
}

// Nor is putting anything, such as a country code, before a number of ten digits.
pub proof fn prefix_is_ignored(number: Str, longer: Str, prefix: Str) {
  require longer == "{prefix}{number}"
  require number.bytes.count(byte => byte.is_digit()) >= 10
  claim is_same_number(longer, number)
}

fn last_ten_digits(text: Str) -> List<u8> {
  all = digits(text)
  all[max(0, all.size - 10)..]
}

expect is_same_number("(217) 555-0142", each("2175550142", "+1 217 555 0142"))
expect not is_same_number("(217) 555-0142", each("(317) 555-0142", "555-0142", "(217) 555-0124"))
expect Phone.of(each("555-0142", "+1 (217) 555.0142")) is not none
expect Phone.of(each("", "911", "call the desk", "555-0142 x12", "1234567890123456")) is none
