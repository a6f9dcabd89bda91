// A call-out's link, which is the page's address with `?call-out=37` after it.
import ./call_out { Number }

pub const parameter = "call-out"

pub fn to_call_out(page: Str, number: Number) -> Text {
  claim result.bytes == page.bytes + "?call-out=".bytes + signed_decimal(number)

  "{page}?{parameter}={number}"
}

// Reads what follows `call-out=`, and gives none for a bad link.
pub fn number_in(text: Str) -> Number? {
  spec is_digits = text.size > 0 and (every byte in text.bytes { byte.is_digit() })
  claim (result is not none) == (is_digits and 1 <= value_of_digits(text.bytes, 10) <= 9999)
  claim if result is some(number) { number == value_of_digits(text.bytes, 10) }

  Number.of(try text.parse_digits(10))
}

// No call-out's link is a bad one, or is taken for another's.
pub proof fn reads_back(number: Number) { claim number_in("{number}") == number }

expect ["1", "37", "0037", "9999"].filter_map(it => number_in(it)) == [1, 37, 37, 9999]
expect number_in("0".repeat(5000) + "37") == 37
expect number_in(each("", "0", "0000", "10000", "-3", "+3", " 3", "3 ", "3.5", "3.0")) is none
expect number_in(each("abc", "1e2", "0x25", "1_0", "37/", "٣٧", "18446744073709551653")) is none
