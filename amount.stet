// Exact decimal numbers, for the counts and sums that trailers state.
//
// A Decimal won't do for a total, since a long enough file overflows it, and the figures in one
// trailer differ in their places.

import big { Integer, Nat }
import decimal { Places }

// This is the most that any Decimal type has, so each of them converts without rounding.
const all_places = 18

// A number of any size, with up to 18 decimal places. `==` compares values, so 1.5 equals 1.50.
pub type Amount { scaled: Integer }

pub Amount is Equal

pub Amount is Shown {
  fn text(self) -> Text {
    (@to_fixed(all_places) else panic("an Amount has no more places")).without_trailing_zeros()
  }
}

// For claims: the number, counted in units of its 18th place.
pub spec fn Amount.value(self) -> Int { @scaled.value() }

pub proof fn Amount.equals_by_value(self, other: Amount) {
  claim (self == other) == (@value() == other.value())

  @scaled.equals_by_value(other.scaled)
}

// For claims: what's left of a number after whole multiples of the modulus, with the number's sign.
pub spec fn remainder(number: Int, modulus: Int) -> Int {
  if modulus > 0 { number % modulus } else { number }
}

pub fn Amount.zero() -> Amount { Amount.of_int(0) }

pub fn Amount.of_int(number: Int) -> Amount {
  claim result.value() == number * 1_000_000_000_000_000_000

  Amount.of_units(number, 0)
}

// Converts a count of the smallest unit, so 1250 at 2 places is 12.50.
pub fn Amount.of_units(units: Int, places: Places) -> Amount {
  claim result.value() == units * 10.power(18 - places)

  Amount { scaled: Integer.from_int(units).mul_int(unit_size(places)) }
}

pub fn Amount.of<D: Decimal>(number: D) -> Amount {
  Amount.read(number.text()) else panic("a Decimal has at most 18 places")
}

// Reads an optional sign and then digits with an optional point, as in "-12.50" or ".5". Returns
// none for anything else, or if a digit after the 18th place isn't zero. It also returns none for
// more than max_digits before the point, since a hostile field of millions would be slow to read.
pub fn Amount.read(text: Str, max_digits: Size = big.max_decimal_digits) -> Amount? {
  (is_negative, unsigned) = split_sign(text)
  (whole, after_point) = unsigned.cut('.')
  fraction = after_point else ""
  if whole.is_empty() and fraction.is_empty() { return none }

  kept = fraction.first_bytes(all_places)
  if not fraction.bytes[kept.size..].all(digit => digit == '0') { return none }

  digits = "{whole}{kept}{"0".repeat(all_places - kept.size)}"
  if whole.size > max_digits { return none }
  magnitude = try Nat.parse_decimal(digits, digits.size)
  Amount { scaled: Integer.from_sign_and_magnitude(is_negative, magnitude) }
}

// Reads a field whose point is implied, so "0001250" at 2 places is 12.50. It may have a sign.
pub fn Amount.read_units(
  text: Str,
  places: Places,
  max_digits: Size = big.max_decimal_digits,
) -> Amount? {
  units = try Integer.parse_decimal(text, max_digits)
  Amount { scaled: units.mul_int(unit_size(places)) }
}

// Returns the count of the smallest unit, so 12.5 at 2 places is 1250. Returns none if that would
// need rounding, or doesn't fit in an Int.
pub fn Amount.to_units(self, places: Places) -> Int? { (try @whole_units(places)).to_int() }

// Formats the number with exactly that many places, or returns none if that would need rounding.
pub fn Amount.to_fixed(self, places: Places) -> Text? {
  units = try @whole_units(places)
  sign = if units.negative { "-" } else { "" }
  digits = units.magnitude.decimal().pad_start(places + 1, '0')
  if places == 0 { return "{sign}{digits}" }
  "{sign}{digits.first_bytes(digits.size - places)}.{digits.last_bytes(places)}"
}

pub fn Amount.add(self, other: Amount) -> Amount {
  claim result.value() == @value() + other.value()

  Amount { scaled: @scaled.add(other.scaled) }
}

pub fn Amount.sub(self, other: Amount) -> Amount {
  claim result.value() == @value() - other.value()

  Amount { scaled: @scaled.sub(other.scaled) }
}

// Keeps only that many digits before the point, so 1234.5 at 2 digits is 34.5. The sign stays.
pub fn Amount.low_digits(self, digits: u8) -> Amount {
  claim result.value() == remainder(@value(), 10.power(digits + 18))

  modulus = Integer.from_int(10).pow(Int(digits) + all_places)
  division = divide(@scaled, modulus)

  // Without this step the search is long, and can fail in a project that uses the package.
  proof powers_agree(digits + 18)
  Amount { scaled: division.remainder }
}

proof fn powers_agree(exponent: Int) {
  claim big.power(10, exponent) == 10.power(exponent)

  if exponent > 0 { powers_agree(exponent - 1) }
}

fn Amount.whole_units(self, places: Places) -> Integer? {
  division = divide(@scaled, Integer.from_int(unit_size(places)))
  if division.remainder.is_zero() { division.quotient } else { none }
}

// Returns what a 1 in the last of that many places adds to `scaled`.
fn unit_size(places: Places) -> Int { 10.pow(all_places - places) }

fn divide(number: Integer, power_of_ten: Integer) -> big.Division {
  number.div_rem_truncated(power_of_ten) else panic("a power of ten isn't zero")
}

fn split_sign(text: Str) -> (Bool, Str) {
  if text.strip_prefix("-") is some(rest) { (true, rest) } else { (false, text.trim_prefix("+")) }
}
