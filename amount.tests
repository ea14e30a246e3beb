fn number(text: Str) -> Amount { Amount.read(text) else panic("that's a number") }

fn reprinted(text: Str) -> Text? { "{try Amount.read(text)}" }

test reprinted {
  "12.50"                     => "12.5"
  "+007"                      => "7"
  "100"                       => "100"
  "-.5"                       => "-0.5"
  "5."                        => "5"
  "-0.00"                     => "0"
  "0.000000000000000001"      => "0.000000000000000001"
  "1.00000000000000000000000" => "1"
  "123456789012345678901234567890123456789012.5" => "123456789012345678901234567890123456789012.5"
}

test "text that isn't a plain number is refused" {
  text = each("", "-", ".", "+.", "--1", "-+1", "+-1", " 1", "1 ", "1,000", "1.2.3", "1e3", "1.é")
  expect Amount.read(text) is none and Amount.read_units(text, 2) is none
}

test "nothing is rounded" {
  expect Amount.read("0.0000000000000000001") is none
  expect number("1.005").to_fixed(2) is none and number("1.005").to_units(2) is none
  expect number("0.1").add(number("0.2")) == number("0.30")
}

test "the caller can change the limit on digits" {
  expect Amount.read("9".repeat(5000)) is not none and Amount.read("9".repeat(5001)) is none
  expect Amount.read("9".repeat(5001), max_digits: 5001) is not none
  expect Amount.read_units("123", 2, max_digits: 2) is none
}

test "the limit counts the digits before the point, with leading zeros but not the sign" {
  expect Amount.read("-123.4567", max_digits: 3) == number("-123.4567")
  expect Amount.read(each("1234", "0123"), max_digits: 3) is none
}

test "the limit counts every digit of a field whose point is implied" {
  expect Amount.read_units("9".repeat(5000), 2) is not none
  expect Amount.read_units("9".repeat(5001), 2) is none
  expect Amount.read_units("-123", 2, max_digits: 3) == number("-1.23")
  expect Amount.read_units("0123", 2, max_digits: 3) is none
}

test "a point can be implied" {
  expect Amount.read_units("0001250", 2) == number("12.5")
  expect Amount.read_units("-5", 3) == number("-0.005")
  expect Amount.read_units("12.50", 2) is none
}

test "a sum can outgrow an Int" {
  largest = Amount.of_int(Int.max_value())
  expect largest.add(largest) == number("18446744073709551614")
  expect largest.add(largest).to_units(0) is none
  expect largest.add(largest).sub(largest) == largest
}

test "low_digits drops the high ones" {
  expect number("1234.5").low_digits(2) == number("34.5")
  expect number("-1234").low_digits(3) == number("-234")
  expect number("1000").low_digits(3) == Amount.zero()
}

type Usd = Decimal(2)
type Fine = Decimal(18)

test "any Decimal converts exactly" (units: Int) {
  expect Amount.of(Usd.units(units)) == Amount.of_units(units, 2)
  expect Amount.of(Fine.units(units)) == Amount.of_units(units, 18)
}

test "it prints as the decimal module does, and reads back" (units: Int, places: Places) {
  amount = Amount.of_units(units, places)
  expect amount.to_units(places) == units
  expect amount.to_fixed(places) == decimal.text(units, places)
  expect Amount.read(decimal.text(units, places)) == amount
  expect Amount.read_units("{units}", places) == amount
}

// Returns a short number in millionths, reading it a byte at a time.
fn plain_read(text: Str) -> Int? {
  var units = 0, digits = 0, places: Int? = none
  for at, byte in text.bytes {
    match byte {
      '+' | '-' if at == 0 => {}
      '.' if places is none => places = 0
      '0'..='9' => {
        units = units * 10 + Int(byte - '0')
        digits += 1
        places = places.map(count => count + 1)
      }
      else => return none
    }
  }

  if digits == 0 { return none }
  (if text.starts_with("-") { -units } else { units }) * 10.pow(6 - (places else 0))
}

test "every short text is read or refused as a plain reader would" {
  var texts: List<Text> = [""]
  for _ in 0..4 {
    texts =
      texts.flat_map(text => ["", "+", "-", ".", "0", "7", "_", " "].map(last => "{text}{last}"))
  }

  for text in texts {
    amount = plain_read(text).map(units => Amount.of_units(units, 6))
    expect Amount.read(text) == amount
    expect Amount.read_units(text, 0) == if text.has('.') { none } else { amount }
  }
}
