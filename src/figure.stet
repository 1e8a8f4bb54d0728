// Figures, and what it means for two of them to agree. The arithmetic is exact, since in floating
// point 1.01 and 1.00 would be more than 0.01 apart.
import big { Integer }

// Enough places, on either side of the point, for any 64-bit float that's printed to 17 digits.
const max_places = 400

type PowersOfTen { items: List<Integer> }
  claim @items.size == 2 * max_places + 1
  claim every exponent, item in @items { item.value() == big.power(10, exponent) }

fn PowersOfTen.new() -> PowersOfTen {
  items = List.filled_by(2 * max_places + 1, exponent => Integer.from_int(10).pow(exponent))
  PowersOfTen { items }
}

const powers_of_ten = PowersOfTen.new()

// A decimal number, held as a count of 10^-max_places.
pub type Figure { units: Integer }

pub spec fn Figure.value(self) -> Int { @units.value() }

// The number that a text spells, as a count of 10^-400, or none if it isn't a figure. That's its
// digits without the point, times the power of ten that its last digit stands for.
pub spec fn spelled_value(text: Str) -> Int? {
  (mantissa, exponent_text) = text.lower_ascii().bytes.cut('e')
  (whole, after_point) = mantissa.cut('.')
  fraction = after_point else []
  digits = try parsed_int(whole + fraction)
  exponent = if exponent_text is some(written) { try parsed_int(written) } else { 0 }
  place = exponent - fraction.size
  if not (-400 <= place <= 400 and every byte in fraction { '0' <= byte <= '9' }) { return none }
  digits * big.power(10, 400 + place)
}

// That's the school rule: in "-12.05", the 12 counts ones, the 05 counts hundredths, and the sign
// applies to both.
pub proof fn digits_keep_their_places(text: Str, sign: [u8], whole: [u8], fraction: [u8]) {
  require text.bytes == sign + whole + "." + fraction, sign == "" or sign == "-"
  require every byte in whole + fraction { '0' <= byte <= '9' }
  require 1 <= fraction.size <= 400

  spec magnitude = value_of_digits(whole, 10) * big.power(10, 400)
    + value_of_digits(fraction, 10) * big.power(10, 400 - fraction.size)
  claim spelled_value(text) == if sign == "-" { -magnitude } else { magnitude }

  prove text.lower_ascii().bytes == text.bytes
  prove text.bytes.cut('e') == (text.bytes, none)
  spec digits = value_of_digits(whole + fraction, 10)
  prove parsed_int(sign + whole + fraction) == if sign == "-" { -digits } else { digits }
  digits_join(whole, fraction)
  big.exponents_add(10, fraction.size, 400 - fraction.size)
}

proof fn digits_join(high: [u8], low: [u8]) {
  claim value_of_digits(high + low, 10)
    == value_of_digits(high, 10) * big.power(10, low.size) + value_of_digits(low, 10)

  if low.size > 0 { digits_join(high, low[..low.size - 1]) }
}

// Reads a number such as 12, -0.50, .5 or 1.2e-05.
pub fn Figure.parse(text: Str) -> Figure? {
  claim if result is some(figure) { spelled_value(text) == figure.value() }
  claim if text.size <= 5000 and spelled_value(text) is not none { result is not none }

  lowercase = text.lower_ascii()
  (mantissa, exponent_text) = lowercase.cut('e')
  exponent = try (exponent_text else "0").to_int()

  (whole, after_point) = mantissa.cut('.')
  fraction = after_point else ""
  if not fraction.bytes.all(byte => byte.is_digit()) { return none }
  digits = try Integer.parse_decimal("{whole}{fraction}")

  last_digit_place = try exponent.checked_sub(fraction.size)
  if not (-max_places <= last_digit_place <= max_places) { return none }
  prove parsed_int(whole.bytes + fraction.bytes) == digits.value()
  Figure { units: digits.mul(powers_of_ten.items[last_digit_place + max_places]) }
}

// The largest difference at which two figures still agree.
pub type Tolerance { amount: Figure, written: Text }
  claim spelled_value(@written) == @amount.value() and @amount.value() >= 0

pub spec fn Tolerance.value(self) -> Int { @amount.value() }

// Whether two texts spell numbers that are no further apart than the one that the actuary wrote.
pub spec fn Tolerance.spans(self, first: Str, second: Str) -> Bool {
  spelled_value(first) is some(x)
    and spelled_value(second) is some(y)
    and spelled_value(@written) is some(limit)
    and -limit <= x - y <= limit
}

pub Tolerance is Shown {
  fn text(self) -> Text { @written }
}

pub Tolerance is FromText {
  misfit = "must be a number that isn't negative, such as 0.01"

  fn read(text: Str) -> Tolerance? {
    claim if result is some(tolerance) { tolerance.written == text }

    amount = try Figure.parse(text)
    if amount.units.negative { none } else { Tolerance { amount, written: text } }
  }
}

pub fn Tolerance.allows(self, first: Figure, second: Figure) -> Bool {
  claim result == (-@value() <= first.value() - second.value() <= @value())

  first.units.sub(second.units).abs().compare(@amount.units) <= 0
}

pub fn Tolerance.has_same_value(self, other: Tolerance) -> Bool {
  claim result == (@value() == other.value())

  @amount.units.compare(other.amount.units) == 0
}
