// Figures, and what it means for two of them to agree. The arithmetic is exact, since in floating
// point 1.01 and 1.00 would be more than 0.01 apart.
import big { Integer }

// Enough places, on either side of the point, for any 64-bit float that's printed to 17 digits.
const max_places = 400

const powers_of_ten: List<Integer> =
  List.filled_by(2 * max_places + 1, exponent => Integer.from_int(10).pow(exponent))

// A decimal number, held as a count of 10^-max_places.
pub type Figure { units: Integer }

pub spec fn Figure.value(self) -> Int { @units.value() }

// Reads a number such as 12, -0.50, .5 or 1.2e-05.
pub fn Figure.parse(text: Str) -> Figure? {
  lowercase = text.lower_ascii()
  (mantissa, exponent_text) = lowercase.cut('e')
  exponent = try (exponent_text else "0").to_int()

  (whole, after_point) = mantissa.cut('.')
  fraction = after_point else ""
  if not fraction.bytes.all(byte => byte.is_digit()) { return none }
  digits = try Integer.parse_decimal("{whole}{fraction}")

  last_digit_place = try exponent.checked_sub(fraction.size)
  if not (-max_places <= last_digit_place <= max_places) { return none }
  Figure { units: digits.mul(powers_of_ten[last_digit_place + max_places]) }
}

// The largest difference at which two figures still agree.
pub type Tolerance { amount: Figure, written: Text }

pub spec fn Tolerance.value(self) -> Int { @amount.value() }

pub Tolerance is Shown {
  fn text(self) -> Text { @written }
}

pub Tolerance is FromText {
  misfit = "must be a number that isn't negative, such as 0.01"

  fn read(text: Str) -> Tolerance? {
    amount = try Figure.parse(text)
    if amount.units.negative { none } else { Tolerance { amount, written: text } }
  }
}

pub fn Tolerance.allows(self, first: Figure, second: Figure) -> Bool {
  claim result == (-@value() <= first.value() - second.value() <= @value())

  first.units.sub(second.units).abs().compare(@amount.units) <= 0
}
