fn agree(first: Str, second: Str, tolerance: Str) -> Bool {
  (some(x), some(y), some(limit)) = (
    Figure.parse(first),
    Figure.parse(second),
    Tolerance.read(tolerance),
  ) else panic("all three are numbers")
  limit.allows(x, y)
}

test "a difference of exactly the tolerance agrees, and any more doesn't" {
  expect agree("1.01", "1.00", "0.01") and agree("1.00", "1.01", "0.01")
  expect agree("-0.005", "0.005", "0.01")
  expect not agree("1.0100000000000000000000000001", "1.00", "0.01")
  expect not agree("-5", "5", "0.01")
}

test "huge and tiny figures are compared to their last digit" {
  expect not agree("90071992547409930000.01", "90071992547409930000.03", "0.01")
  expect not agree("4.9406564584124654e-324", "0", "0")
  expect agree("1.7976931348623157e+308", "17976931348623157e292", "0")
  expect not agree("1e400", "1e-400", "9e399")
}

test "one number can be written in many ways" {
  expect agree(each("1250", "+1250.", "01250.000", "1.25E3", ".125e+04", "12500e-1"), "1250", "0")
  expect agree("-0.0", "0", "0") and agree("-.5", "-0.50", "0")
}

test "anything else isn't a figure" {
  text = each(
    "",
    "-",
    ".",
    "-.",
    ".-5",
    "e5",
    "1e",
    "1e1.5",
    "1e2e3",
    "1.2.3",
    "--1",
    "1,000",
    "1_000",
    "1 2",
    "0x10",
    "NaN",
    "inf",
    "1e401",
    "1e-401",
    "0.5e-9223372036854775808",
  )
  expect Figure.parse(text) is none
}

test "a tolerance can't be negative" { expect Tolerance.read("-0.01") is none }

type Money = Decimal(2)

test "figures in cents agree as integers do" (first: i16, second: i16, tolerance: u16) {
  in_thousandths = "{Int(second) * 10}e-3"
  expect agree("{Money.units(first)}", in_thousandths, "{tolerance}e-2")
    == ((Int(first) - second).abs() <= tolerance)
}

test "no text makes the parser panic" (text: Text) { _ = Figure.parse(text) }

type Digit = Int where 0 <= it <= 9
type Digits = List<Digit> where it.size <= 40

test "each digit is worth its place, however the number is written" (
  whole: Digits,
  fraction: Digits,
  exponent: i8,
  is_negative: Bool,
) {
  ten = Integer.from_int(10)
  var units = Integer.from_int(0)
  for index, digit in whole + fraction {
    place = whole.size - 1 - index + exponent
    units = units.add(ten.pow(400 + place).mul_int(if is_negative { -digit } else { digit }))
  }

  sign = if is_negative { "-" } else { each("", "+") }
  (before, after) =
    (whole.map(digit => "{digit}").join(""), fraction.map(digit => "{digit}").join(""))
  expect Figure.parse("{sign}0{before}.{after}{each("e", "E")}{exponent}")?.units == units
}
