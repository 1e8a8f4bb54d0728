// What the runner and a calculator say to each other. Each line begins with its case's number, so
// that a line that's skipped or added can't shift later answers onto the wrong cases.
import ./figure { Figure, spelled_value }

pub fn case_line(case_number: Int, text: [u8]) -> List<u8> {
  concat(["{case_number} ", text, "\n"])
}

// Returns the case's own text, from a line that `case_line` made. Others may have none.
pub fn case_text(line: [u8]) -> [u8]? { line.cut(' ').1 }

// `figure` is none if the text isn't a number, as with "NaN" or "error: no such table".
pub type Answer {
  pub readonly case_number: Int,
  pub readonly text: Text,
  pub readonly figure: Figure?,
}
  // The figure that's compared is the one that's written in the results.
  claim @figure == Figure.parse(@text)
  claim if @figure is some(number) {
    spelled_value(@text) == number.value()
  } else {
    spelled_value(@text) is none or @text.size > 5000
  }

pub fn Answer.new(case_number: Int, text: Str) -> Answer {
  Answer { case_number, text, figure: Figure.parse(text) }
}

// Reads a line such as "17 1250.75". Returns none if it isn't a case's number and then some text.
pub fn Answer.parse(line: [u8]) -> Answer? {
  // The case's number is all that comes before the first space, and the text is all of the rest.
  claim (result is not none)
    == (line.trim().cut(' ') is (number, some(_)) and number.parse_digits(10) is not none)
  claim if result is some(answer) {
    line.trim().cut(' ') is (number, some(rest))
      and answer.case_number == value_of_digits(number, 10)
      and answer.text == rest.trim().utf8_lossy()
  }

  (number, rest) = line.trim().cut(' ')
  Answer.new(try number.parse_digits(10), (try rest).trim().utf8_lossy())
}

test "an answer is a case's number and then some text" {
  expect Answer.parse("17 1250.75") == Answer.new(17, "1250.75")
  expect Answer.parse("   17   1250.75 \r") == Answer.new(17, "1250.75")
  expect Answer.parse("17 no such table") is some(Answer { case_number: 17, figure: none, .. })
  expect Answer.parse(each("", "17", "17 ", "1250.75", "Reserves 2.1", "-1 5")) is none
  expect Answer.parse("99999999999999999999 5") is none
}
