test "--replace takes one to three different letters" {
  expect Replaced.read(each("", "D", "b", "B,B", "B,", "BC", "B, C", "A,B,C,A")) is none
  expect Replaced.read("C,A") is some(replaced)
    and Calculator.all.map(who => replaced.has(who)) == [true, false, true]
}
