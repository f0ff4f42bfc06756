test "comments, blank lines and a byte-order mark are skipped" {
  expect split("\u{feff}a  b\r\n\n# note\n\tNo#2 # note\n")
    == [Line { number: 1, words: ["a", "b"] }, Line { number: 4, words: ["No#2"] }]
}

expect split("a\nb\u{1b}[2J") fails Mistake { line: 2, .. }

test "a length is a whole number of feet in range" {
  line = Line { number: 7, words: [] }
  expect line.length("1") == 1 and line.length("1000000000") == max_feet and line.feet("0") == 0
  expect line.length(
    each("0", "-5", "40.5", "50ft", "1000000001", "99999999999999999999")
  ) fails Mistake { line: 7, .. }
  expect line.feet(each("-1", "1000000001")) fails Mistake { line: 7, .. }
}
