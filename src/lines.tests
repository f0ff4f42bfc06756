test "comments, blank lines and a byte-order mark are skipped" {
  expect split("\u{feff}a  b\r\n\n# note\n\tNo#2 # note\n")
    == [Line { number: 1, words: ["a", "b"] }, Line { number: 4, words: ["No#2"] }]
}

expect split("a\nb\u{1b}[2J") fails Mistake { line: 2, .. }

test "a length is a whole number of feet in range" {
  line = Line { number: 7, words: [] }
  expect line.length("1") == 1 and line.length("1000000000") == max_feet and line.feet("0") == 0
  expect line.length(
    each("0", "-5", "40.5", "50ft", "1000000001", "99999999999999999999")
  ) fails Mistake { line: 7, .. }
  expect line.feet(each("-1", "1000000001")) fails Mistake { line: 7, .. }
}

// Every line ending that Unicode has. An editor may show any of them as one.
const endings: List<Text> = ["\n", "\r\n", "\r", "\u{b}", "\u{c}", "\u{85}", "\u{2028}", "\u{2029}"]

data Written { words: u8, has_comment: Bool, ending: u8 }

test "every line is read with its number, however the others end" (written: List<Written>) {
  var text = "", expected = List<Line>()
  for index, line in written {
    words: List<Text> = List.filled_by(line.words % 4, word => "w{index}.{word}")
    comment = if line.has_comment { "# a note" } else { "" }
    text += "{words.join(" ")} {comment}{endings[Int(line.ending) % endings.size]}"
    if not words.is_empty() { expected.push(Line { number: index + 1, words }) }
  }

  expect split(text) == expected
}

// Crews write # before a number, to name a car, a track or a door.
type Word = plain | numbered(u16) | with_number(u16)

fn Word.text(self) -> Text {
  match self {
    :plain => "BOX"
    :numbered(number) => "#{number}{if number % 2 == 0 { "" } else { "A" }}"
    :with_number(number) => "No#{number}"
  }
}

// Among these are the characters on each side of the digits, and a digit of another script.
const comment_starts: List<Text> = ["#", "#note", "##1", "#/", "#:", "#-1", "#\u{661}"]

data Typed { words: List<Word>, comment: (u8, List<Word>)? }

fn Typed.text(self) -> Text {
  var words = @words.map(word => word.text())
  if @comment is some((start, rest)) {
    words.push(comment_starts[Int(start) % comment_starts.size])
    words.append(rest.map(word => word.text()))
  }

  words.join(" ")
}

test "every word before a comment is read, or else its line is refused" (line: Typed) {
  text = "# today\n{line.text()}"
  if line.words.any(word => word is :numbered(_)) {
    expect split(text) fails Mistake { line: 2, .. }
  } else {
    expect split(text).flat_map(each => each.words) == line.words.map(word => word.text())
  }
}

expect split("#{each(0..=9)}") fails Mistake { line: 1, .. }
