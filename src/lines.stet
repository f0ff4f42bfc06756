// What the three input files have in common: lines of words, comments and numbers of feet.

// This is some 190,000 miles, and is only here so that lengths can be added up safely.
pub const max_feet = 1_000_000_000

pub type Feet = Int where 0 <= it <= max_feet
pub type Length = Int where 1 <= it <= max_feet

// A mistake in an input file. It has no line if it's about the file as a whole.
pub data Mistake { line: Int?, message: Text }

pub data Line { number: Int, words: List<Text> }

pub fn Line.mistake(self, message: Str) -> Mistake { Mistake { line: @number, message } }

pub fn Line.feet(self, word: Str) -> Feet {
  if word.to_int() is some(number) and Feet.of(number) is some(feet) { return feet }
  fail @mistake("expected whole feet from 0 to {max_feet.with_commas()}, but found {word}")
}

pub fn Line.length(self, word: Str) -> Length {
  if word.to_int() is some(number) and Length.of(number) is some(length) { return length }
  fail @mistake("expected whole feet from 1 to {max_feet.with_commas()}, but found {word}")
}

// Returns the lines that have words. A word that begins with # starts a comment.
pub fn split(text: Str) -> List<Line> {
  var lines = List<Line>()
  for index, content in with_plain_endings(text).lines() {
    var line = Line { number: index + 1, words: [] }
    for word in content.words() {
      if word.starts_with("#") {
        // Crews write numbers this way, and nothing tells #12 from a line that's commented out.
        if word.get(1) is some('0'..='9') {
          fail line.mistake(
            "a word can't begin with # and a digit (drop the # for a name, or put a space after it for a comment)"
          )
        }

        break
      }

      // Names are printed in the switchlist, where such a character could hide or fake a move.
      if word.char_list().any(c => c.is_unsafe_to_print()) {
        fail line.mistake("this line has a control character")
      }

      line.words.push(word)
    }

    if not line.words.is_empty() { lines.push(line) }
  }

  lines
}

// Whatever an editor may show as the end of a line has to end a comment, or the comment would hide
// the lines below it.
fn with_plain_endings(text: Str) -> Text {
  var plain: Text = text
  for ending in ["\r\n", "\r", "\u{b}", "\u{c}", "\u{85}", "\u{2028}", "\u{2029}"] {
    plain = plain.replace(ending, "\n")
  }

  plain
}
