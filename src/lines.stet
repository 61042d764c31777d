// What stages and recordings have in common: lines of words, with comments after `//`.
import ./geometry { Point }

// `line` is none if the mistake is about the whole file.
pub data Mistake { line: Int?, message: Text }

// `words` is never empty.
pub data Line { number: Int, is_indented: Bool, words: List<Str> }

// Splits a file into lines, and leaves out the comments and the blank ones.
pub fn read(text: Str) -> List<Line> {
  var lines = List<Line>()
  for index, line in text.trim_prefix("\u{feff}").lines() {
    (content, _) = line.cut_text("//")
    if content.is_blank() { continue }
    is_indented = content[0].is_space()
    lines.push(Line { number: index + 1, is_indented, words: content.words().list() })
  }

  lines
}

pub fn Line.mistake(self, message: Text) -> Mistake { Mistake { line: @number, message } }

pub fn Line.whole_number(self, word: Str, low: Int, high: Int) -> Int {
  claim if succeeds { low <= result <= high }

  if word.to_int() is some(number) and low <= number <= high { return number }
  fail @mistake("expected a whole number from {low} to {high}, but found \"{word}\"")
}

pub fn Line.pair(self, word: Str) -> (Str, Str) {
  (x, some(y)) = word.cut(',') else fail @mistake("expected X,Y, but found \"{word}\"")
  (x, y)
}

pub fn Line.point(self, word: Str) -> Point {
  (x, y) = @pair(word)
  last = geometry.max_side - 1
  Point { x: @whole_number(x, 0, last), y: @whole_number(y, 0, last) }
}
