// What stages and recordings have in common: lines of words, with comments after `//`.
import ./geometry { Point }

pub const byte_order_mark = "\u{feff}"
pub const comment_mark = "//"

// `line` is none if the mistake is about the whole file.
pub data Mistake { line: Int?, message: Text }

pub data Line {
  number: Int,
  follows_blank: Bool,        // whether there's a blank line between it and the last one with words
  comments_above: List<Str>,  // the whole lines between those two that have only a comment
  indent: Str,
  words: List<Str>,  // never empty
}

// Gives a file's lines one at a time, and leaves out the comments and the blank ones.
pub type Reader { lines: List<Str>, number: Size = 0 }

// A line ends at LF, CR LF or CR, as it does in an editor.
pub fn read(text: Str) -> Reader {
  Reader {
    lines: text.trim_prefix(byte_order_mark).lines().flat_map(line => line.split('\r').list()),
  }
}

pub fn Reader.next(edit self) -> Line? {
  var follows_blank = false, comments_above = List<Str>()
  while @number < @lines.size {
    text = @lines[@number]
    content = text[..comment_start(text)]
    @number += 1
    if content.is_blank() {
      if content == text { follows_blank = true } else { comments_above.push(text) }
      continue
    }

    return Line {
      number: @number,
      follows_blank,
      comments_above,
      indent: content[..content.size - content.trim_start().size],
      words: content.words().list(),
    }
  }

  none
}

// Returns the word that a reader would give first, for a line that needn't be text.
pub fn first_word(line: [u8]) -> [u8]? { line[..comment_start(line)].words().first() }

// Returns the line's size, if it has no comment.
inline fn comment_start(line: [u8]) -> Int { line.find_bytes(comment_mark) else line.size }

pub fn Line.mistake(self, message: Text) -> Mistake { Mistake { line: @number, message } }

pub fn Line.whole_number(self, word: Str, low: Int, high: Int) -> Int {
  claim if succeeds { low <= result <= high }

  if word.to_int() is some(number) and low <= number <= high { return number }
  fail @mistake("expected a whole number from {low} to {high}, but found \"{word}\"")
}

pub fn Line.pair(self, word: Str) -> (Str, Str) {
  (x, some(y)) = word.cut(',') else fail @mistake("expected X,Y, but found \"{word}\"")
  (x, y)
}

pub fn Line.point(self, word: Str) -> Point {
  (x, y) = @pair(word)
  last = geometry.max_side - 1
  Point { x: @whole_number(x, 0, last), y: @whole_number(y, 0, last) }
}
