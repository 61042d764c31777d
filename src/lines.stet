// What stages and recordings have in common: lines of words, with comments after `//`.
import ./geometry { Point }

pub const byte_order_mark = "\u{feff}"
const slash_or_blank = ascii_set("/ \t")

// `line` is none if the mistake is about the whole file.
pub data Mistake { line: Int?, message: Text }

pub data Line {
  number: Int,
  follows_blank: Bool,  // whether there's a blank line between it and the last one with words
  follows_commented_swarm: Bool,  // the same, for a swarm's heading that's commented out
  indent: Str,
  words: List<Str>,  // never empty
}

// Gives a file's lines one at a time, and leaves out the comments and the blank ones.
pub type Reader { lines: List<Str>, number: Size = 0 }

// A line ends at LF, CR LF or CR, as it does in an editor.
pub fn read(text: Str) -> Reader {
  Reader {
    lines: text.trim_prefix(byte_order_mark).lines().flat_map(line => line.split('\r').list()),
  }
}

pub fn Reader.next(edit self) -> Line? {
  var follows_blank = false, follows_commented_swarm = false
  while @number < @lines.size {
    (content, comment) = @lines[@number].cut_text("//")
    @number += 1
    if content.is_blank() {
      if comment is none { follows_blank = true }
      if content.is_empty() and comment is some(text) and first_word(text) == "swarm" {
        follows_commented_swarm = true
      }

      continue
    }

    return Line {
      number: @number,
      follows_blank,
      follows_commented_swarm,
      indent: content[..content.size - content.trim_start().size],
      words: content.words().list(),
    }
  }

  none
}

// Extra slashes aren't a word, since a line may be commented out twice, or have its own comment.
fn first_word(comment: Str) -> Str? {
  comment.trim_start_chars(slash_or_blank).cut_text("//").0.words().first()
}

pub fn Line.mistake(self, message: Text) -> Mistake { Mistake { line: @number, message } }

pub fn Line.whole_number(self, word: Str, low: Int, high: Int) -> Int {
  claim if succeeds { low <= result <= high }

  if word.to_int() is some(number) and low <= number <= high { return number }
  fail @mistake("expected a whole number from {low} to {high}, but found \"{word}\"")
}

pub fn Line.pair(self, word: Str) -> (Str, Str) {
  (x, some(y)) = word.cut(',') else fail @mistake("expected X,Y, but found \"{word}\"")
  (x, y)
}

pub fn Line.point(self, word: Str) -> Point {
  (x, y) = @pair(word)
  last = geometry.max_side - 1
  Point { x: @whole_number(x, 0, last), y: @whole_number(y, 0, last) }
}
