// Recognizes a stage's file, so that saving never replaces one.
import cli
import io
import ./lines { byte_order_mark, comment_mark, first_word }

// Any ordinary file with a field line counts as a stage, so that an unfinished one is safe too.
pub fn is_stage_file(file: cli.File) -> Bool {
  is_ordinary_file(file.path()) and has_field_line(file.path())
}

fn is_ordinary_file(path: Path) -> Bool {
  io.stat(path)?.kind == :file and not is_redirected_stream(path)
}

// A stream such as /dev/stdout is a link whose file a save doesn't replace.
fn is_redirected_stream(path: Path) -> Bool {
  io.stat_no_follow(path)?.kind == :link and Disk.save_target(path) is :same
}

fn has_field_line(path: Path) -> Bool {
  var search = KeywordSearch { keyword: "field" }
  io.open(path).read_with(piece => search.add(piece))
  search.is_found()
}

// Looks for a line whose first word is `keyword`, in a file that may be huge and needn't be text.
type KeywordSearch {
  keyword: Str,
  is_in_earlier_line: Bool = false,
  head: List<u8> = [],  // the last line after its indent, as far as the keyword and `//` would go
}

// Reads the file's next piece.
fn KeywordSearch.add(edit self, piece: [u8]) {
  for byte in piece {
    if byte is '\n' | '\r' {
      @is_in_earlier_line = @is_found()
      @head.clear()
    } else if @head.size < @keyword.size + comment_mark.size {
      if not (@head.is_empty() and byte.is_space()) { @head.push(byte) }
      if @head == byte_order_mark.bytes { @head.clear() }
    }
  }
}

// Returns the answer, if the file ends here.
inline fn KeywordSearch.is_found(self) -> Bool {
  // Ruling out most lines before they're split into words halves the search's time.
  @is_in_earlier_line or (@head.starts_with(@keyword) and first_word(@head) == @keyword.bytes)
}
