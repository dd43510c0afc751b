// Prints the lines that hold some text, from logs that come a block at a time. A block may end
// anywhere in a line, even in the middle of the text.
import io
import ./hits { Wanted }

pub type Searcher {
  text: Wanted,
  label: List<u8> = [],  // What goes before each line's number.
  number: Int = 1,       // That of the current line, which hasn't ended yet.
  held: List<u8> = [],   // What has come of that line.
}

pub fn Searcher.new(text: Wanted) -> Searcher { Searcher { text } }

// Names the log that comes next. A single log has no name.
pub fn Searcher.name_log(edit self, shown_name: [u8]) { @label = concat([shown_name, ":"]) }

// Takes the log's next bytes.
pub fn Searcher.add(edit self, bytes: [u8], print: fn([u8]) fails io.Error) {
  (first, after_first) = bytes.cut('\n')
  @held.extend(first)
  rest = after_first else return
  @end_line(print)

  whole_lines = rest[..(rest.find_last('\n') else -1) + 1]
  (found, count) = hits.find(whole_lines, @text)
  for hit in found {
    @print_start(@number + hit.index, print)
    print(whole_lines[hit.start..=hit.end])
  }

  @number += count
  @held.extend(rest[whole_lines.size..])
}

// If the log ended with a newline, the current line is empty, and so isn't printed.
pub fn Searcher.end_log(edit self, print: fn([u8]) fails io.Error) {
  @end_line(print)
  @number = 1
}

fn Searcher.end_line(edit self, print: fn([u8]) fails io.Error) {
  if @held.contains(@text) {
    @print_start(@number, print)
    print(@held)
    print("\n")
  }

  @held.clear()
  @number += 1
}

fn Searcher.print_start(self, number: Int, print: fn([u8]) fails io.Error) {
  print(@label)
  print("{number}:")
}
