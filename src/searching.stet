// Prints the lines that hold some text, from logs that come a block at a time. A block may end
// anywhere in a line, even in the middle of the text.
import io
import ./hits { Wanted }
import ./spool { Scratch, Spool }

// A line may be as long as its log, so it isn't all held in memory. Once it's known to hold the
// text, it's printed as it comes. Until then, its start waits in the spool.
pub type Searcher {
  text: Wanted,
  max_held: Size,
  label: List<u8> = [],  // What goes before each line's number.
  number: Int = 1,       // That of the current line, which hasn't ended yet.
  is_printing: Bool = false,
  spool: Spool,  // What has come of that line and isn't printed is this, and then `held`.
  held: List<u8> = [],
}

pub fn Searcher.new(text: Wanted, scratch: Scratch, max_held: Size = 1 << 22) -> Searcher {
  Searcher { text, max_held, spool: Spool(scratch) }
}

// Names the log that comes next. A single log has no name.
pub fn Searcher.name_log(edit self, shown_name: [u8]) { @label = concat([shown_name, ":"]) }

// Takes the log's next bytes.
pub fn Searcher.add(edit self, bytes: [u8], print: fn([u8]) fails io.Error) {
  (first, after_first) = bytes.cut('\n')
  @extend_line(first, print)
  rest = after_first else return
  @end_line(print)

  whole_lines = rest[..(rest.find_last('\n') else -1) + 1]
  (found, count) = hits.find(whole_lines, @text)
  for hit in found {
    @print_start(@number + hit.index, print)
    print(whole_lines[hit.start..=hit.end])
  }

  @number += count
  @extend_line(rest[whole_lines.size..], print)
}

// If the log ended with a newline, the current line is empty, and so isn't printed.
pub fn Searcher.end_log(edit self, print: fn([u8]) fails io.Error) {
  @end_line(print)
  @number = 1
}

fn Searcher.extend_line(edit self, bytes: [u8], print: fn([u8]) fails io.Error) {
  if @is_printing { return print(bytes) }
  @held.extend(bytes)

  // The last bytes may be the start of the text, so they stay to be searched again.
  excess = @held.size - (@text.size - 1)
  if excess <= @max_held { return }
  @print_if_found(print)
  if not @is_printing {
    @spool.add(@held[..excess])
    @held.remove_range(0, excess)
  }
}

fn Searcher.end_line(edit self, print: fn([u8]) fails io.Error) {
  @print_if_found(print)
  if @is_printing { print("\n") }
  @is_printing = false
  @spool.clear()
  @held.clear()
  @number += 1
}

fn Searcher.print_if_found(edit self, print: fn([u8]) fails io.Error) {
  if @is_printing or not @held.contains(@text) { return }
  @print_start(@number, print)
  @spool.replay(print)
  print(@held)
  @is_printing = true
}

fn Searcher.print_start(self, number: Int, print: fn([u8]) fails io.Error) {
  print(@label)
  print("{number}:")
}
