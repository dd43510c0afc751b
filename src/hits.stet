// Finds the lines that hold some text, in bytes that are all at hand. It looks for the text and not
// at each line, so a rare one costs little more than counting the newlines.

// What to search for.
pub type Wanted = List<u8> where not it.is_empty() and not it.has('\n')

// A line without its newline. `index` lines come before it.
pub data Hit { index: Size, start: Size, end: Size }

// Also returns the number of newlines.
pub fn find(lines: [u8], text: Wanted) -> (List<Hit>, Size) {
  var hits = List<Hit>(), index = 0, from = 0
  while lines[from..].find_bytes(text) is some(offset) {
    at = from + offset
    start = from + (lines[from..at].find_last('\n') else -1) + 1
    end = at + lines[at..].find_or_end('\n')
    index += count_newlines(lines[from..start])
    hits.push(Hit { index, start, end })
    from = end
  }

  (hits, index + count_newlines(lines[from..]))
}

fn count_newlines(bytes: [u8]) -> Size { bytes.count(byte => byte == '\n') }
