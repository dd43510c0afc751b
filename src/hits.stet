// Finds the lines that hold some text, in bytes that are all at hand. It looks for the text and not
// at each line, so a rare one costs little more than counting the newlines.

// What to search for.
pub type Wanted = List<u8> where not it.is_empty() and not it.has('\n')

// A line without its newline. `index` lines come before it.
pub data Hit { index: Size, start: Size, end: Size }

// Also returns the number of newlines.
pub fn find(lines: [u8], text: Wanted) -> (List<Hit>, Size) {
  // Each hit is a whole line that holds the text, and has its own number.
  claim every hit in result.0 { is_hit(lines, text, hit) }

  // They're in order, so no line comes twice.
  claim every i in 1..result.0.size { result.0[i - 1].end < result.0[i].start }

  // No place that holds the text is missed.
  claim every at in 0..lines.size {
    if appears_at(lines, text, at) {
      any hit in result.0 { hit.start <= at < hit.end }
    }
  }

  claim result.1 == newlines_before(lines, lines.size)
  claim never panics
  claim terminates

  var hits = List<Hit>(), index = 0, from = 0
  while lines[from..].find_bytes(text) is some(offset) {
    decreases lines.size - from
    invariant 0 <= index <= from and index == newlines_before(lines, from)
    invariant every hit in hits { is_hit(lines, text, hit) }
    invariant from == (hits.last()?.end else 0)
    invariant every i in 1..hits.size { hits[i - 1].end < hits[i].start }
    invariant every place in 0..from {
      if appears_at(lines, text, place) {
        any hit in hits { hit.start <= place < hit.end }
      }
    }

    at = from + offset
    start = from + (lines[from..at].find_last('\n') else -1) + 1
    end = at + lines[at..].find_or_end('\n')
    proof counts_add_up(lines, from, start)
    proof counts_add_up(lines, start, end)
    prove every byte in lines[start..end] { byte != '\n' }
    index += count_newlines(lines[from..start])
    hits.push(Hit { index, start, end })
    from = end
  }

  proof counts_add_up(lines, from, lines.size)
  (hits, index + count_newlines(lines[from..]))
}

fn count_newlines(bytes: [u8]) -> Size { bytes.count(byte => byte == '\n') }

// The rest of this file is only for the proofs.

spec fn newlines_before(lines: [u8], end: Int) -> Int {
  require 0 <= end <= lines.size

  lines[..end].count(byte => byte == '\n')
}

proof fn counts_add_up(lines: [u8], start: Int, end: Int) {
  require 0 <= start <= end <= lines.size

  claim newlines_before(lines, end)
    == newlines_before(lines, start) + lines[start..end].count(byte => byte == '\n')
}

spec fn is_hit(lines: [u8], text: [u8], hit: Hit) -> Bool {
  is_line(lines, hit.start, hit.end)
    and hit.index == newlines_before(lines, hit.start)
    and any at in hit.start..=hit.end - text.size { appears_at(lines, text, at) }
}

spec fn is_line(lines: [u8], start: Int, end: Int) -> Bool {
  0 <= start <= end <= lines.size
    and (start == 0 or lines[start - 1] == '\n')
    and (end == lines.size or lines[end] == '\n')
    and every at in start..end { lines[at] != '\n' }
}
