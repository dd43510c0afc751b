// A quick general coder for text. It replaces repeats with matches, as LZ77 does, and writes four
// streams: the sizes of the runs between matches, the matches' lengths and their distances, and the
// bytes of the runs.
//
// A block's texts share one history, so a short text gains from the earlier ones.
import ../adaptive/byte_coder
import ../damage { Damage }
import ./bits
import ./streams

// A shorter match costs about as much as its bytes would.
const min_match = 6

const hash_bits = 12

// The longer it's been since a match, the more places are passed over, up to this many.
const max_skip = 6

// For each hash, the last two places where it was seen.
pub type Writer { history: List<u8> = [], recent: List<[u32; 2]> }

pub fn Writer.new() -> Writer { Writer { recent: List.filled(1 << hash_bits, [u32(0); 2]) } }

type Steps {
  runs: List<Int> = [],
  lengths: List<Int> = [],
  distances: List<Int> = [],
  bytes: List<u8> = [],
}

pub fn Writer.put(edit self, edit out: bits.Writer, text: [u8]) {
  start = @history.size
  @history.extend(text)
  steps = find_matches(@history, start, edit @recent)
  out.put_count(text.size)
  out.put_count(steps.runs.size)
  streams.put(edit out, steps.runs, :amounts)
  streams.put(edit out, steps.lengths, :labels)
  streams.put(edit out, steps.distances, :amounts)
  streams.put(edit out, steps.bytes.map(byte => Int(byte)), :bytes)
}

inline fn hash_at(history: [u8], at: Int) -> Int {
  Int(
    ((history.load_le64(at) <<% (64 - 8 * min_match)) *% 0x9e37_79b9_7f4a_7c15) >> (64 - hash_bits)
  )
}

// How many bytes from `at` are the same as those from the earlier place. It stops short of the end.
inline fn match_length(history: [u8], earlier: Int, at: Int) -> Int {
  var length = 0
  while at + length + 8 <= history.size {
    differences = history.load_le64(earlier + length) ^ history.load_le64(at + length)
    if differences != 0 { return length + differences.trailing_zeros() / 8 }
    length += 8
  }

  length
}

simd fn find_matches(history: [u8], start: Size, edit recent: [[u32; 2]]) -> Steps {
  require recent.size == 1 << hash_bits

  var steps = Steps {}, coded = start, at = max(start, 1)
  while at + 8 <= history.size {
    edit row = recent[hash_at(history, at)]
    (newer, older) = (Int(row[0]), Int(row[1]))
    row = [u32(at), row[0]]
    newer_length = match_length(history, newer, at)
    older_length = match_length(history, older, at)
    var length = max(newer_length, older_length)
    if length < min_match {
      at += 1 + min((at - coded) >> 5, max_skip)
      continue
    }

    distance = at - if newer_length >= older_length { newer } else { older }
    while at > max(coded, distance) and history[at - 1] == history[at - 1 - distance] {
      at -= 1
      length += 1
    }

    steps.bytes.extend(history[coded..at])
    steps.runs.push(at - coded)
    steps.lengths.push(length - min_match)
    steps.distances.push(distance)
    at += length
    coded = at
  }

  steps.bytes.extend(history[coded..])
  steps
}

// Adds the next text to `history`, unless that would make it larger than `capacity`.
pub fn read(edit reader: bits.Reader, edit history: List<u8>, capacity: Size) fails Damage {
  require capacity <= 1 << 24

  claim never panics except ["deep recursion"]
  claim terminates

  size = reader.count(capacity - history.size)
  match_count = reader.count(size / min_match)
  runs = streams.read_list(edit reader, match_count)
  lengths = streams.read_list(edit reader, match_count)
  distances = streams.read_list(edit reader, match_count)
  var unmatched = size, last_run = size
  for i, run in runs {
    invariant 0 <= last_run <= unmatched <= size and unmatched == last_run + runs[..i].sum()
    invariant every j in 0..i { runs[j] >= 0 and 0 <= lengths[j] <= size }

    if not 0 <= run <= last_run or not 0 <= lengths[i] <= last_run - run - min_match {
      fail :malformed
    }

    unmatched -= lengths[i] + min_match
    last_run -= run + lengths[i] + min_match
  }

  bytes =
    streams.read_list(edit reader, unmatched).map(value => u8.of(value) else fail Damage.malformed)
  history.reserve(size)
  var done = 0
  for i, run in runs {
    invariant done >= 0 and done == runs[..i].sum() and history.size <= (2 * i + 1) * (1 << 25)

    history.extend(bytes[done..done + run])
    done += run
    if not 1 <= distances[i] <= history.size { fail :malformed }
    byte_coder.repeat(edit history, distances[i], lengths[i] + min_match)
  }

  history.extend(bytes[done..])
}
