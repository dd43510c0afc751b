// Guesses each line's template without splitting it into tokens.
//
// A line's *signature* is a hash of its bytes in any order, leaving out those that numbers and
// hexadecimal ids are made of. Only the first line with a signature is shown to the learner, and
// the rest go where that went. A guess can be wrong, so each line is matched against it later.
import masks
import ../frame { BlockSize }
import ../templates { Learner, Template, leftover }

// A longer line has no template.
pub const max_line_size = 4096

// Loads are wide, and those for a line that doesn't match may go a template's length beyond it.
pub const padding = max_line_size + 512

// A block, followed by bytes that don't matter.
pub data Padded { bytes: [u8], size: BlockSize } where bytes.size >= size + padding

pub fn Padded.log(self) -> [u8] { @bytes[..@size] }

const window = 128

// Any `window` bytes of this are a mask for the start of a window.
const ones_then_zeros: List<u8> = List.filled_by(2 * window, i => if i < window { 255 } else { 0 })

// Returns the signature of a window's bytes before any newline, and their number.
inline fn scan(bytes: [u8]) -> (u32, Int) {
  require bytes.size == window

  first = masks.bitmask_x64(k => bytes[k] == '\n')
  second = masks.bitmask_x64(k => bytes[64 + k] == '\n')
  size = if first != 0 { first.trailing_zeros() } else { 64 + second.trailing_zeros() }
  in_line = ones_then_zeros[window - size..2 * window - size]
  var sum = u32(0), products = i32(0)
  for k in 0..window {
    byte = bytes[k] & in_line[k]
    kept = if byte -% '-' <= '9' - '-' or byte -% 'a' <= 'f' - 'a' { u8(0) } else { byte }
    sum = sum +% u32(kept)
    products = products +% i32(kept) *% i32(i8.wrap(kept ^ 0x55))
  }

  ((sum <<% 18) +% u32.wrap(products), size)
}

// Returns the signature of the line that starts here, and where it ends. It has a newline.
inline fn sign(log: [u8], start: Size) -> (u32, Size) {
  var signature = u32(0), at = start
  loop {
    (part, size) = scan(log[at..at + window])
    signature = signature +% part
    at += size
    if size < window { return (signature, at + 1) }
  }
}

// One more than the index of a cluster, or 0 for none.
type ClusterNumber = u16

// An entry of the table of signatures, which is empty if its cluster is 0.
type Seen { signature: u32 = 0, cluster: ClusterNumber = 0, token_count: u8 = 0 }

const seen_bits = 13

// Beyond this many, each line with a new signature is shown to the learner.
const max_signatures = 1 << (seen_bits - 1)

// Beyond this many, it's left over instead. Little time is then lost on text that has no pattern.
const max_clusters = templates.max_templates

inline fn home_of(signature: u32) -> Int { Int((signature *% 0x9e37_79b1) >> (32 - seen_bits)) }

pub type Sorter {
  learner: Learner,
  pub readonly starts: List<u32> = [],  // Where each line starts, and then where the last one ends.
  clusters: List<ClusterNumber> = [],
}

// Lines are signed this many at a time, so that no line has to wait for the last one's lookup.
const run_size = 256

// Fills in the signatures and ends of the lines from `start`, and returns how many there were.
simd fn sign_run(log: [u8], start: Size, last_end: Size, edit run: [(u32, u32); run_size]) -> Size {
  var at = start
  for i in 0..run_size {
    if at >= last_end { return i }
    (signature, end) = sign(log, at)
    run[i] = (signature, u32.wrap(end))
    at = end
  }

  run_size
}

pub fn Sorter.new(log: Padded) -> Sorter {
  var learner = Learner(log.log()), starts: List<u32> = [0], clusters = List<ClusterNumber>()
  var seen = List.filled(1 << seen_bits, Seen {}), seen_count = 0, start = u32(0)
  var run = [(u32(0), u32(0)); run_size]
  last_end = (log.log().find_last('\n') else -1) + 1
  starts.reserve(log.size / 80)
  clusters.reserve(log.size / 80)
  while start < last_end {
    count = sign_run(log.bytes, start, last_end, edit run)
    for (signature, end) in run[..count] {
      var at = home_of(signature)
      while seen[at].signature != signature and seen[at].cluster != 0 {
        at = (at + 1) % (1 << seen_bits)
      }

      var cluster = seen[at].cluster
      if end - start > max_line_size {
        cluster = 0
      } else if cluster == 0 or end - start < seen[at].token_count {
        // A guess is given room for all of its values, so a line must be long enough to hold them.
        cluster = place(edit learner, start)
        if cluster != 0 and seen_count < max_signatures {
          seen[at] = Seen { signature, cluster, token_count: learner.token_count(cluster - 1) }
        }

        seen_count += 1
      }

      starts.push(end)
      clusters.push(cluster)
      start = end
    }
  }

  if last_end < log.size {
    starts.push(u32(log.size))
    clusters.push(0)
  }

  Sorter { learner, starts, clusters }
}

fn place(edit learner: Learner, start: Size) -> ClusterNumber {
  if learner.cluster_count() >= max_clusters { return 0 }
  learner.place(start).map(index => index + 1) else 0
}

// Has the learner look at lines whose guess was wrong.
pub fn Sorter.reconsider(edit self, lines: [u32]) {
  for line in lines { @clusters[line] = place(edit @learner, @starts[line]) }
}

pub data Guesses {
  templates: List<Template>,  // The commonest first.
  order: List<u16>,           // The template number of each line.
  lines: List<u32>,           // The leftover lines, then the first template's, and so on.
  bounds: List<Int>,          // Where each of those groups starts, and then where the last ends.
}

pub fn Guesses.lines_of(self, number: Size) -> [u32] {
  @lines[@bounds[number]..@bounds[number + 1]]
}

// A number is taken to be part of a template if it's the same in this many lines, spread evenly.
const sample_size = 24

pub fn Sorter.guess(edit self) -> Guesses {
  var counts = List.filled(@learner.cluster_count() + 1, u32(0))
  for cluster in @clusters { counts[cluster] += 1 }

  var chosen = List.filled_by(counts.size - 1, index => index + 1)
  chosen.retain(cluster => counts[cluster] >= templates.min_lines)
  chosen.sort_by_int(cluster => -Int(counts[cluster]))
  chosen.truncate(templates.max_templates)

  var numbers = List.filled(counts.size, leftover)
  var bounds: List<Int> = [0, @clusters.size - chosen.sum(cluster => Int(counts[cluster]))]
  for i, cluster in chosen {
    numbers[cluster] = u16(i + 1)
    bounds.push(bounds[i + 1] + counts[cluster])
  }

  order = @clusters.map(cluster => numbers[cluster])
  lines = group_lines(order, bounds)
  found = List.filled_by(chosen.size, i => {
    @sample(chosen[i] - 1, lines[bounds[i + 1]..bounds[i + 2]])
    @learner.template(chosen[i] - 1)
  })

  Guesses { templates: found, order, lines, bounds }
}

fn group_lines(order: [u16], bounds: [Int]) -> List<u32> {
  var lines = List.filled(order.size, u32(0)), next = bounds.map(bound => u32(bound))
  for line, number in order {
    lines[next[number]] = u32(line)
    next[number] += 1
  }

  lines
}

// The learner has already seen the first line, so this starts with the least like it.
fn Sorter.sample(edit self, index: Size, lines: [u32]) {
  count = min(lines.size - 1, sample_size)
  for i in reverse 1..=count {
    if not @learner.has_fixed_values(index) { return }
    _ = @learner.place(@starts[lines[i * (lines.size - 1) / count]])
  }
}
