// Cuts a log into blocks. A file's blocks are only located here, so that each core can read
// its own.
import io
import ./bulk/sorting { padding }
import ./frame

pub type BlockLimit = Int where 1 <= it <= frame.max_block_size

pub type Piece = held(List<u8>) | in_file(at: Int, size: frame.BlockSize)

// Where the block that starts at `at` ends, however the log is read.
spec fn block_end_in(log: [u8], at: Int, limit: BlockLimit) -> Int {
  require at >= 0

  if log.size - at < limit {
    log.size
  } else {
    at + (log[at..at + limit].find_last('\n') else limit - 1) + 1
  }
}

// Cuts what comes, up to `max_size` bytes, and returns how many there were.
pub fn cut_stream<E>(
  take stream: io.Reader,
  max_size: Size,
  limit: BlockLimit,
  visit: fn(take Piece) fails E,
) -> Int {
  var left = max_size
  while left > 0 and stream.fill(min(limit, left)) > 0 {
    bytes = with_room_to_pad(first_block(stream.buffered().first_items(left), limit))
    stream.skip(bytes.size)
    left -= bytes.size
    visit(:held(bytes))
  }

  max_size - left
}

fn with_room_to_pad(block: [u8]) -> List<u8> {
  var bytes = List<u8>()
  bytes.reserve_exact(block.size + padding)
  bytes.extend(block)
  bytes
}

// Cuts several files where `cut_stream` would if they were joined, so that they pack just as well.
pub type Joiner { limit: BlockLimit, buffer: List<u8>, filled: Size = 0 }

pub fn Joiner.new(limit: BlockLimit) -> Joiner {
  Joiner { limit, buffer: List.filled(limit, u8(0)) }
}

// Takes the first `size` bytes of the file, and visits each block that they complete.
pub fn Joiner.add<E>(edit self, file: io.File, size: Size, visit: fn(take Piece) fails E) {
  var at = 0
  while at < size {
    count = min(size - at, @limit - @filled)
    read_exactly(file, at, edit @buffer[@filled..@filled + count])
    at += count
    @filled += count
    if @filled == @limit {
      block = with_room_to_pad(first_block(@buffer, @limit))
      @buffer.copy_items(block.size, 0, @limit - block.size)
      @filled -= block.size
      visit(:held(block))
    }
  }
}

pub fn Joiner.finish<E>(take self, visit: fn(take Piece) fails E) {
  if @filled > 0 { visit(:held(with_room_to_pad(@buffer[..@filled]))) }
}

// Returns as many whole lines as fit in the limit. A line that's longer than that is cut.
fn first_block(log: [u8], limit: BlockLimit) -> [u8] {
  claim log.starts_with(result) and result.size <= limit
  claim result.is_empty() == log.is_empty()
  claim result.size == block_end_in(log, 0, limit)

  if log.size < limit { return log }
  log[..(log[..limit].find_last('\n') else limit - 1) + 1]
}

// Cuts the first `size` bytes of a file in the same places as `cut_stream` would.
pub fn cut_file<E>(file: io.File, size: Size, limit: BlockLimit, visit: fn(take Piece) fails E) {
  // The pieces follow each other from the first byte to the last, and none is empty or too large.
  claim before hand_over(start, end, _) {
    start < end <= min(start + limit, size) and has_reached(start)
  }

  claim if succeeds { has_reached(size) }

  var at = 0
  while at < size {
    end = block_end(file, size, at, limit)
    hand_over(at, end, visit)
    at = end
  }
}

spec fn has_reached(at: Int) -> Bool {
  if hand_over called { last hand_over(_, end, _) returned _ and end == at } else { at == 0 }
}

fn hand_over<E>(start: Int, end: Int, visit: fn(take Piece) fails E) {
  visit(:in_file(start, end - start))
}

fn block_end(file: io.File, size: Size, at: Size, limit: BlockLimit) -> Int {
  require at < size

  claim never uses files except [files.read]
  claim if succeeds { at < result <= min(at + limit, size) }
  claim every log: List<u8> {
    if succeeds and log.size == size and io.holds(file.name, log) {
      result == block_end_in(log, at, limit)
    }
  }

  if size - at < limit { size } else { last_line_end(file, at, at + limit) }
}

const probe_size = 4096

spec fn has_no_newline(log: [u8], start: Int, end: Int) -> Bool {
  every i in start..end { log.get(i) != '\n' }
}

// Returns `end` if no line ends in the range.
fn last_line_end(file: io.File, start: Int, end: Int) -> Int {
  require 0 <= start < end

  claim if succeeds { start < result <= end }
  claim every log: List<u8> {
    if succeeds and end <= log.size and io.holds(file.name, log) {
      has_no_newline(log, result, end)
        and (log[result - 1] == '\n' or (result == end and has_no_newline(log, start, end)))
    }
  }

  var probe = [u8(0); probe_size], to = end
  while to > start {
    invariant every log: List<u8> {
      if io.holds(file.name, log) { has_no_newline(log, to, end) }
    }

    from = max(to - probe_size, start)
    read_exactly(file, from, edit probe[..to - from])
    prove every log: List<u8> {
      if io.holds(file.name, log) {
        every i in from..to { log.get(i) == probe[i - from] }
      }
    }

    found = probe[..to - from].find_last('\n')
    if found is some(newline) { return from + newline + 1 }
    to = from
  }

  end
}

// Fails if the file has become shorter, as a Reader does.
fn read_exactly(file: io.File, at: Int, edit into: [u8]) {
  if file.read_at(at, edit into) < into.size { fail file.error(:busy) }
}

// Puts the piece's bytes at the start of `buffer`, with padding after them, and returns their
// number.
pub fn Piece.load(take self, file: read io.File?, edit buffer: List<u8>) -> frame.BlockSize {
  match take self {
    :held(bytes) => {
      buffer = bytes
      buffer.grow_by(padding, 0)
      buffer.size - padding
    }
    :in_file(at, size) => {
      buffer.grow_to(size + padding, 0)
      read_exactly(file else panic("a piece of a file has one"), at, edit buffer[..size])
      size
    }
  }
}
