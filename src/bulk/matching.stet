// Matches each template against the lines that were guessed to be its, and fills in its table.
//
// A batch of lines is matched one slot at a time. A slot's loop takes the common cases, and checks
// that the template's next piece follows. The rows that it leaves are then done one by one, and a
// line that doesn't match at all is left over.
import masks
import ../fields { Field }
import ../formats { Format }
import ../numbers
import ../templates { Template }
import ../tokens { Span }
import ./digits { Day, Decimal }
import ./names { Names }
import ./sorting { Padded, Sorter }
import ./table { Chunk, Group, Literal, Slot, Table, batch_size, chunk_size, lanes, max_value_size }

// If more than one line in this many doesn't match, the learner sees them, and it's all done again.
const lines_per_miss = 256

// `values` is only passed for its memory.
pub fn to_table(log: Padded, take values: List<Int>) -> Table {
  var sorter = Sorter(log)
  (first_try, misses) = match_guesses(log, edit sorter, values)
  if misses.size * lines_per_miss <= first_try.order.size { return first_try }
  sorter.reconsider(misses)
  match_guesses(log, edit sorter, take first_try.values).0
}

type Matcher {
  log: [u8],
  starts: [u32],
  names: Names,
  values: List<Int>,
  day: Day? = none,  // That of the last timestamp.
  misses: List<u32> = [],
}

// Also returns the lines that didn't match.
fn match_guesses(log: Padded, edit sorter: Sorter, take values: List<Int>) -> (Table, List<u32>) {
  var guesses = sorter.guess()
  field_of = fields.assign(guesses.templates)
  slot_bounds = templates.slot_bounds(guesses.templates)
  names = Names(log.bytes, (field_of.max() else -1) + 1)
  var matcher = Matcher { log: log.bytes, starts: sorter.starts, names, values }
  var groups = List<Group>(), start = 0
  for i, template in take guesses.templates {
    lines = guesses.lines[guesses.bounds[i + 1]..guesses.bounds[i + 2]]
    var slots = List<Slot>()
    for field in field_of[slot_bounds[i]..slot_bounds[i + 1]] {
      slots.push(Slot { field, format: none, start })
      start += lines.size + lanes
    }

    matcher.values.grow_to(start, 0)
    groups.push(matcher.match_group(template, slots, lines))
  }

  var leftovers = List<u8>()
  for line in matcher.misses { guesses.order[line] = templates.leftover }
  for line in (guesses.lines[..guesses.bounds[1]].list() + matcher.misses).sorted() {
    leftovers.extend(log.bytes[sorter.starts[line]..sorter.starts[line + 1]])
  }

  block = Table {
    groups,
    order: take guesses.order,
    leftovers,
    dictionaries: take matcher.names.dictionaries,
    values: take matcher.values,
  }

  (block, take matcher.misses)
}

// Up to a batch of lines, and where each has been matched to.
type Batch {
  count: Int,
  cursors: [u32; batch_size] = [0; batch_size],
  line_ends: [u32; batch_size] = [0; batch_size],
  words: [u64; batch_size] = [0; batch_size],  // The bytes at each cursor.
  sizes: [u8; batch_size] = [0; batch_size],   // The size of each value in the slot that's next.
} where 1 <= count <= batch_size

fn Matcher.match_group(
  edit self,
  take template: Template,
  take slots: List<Slot>,
  lines: [u32],
) -> Group {
  pieces = template.pieces.map(piece => table.chunks_of(piece))
  var group = Group { template, slots, row_count: 0, longest_line: 0 }
  for first in 0..lines.size by batch_size {
    var left = lines[first..].first_items(batch_size).list()
    upcoming = lines[first + left.size..].first_items(batch_size)
    while not left.is_empty() {
      missed_rows = @match_batch(edit group, pieces, left, upcoming, lines.size)
      if missed_rows == 0 { break }

      // The rows after a miss move up, so the batch starts again.
      for edit slot in group.slots {
        slot.literals.truncate(slot.literals.partition_point(it => it.row < group.row_count))
      }

      for row in reverse 0..left.size {
        if (missed_rows >> row) & 1 == 1 { @misses.push(left.remove(row)) }
      }
    }

    group.row_count += left.size
  }

  group
}

// Fills in the group's next rows, or stops early and returns some of those that don't match.
// `upcoming` are the lines of the next batch, which are fetched into the cache meanwhile.
simd fn Matcher.match_batch(
  edit self,
  edit group: Group,
  pieces: [List<Chunk>],
  lines: [u32],
  upcoming: [u32],
  line_count: Size,
) -> u64 {
  require 1 <= lines.size <= batch_size

  (log, starts) = (@log, @starts)
  var batch = Batch { count: lines.size }
  for k, line in lines {
    (batch.cursors[k], batch.line_ends[k]) = (starts[line], starts[line + 1])
  }

  var longest = u32(0)
  for k in 0..batch_size {
    longest = max(longest, batch.line_ends[k] -% batch.cursors[k])
  }

  group.longest_line = max(group.longest_line, longest)

  unmatched = batch.match_piece(log, pieces[0])
  if unmatched != 0 { return unmatched }
  batch.advance(group.template.pieces[0].size)

  share = upcoming.size.ceil_div(max(group.slots.size, 1))
  for i, edit slot in group.slots {
    for line in upcoming[min(i * share, upcoming.size)..].first_items(share) {
      start = Int(starts[line])
      for offset in [0, 64, 128] { log.prefetch(start + offset) }
    }

    piece = group.template.pieces[i + 1]
    if group.row_count == 0 { slot.format = batch.choose_format(log, piece, line_count) }
    edit values = @values[slot.start + group.row_count..][..lines.size.round_up(lanes)]
    unread = if slot.format is not some(format) {
      batch.read_names(@names, slot.field, piece.first() else '\n', edit values)
    } else if format is :decimal(width, places) {
      batch.read_decimals(Decimal.of(width, places), edit values)
    } else {
      batch.read_times(log, format, edit @day, edit values)
    }

    odd_rows = (unread & table.first_rows(lines.size)) | batch.match_piece(log, pieces[i + 1])
    if odd_rows != 0 {
      missed = batch.read_one_by_one(
        odd_rows,
        log,
        piece,
        edit slot,
        group.row_count,
        edit @names,
        edit values,
      )
      if missed != 0 { return missed }
    }

    batch.advance(piece.size)
  }

  0
}

// Returns the rows whose values aren't followed by this piece. It loads the words after the piece.
inline fn Batch.match_piece(edit self, log: [u8], piece: [Chunk]) -> u64 {
  var unmatched = u64(0), ends = [u32(0); batch_size]
  for k in 0..batch_size { ends[k] = @cursors[k] +% u32(@sizes[k]) }
  for i, chunk in piece {
    (bytes, size, later) = (copy chunk.bytes, chunk.size, log[i * chunk_size..])
    wanted = u32((u64(1) << size) - 1)
    for k in 0..@count {
      text = later[ends[k]..Int(ends[k]) + chunk_size + 8]
      if masks.bitmask_x32(j => text[j] != bytes[j]) & wanted != 0 { unmatched |= u64(1) << k }
      @words[k] = text.load_le64(size)
    }
  }

  unmatched
}

inline fn Batch.advance(edit self, piece_size: Size) {
  step = u32(piece_size)
  for k in 0..batch_size { @cursors[k] = @cursors[k] +% u32(@sizes[k]) +% step }
}

// Returns the size of a row's value, if the piece comes after it in the line.
inline fn Batch.value_size(self, row: Int, log: [u8], piece: [u8]) -> u8? {
  rest = log[@cursors[row]..@line_ends[row]]
  if tokens.value_end(rest, 0) is some(end) and rest[end..].starts_with(piece) { return u8.of(end) }
  likely = rest.find_or_end(piece.first() else '\n')
  u8.of(if rest[likely..].starts_with(piece) { likely } else { try rest.find_bytes(piece) })
}

// The more lines there are, the more it's worth looking at.
fn Batch.choose_format(self, log: [u8], piece: [u8], line_count: Size) -> Format? {
  count = min((line_count / 32).clamp(3, 32), @count)
  var sample = List<Span>()
  for i in 0..count {
    row = i * @count / count
    size = @value_size(row, log, piece) else continue
    sample.push(Span { start: @cursors[row], end: @cursors[row] + size })
  }

  numbers.choose_format(log, sample)
}

// Returns the rows that don't match.
simd fn Batch.read_one_by_one(
  edit self,
  rows: u64,
  log: [u8],
  piece: [u8],
  edit slot: Slot,
  first_row: Size,
  edit known: Names,
  edit values: [Int],
) -> u64 {
  var missed = u64(0), literal_rows = u64(0)
  table.each_row(rows, row => {
    size = @value_size(row, log, piece) else {
      missed |= u64(1) << row
      return
    }

    start = Int(@cursors[row])
    @sizes[row] = size
    @words[row] = log.load_le64(start + size + piece.size)
    if slot.format is not some(format) {
      values[row] = known.index_of(slot.field, start, size)
    } else if format.read(log[start..start + size]) is some(value) {
      values[row] = value
    } else {
      slot.literals.push(Literal { row: first_row + row, text: log[start..start + size] })
      literal_rows |= u64(1) << row
    }
  })

  // A stand-in is a neighbor, so that it's cheap to code.
  first_number = (~literal_rows).trailing_zeros()
  stand_in = if first_number < @count { values[first_number] } else { 0 }
  table.each_row(literal_rows, row => {
    values[row] = if row > 0 { values[row - 1] } else { stand_in }
  })

  missed
}

// These each set the values and their sizes, and return the rows that they couldn't read.

inline fn Batch.read_decimals(edit self, short: Decimal?, edit values: [Int]) -> u64 {
  decimal = short else return ~u64(0)
  for at in 0..@count by lanes {
    var row = [0; lanes], sizes = [0; lanes]
    if decimal.places == 0 {
      for k in 0..lanes { (row[k], sizes[k]) = decimal.read_whole(@words[at + k]) }
    } else {
      for k in 0..lanes { (row[k], sizes[k]) = decimal.read_fraction(@words[at + k]) }
    }

    values[at..at + lanes].copy_from(row)
    for k in 0..lanes { @sizes[at + k] = u8.wrap(sizes[k]) }
  }

  masks.bitmask_x64(k => @sizes[k] == 0)
}

inline fn Batch.read_times(
  edit self,
  log: [u8],
  format: Format,
  edit today: Day?,
  edit values: [Int],
) -> u64 {
  first = log[@cursors[0]..]
  if not (today is some(it)
      and it.format == format
      and first.starts_with(it.date[..it.date_size])) {
    first_value = format.read(first[..tokens.value_end(first[..64], 0) else 0]) else return ~u64(0)
    today = Day.of(format, first_value)
  }

  day = today else return ~u64(0)
  var clocks = [u64(0); batch_size], fractions = [u64(0); batch_size], other_days = u64(0)
  (date, date_size) = (copy day.date, day.date_size)
  wanted = u16((1 << date_size) - 1)
  for k in 0..@count {
    text = log[@cursors[k]..Int(@cursors[k]) + 32]
    if masks.bitmask_x16(j => text[j] != date[j]) & wanted != 0 { other_days |= u64(1) << k }
    (clocks[k], fractions[k]) = (text.load_le64(date_size), text.load_le64(date_size + 8))
  }

  size = date_size + day.time_size()
  for at in 0..@count by lanes {
    var row = [0; lanes], sizes = [0; lanes]
    for k in 0..lanes {
      (value, is_read) = day.read(clocks[at + k], fractions[at + k])
      (row[k], sizes[k]) = (value, if is_read { size } else { 0 })
    }

    values[at..at + lanes].copy_from(row)
    for k in 0..lanes { @sizes[at + k] = u8.wrap(sizes[k]) }
  }

  other_days | masks.bitmask_x64(k => @sizes[k] == 0)
}

// Sets the top bit of the first of a word's bytes that's this one, and perhaps of later ones.
inline fn first_of(word: u64, byte: u8) -> u64 {
  others = word ^ (0x0101_0101_0101_0101 * u64(byte))
  (others -% 0x0101_0101_0101_0101) & ~others & 0x8080_8080_8080_8080
}

// Reads the names of up to eight bytes that have been seen lately.
inline fn Batch.read_names(
  edit self,
  known: Names,
  field: Field,
  end: u8,
  edit values: [Int],
) -> u64 {
  var keys = [u64(0); batch_size], homes = [u64(0); batch_size], unknown = u64(0)
  for at in 0..@count by lanes {
    var sizes = [0; lanes]
    for k in 0..lanes {
      word = @words[at + k]
      sizes[k] = (first_of(word, end) | first_of(word, '\n')).trailing_zeros() >> 3
      keys[at + k] = names.key_of(word, sizes[k])
      homes[at + k] = u64(names.short_home(keys[at + k], field))
    }

    for k in 0..lanes { @sizes[at + k] = u8.wrap(sizes[k]) }
  }

  shorts = known.shorts[..1 << names.short_bits]
  for k, edit value in values[..@count] {
    short = shorts[Int(homes[k] % (1 << names.short_bits))]
    if short.key != keys[k] or short.field != u32(field) { unknown |= u64(1) << k }
    value = short.index
  }

  unknown
}
