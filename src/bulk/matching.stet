// Matches each template against the lines that were guessed to be its, and fills in its table.
//
// A batch of lines is matched one slot at a time. A slot's loop takes the common cases, and checks
// that the template's next piece follows. The rows that it leaves are then done one by one, and a
// line that doesn't match at all is left over.
import masks
import ../fields { Field }
import ../formats { Format }
import ../templates { Template }
import ../tokens { Span }
import ./digits { Day, Decimal }
import ./names { Names, Short }
import ./sorting { Padded, Sorter }
import ./table {
  Chunk, Group, Literal, Slot, Table, batch_size, chunk_size, lanes, max_value_size, row_at,
}

// If over one line in this many is suspect, the learner sees them, and it's all done again.
const lines_per_suspect = 256

// `values` is only passed for its memory.
pub fn to_table(log: Padded, take values: List<Int>) -> Table {
  var sorter = Sorter(log)
  (first_try, suspects) = match_guesses(log, edit sorter, values)
  if suspects.size * lines_per_suspect <= first_try.order.size { return first_try }
  sorter.reconsider(suspects)
  match_guesses(log, edit sorter, take first_try.values).0
}

type Matcher {
  log: [u8],
  starts: [u32],
  names: Names,
  values: List<Int>,
  day: Day? = none,  // That of the last timestamp.
  misses: List<u32> = [],
}

// Also returns the suspect lines: those that didn't match, and all that are in a mixed group.
fn match_guesses(log: Padded, edit sorter: Sorter, take values: List<Int>) -> (Table, List<u32>) {
  var guesses = sorter.guess()
  field_of = fields.assign(guesses.templates)
  slot_bounds = templates.slot_bounds(guesses.templates)
  names = Names(log.bytes, (field_of.max() else -1) + 1)
  var value_count = 0
  for i, template in guesses.templates {
    value_count += (guesses.lines_of(i + 1).size + lanes) * template.slot_count()
  }

  table.make_room(edit values, value_count)
  var matcher = Matcher { log: log.bytes, starts: sorter.starts, names, values }
  var groups = List<Group>(), mixed = List<u32>(), start = 0
  for i, template in take guesses.templates {
    line_count = guesses.bounds[i + 2] - guesses.bounds[i + 1]
    lines = guesses.lines[guesses.bounds[i + 1]..]
    survey = matcher.survey(template, lines[..line_count])
    if survey.is_mixed { mixed.extend(lines[..line_count]) }
    var slots = List<Slot>()
    for k, format in survey.formats {
      slots.push(Slot { field: field_of[slot_bounds[i] + k], format, start })
      start += line_count + lanes
    }

    groups.push(matcher.match_group(template, slots, lines, line_count))
  }

  var leftovers = List<u8>()
  for line in matcher.misses { guesses.order[line] = templates.leftover }
  for line in (guesses.lines[..guesses.bounds[1]].list() + matcher.misses).sorted() {
    leftovers.extend(log.bytes[sorter.starts[line]..sorter.starts[line + 1]])
  }

  block = Table {
    groups,
    order: take guesses.order,
    leftovers,
    dictionaries: take matcher.names.dictionaries,
    values: take matcher.values,
  }

  (block, matcher.misses + mixed)
}

// A group is mixed if one of its slots takes several tokens, such as 17/240, for one value. That
// line matches, but would cost far less with a template of its own.
type Survey { formats: List<Format?>, is_mixed: Bool }

// This goes by lines from all over the block. The more there are, the more it's worth looking at.
simd fn Matcher.survey(self, template: Template, lines: [u32]) -> Survey {
  log = @log
  count = min((lines.size / 32).clamp(3, 32), lines.size)
  var rests = List<Span>()
  for i in 0..count {
    line = lines[i * lines.size / count]
    rest = Span { start: @starts[line], end: @starts[line + 1] }
    if rest.of(log).starts_with(template.pieces[0]) {
      rests.push(Span { ..rest, start: rest.start + u32(template.pieces[0].size) })
    }
  }

  var sample = List<Span>(), is_mixed = false
  chosen = template.pieces[1..].map(piece => {
    sample.clear()
    for edit rest in rests {
      size = value_size(log, rest, piece) else continue
      value = Span { start: rest.start, end: rest.start + size }
      rest.start = value.end + u32(piece.size)

      // A value costs little while it holds still, even as a literal, so it only counts once.
      if sample.last()?.of(log) != value.of(log) { sample.push(value) }
    }

    is_mixed |= sample.any(value => tokens.count_in(value.of(log)) > 1)
    formats.choose_format(log, sample)
  })

  // In a line with too many tokens, the last slot is meant to take several.
  first = log[@starts[lines[0]]..@starts[lines[0] + 1] - 1]
  Survey { formats: chosen, is_mixed: is_mixed and tokens.count_in(first) < tokens.max_tokens }
}

// Up to a batch of lines, and where the value in the slot that's being read is in each. A slot's
// loop gives a value no bytes if it can't read it.
type Batch {
  count: Int,
  starts: [u32; batch_size] = [0; batch_size],
  ends: [u32; batch_size] = [0; batch_size],
  line_ends: [u32; batch_size] = [0; batch_size],
  upcoming: [u32; batch_size] = [0; batch_size],  // Where the next batch's lines start.
  words: [u64; batch_size] = [0; batch_size],     // The bytes at each start.
} where 1 <= count <= batch_size

// The template has the first `line_count` of the lines.
fn Matcher.match_group(
  edit self,
  take template: Template,
  take slots: List<Slot>,
  lines: [u32],
  line_count: Size,
) -> Group {
  pieces = template.pieces.map(piece => table.chunks_of(piece))
  var group = Group { template, slots, row_count: 0, longest_line: 0 }
  for first in 0..line_count by batch_size {
    var left = lines[first..line_count].first_items(batch_size).list()
    upcoming = lines[first + left.size..].first_items(batch_size)
    while not left.is_empty() {
      missed_rows = @match_batch(edit group, pieces, left, upcoming)
      if missed_rows == 0 { break }

      // The rows after a miss move up, so the batch starts again.
      for edit slot in group.slots {
        slot.literals.truncate(slot.literals.partition_point(it => it.row < group.row_count))
      }

      for row in reverse 0..left.size {
        if (missed_rows >> row) & 1 == 1 { @misses.push(left.remove(row)) }
      }
    }

    group.row_count += left.size
  }

  for slot in group.slots {
    set_stand_ins(edit @values[slot.start..][..group.row_count], slot.literals)
  }

  group
}

// A literal's stand-in is the number before it, or else the first one, so that it's cheap to code.
fn set_stand_ins(edit column: [Int], literals: [Literal]) {
  var first_number = 0
  while literals.get(first_number)?.row == first_number { first_number += 1 }
  first = column.get(first_number) else 0
  for literal in literals {
    column[literal.row] = if literal.row == 0 { first } else { column[literal.row - 1] }
  }
}

// Fills in the group's next rows, or stops early and returns some of those that don't match.
// `upcoming` are the lines of the next batch, which are fetched into the cache meanwhile.
simd fn Matcher.match_batch(
  edit self,
  edit group: Group,
  pieces: [List<Chunk>],
  lines: [u32],
  upcoming: [u32],
) -> u64 {
  require 1 <= lines.size <= batch_size

  (log, starts) = (@log, @starts)
  var batch = Batch { count: lines.size }, longest = u32(0)
  for k, line in lines {
    bounds = starts[line..Int(line) + 2]
    (batch.ends[k], batch.line_ends[k]) = (bounds[0], bounds[1])
    longest = max(longest, bounds[1] -% bounds[0])
  }

  for k, line in upcoming.first_items(lines.size) { batch.upcoming[k] = starts[line] }
  group.longest_line = max(group.longest_line, longest)
  unmatched = batch.match_piece(log, pieces[0], 0)
  if unmatched != 0 { return unmatched }

  for i, edit slot in group.slots {
    batch.skip(group.template.pieces[i].size)
    piece = group.template.pieces[i + 1]
    edit values = @values[slot.start + group.row_count..][..lines.size.round_up(lanes)]
    if slot.format is not some(format) {
      batch.read_names(@names.shorts, slot.field, piece.first() else '\n', edit values)
    } else if format is :decimal(width, places) {
      if Decimal.of(width, places) is some(decimal) { batch.read_decimals(decimal, edit values) }
    } else {
      batch.find_day(log, format, edit @day)
      if @day is some(day) { batch.read_times(log, day, edit values) }
    }

    odd_rows =
      batch.match_piece(log, pieces[i + 1], min(64 * (i + 1), longest)) | batch.unread_rows()
    if odd_rows != 0 {
      missed = batch.read_one_by_one(
        odd_rows,
        log,
        piece,
        edit slot,
        group.row_count,
        edit @names,
        edit values,
      )
      if missed != 0 { return missed }
    }
  }

  0
}

// Returns the rows whose values aren't followed by this piece, and loads the words after it. It
// also fetches the part of each upcoming line that's `ahead` bytes in.
simd fn Batch.match_piece(edit self, log: [u8], piece: [Chunk], ahead: Size) -> u64 {
  var unmatched = u64(0), equal = [u32(0); batch_size]
  for i, chunk in piece {
    (bytes, later) = (copy chunk.bytes, log[i * chunk_size..])
    for k in 0..@count {
      end = Int(@ends[k])
      if end > later.size - (chunk_size + 8) { panic("a block has padding") }
      log.prefetch(ahead +% Int(@upcoming[k]))
      equal[k] = masks.bitmask_x32(j => later[end + j] == bytes[j])
      @words[k] = later.load_le64(end + chunk.size)
    }

    wanted = u32((u64(1) << chunk.size) - 1)
    unmatched |= masks.bitmask_x64(k => equal[k] & wanted != wanted)
  }

  unmatched & table.first_rows(@count)
}

inline fn Batch.unread_rows(self) -> u64 {
  masks.bitmask_x64(k => @ends[k] == @starts[k]) & table.first_rows(@count)
}

// Moves over the piece that comes before the next slot.
inline fn Batch.skip(edit self, piece_size: Size) {
  step = u32(piece_size)
  for at in 0..batch_size by 16 {
    var row = [u32(0); 16]
    for k in 0..16 { row[k] = @ends[at + k] +% step }
    @starts[at..at + 16].copy_from(row)
    @ends[at..at + 16].copy_from(row)
  }
}

// Returns the size of the value that the rest of a line starts with, if the piece comes after it.
inline fn value_size(log: [u8], rest_of_line: Span, piece: [u8]) -> u8? {
  rest = rest_of_line.of(log)
  if tokens.value_end(rest, 0) is some(end) and rest[end..].starts_with(piece) { return u8.of(end) }
  (start, first) = (Int(rest_of_line.start), piece.first() else '\n')
  nearby = log[start..start + 64]
  likely = min(masks.bitmask_x64(k => nearby[k] == first).trailing_zeros(), rest.size)
  u8.of(if rest[likely..].starts_with(piece) { likely } else { try rest.find_bytes(piece) })
}

// Returns the rows that don't match.
simd fn Batch.read_one_by_one(
  edit self,
  rows: u64,
  log: [u8],
  piece: [u8],
  edit slot: Slot,
  first_row: Size,
  edit known: Names,
  edit values: [Int],
) -> u64 {
  var missed = u64(0)
  table.each_row(rows, row => {
    size = value_size(log, Span { start: @starts[row], end: @line_ends[row] }, piece) else {
      missed |= u64(1) << row
      return
    }

    start = Int(@starts[row])
    @ends[row] = u32(start + size)
    @words[row] = log.load_le64(start + size + piece.size)
    if slot.format is not some(format) {
      values[row] = known.index_of(slot.field, start, size)
    } else if format.read(log[start..start + size]) is some(value) {
      values[row] = value
    } else {
      slot.literals.push(Literal { row: first_row + row, text: log[start..start + size] })
    }
  })

  missed
}

// Stores a vector's values and their sizes.
inline fn Batch.set(
  edit self,
  at: Int,
  row: [Int; lanes],
  sizes: [Int; lanes],
  edit values: [Int],
) {
  values[at..at + lanes].copy_from(row)
  var ends = [u32(0); lanes]
  for k in 0..lanes { ends[k] = @starts[at + k] +% u32.wrap(sizes[k]) }
  @ends[at..at + lanes].copy_from(ends)
}

simd fn Batch.read_decimals(edit self, decimal: Decimal, edit values: [Int]) {
  if decimal.places == 0 {
    for at in 0..@count by lanes {
      (row, sizes) = decimal.read_whole(row_at(@words, at))
      @set(at, row, sizes, edit values)
    }
  } else {
    for at in 0..@count by lanes {
      (row, sizes) = decimal.read_fraction(row_at(@words, at))
      @set(at, row, sizes, edit values)
    }
  }
}

// Makes `today` the day of the first row's timestamp, or none if that can't be read.
fn Batch.find_day(self, log: [u8], format: Format, edit today: Day?) {
  first = log[@starts[0]..@line_ends[0]]
  if today is some(day) and day.format == format and first.starts_with(day.date[..day.date_size]) {
    return
  }

  value = format.read(first[..tokens.value_end(first, 0) else 0])
  today = if value is some(time) { Day.of(format, time) } else { none }
}

simd fn Batch.read_times(edit self, log: [u8], day: Day, edit values: [Int]) {
  var clocks = [u64(0); batch_size], fractions = [u64(0); batch_size]
  var equal = [u16(0); batch_size]
  (date, date_size) = (copy day.date, day.date_size)
  for k in 0..@count {
    start = Int(@starts[k])
    if start > log.size - 32 { panic("a block has padding") }
    equal[k] = masks.bitmask_x16(j => log[start + j] == date[j])
    clocks[k] = log.load_le64(start + date_size)
    fractions[k] = log.load_le64(start + date_size + 8)
  }

  wanted = u64((1 << date_size) - 1)
  for at in 0..@count by lanes {
    var (row, sizes) = day.read(row_at(clocks, at), row_at(fractions, at))
    for k in 0..lanes {
      sizes[k] = if u64(equal[at + k]) & wanted == wanted { sizes[k] } else { 0 }
    }

    @set(at, row, sizes, edit values)
  }
}

// Sets the top bit of the first of a word's bytes that's this one, and perhaps of later ones.
inline fn first_of(word: u64, byte: u8) -> u64 {
  others = word ^ (0x0101_0101_0101_0101 * u64(byte))
  (others -% 0x0101_0101_0101_0101) & ~others & 0x8080_8080_8080_8080
}

// Reads the names of up to eight bytes that have been seen lately.
simd fn Batch.read_names(edit self, shorts: [Short], field: Field, end: u8, edit values: [Int]) {
  require shorts.size == 1 << names.short_bits, values.size >= @count

  var keys = [u64(0); batch_size]
  for at in 0..@count by lanes {
    var row = [u64(0); lanes], homes = [0; lanes], sizes = [0; lanes]
    for k in 0..lanes {
      word = @words[at + k]
      sizes[k] = digits.low_zeros(first_of(word, end) | first_of(word, '\n')) >> 3
      row[k] = names.key_of(word, sizes[k])
      homes[k] = names.short_home(row[k], field)
    }

    keys[at..at + lanes].copy_from(row)
    @set(at, homes, sizes, edit values)
  }

  for k in 0..@count {
    short = shorts[values[k]]
    values[k] = short.index
    if (short.key ^ keys[k]) | u64(short.field ^ u32(field)) != 0 { @ends[k] = @starts[k] }
  }
}
