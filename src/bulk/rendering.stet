// Puts a log back together from its table.
//
// Each template has its own part of a *stage*, where a batch of its lines is written side by side,
// so that one loop writes one slot of many lines. Stores are wide, and each runs on into room that
// a later one writes over. Lines are taken from the stage in the log's order, and a template's next
// batch is written when it runs out. The leftover lines are at the start of the stage.
import masks
import ../damage { Damage }
import ../formats { Format, Value }
import ../frame { BlockSize }
import ../templates { Template }
import ../tokens { Lines }
import ./digits { Day, Decimal, Numbers, Words }
import ./sorting { Padded, max_line_size }
import ./table {
  Chunk, Group, Literal, Slot, Table, batch_size, chunk_size, chunks_of, lanes, max_value_size,
  row_at,
}

// A template with long lines, or one of very many, has smaller batches.
const max_part_size = 1 << 14
const max_stage_size = 1 << 22

// A row has room after its line for a store to run on.
const row_margin = 32
const max_stride = max_line_size + row_margin

// A forged row can be longer than its template says, which is only found once it's been written.
const max_row_size = 1 << 16
const stage_margin = max_row_size + 2 * max_step

// Lines are copied out or compared in steps of this size.
const step_size = 128

// A dictionary's entry: its first eight bytes, and where it is in the text of them all.
type Entry { word: u64, start: u32, size: u8 }

spec fn are_within(entries: [Entry], size: Int) -> Bool {
  every entry in entries { Int(entry.start) + entry.size <= size }
}

// A template's part of the stage, and how far it's been rendered.
type Part { pieces: List<List<Chunk>>, start: u32, capacity: Int, rows_done: Size = 0 }
  where 1 <= capacity <= batch_size

// Where a template's next line is on the stage, and the sizes of the lines in its batch.
type Place {
  at: u32 = 0,
  stride: u32 = 0,
  row: u32 = 0,
  count: u32 = 0,
  sizes: [u16; batch_size] = [0; batch_size],
}

type Renderer {
  names: List<u8>,
  entries: List<List<Entry>>,
  parts: List<Part>,
  places: List<Place>,  // One for each template number.
  batch: Batch = Batch {},
  day: Day? = none,  // That of the last timestamp.
}

// The most that some pieces, and a value after each, can add to a row.
spec fn reach(pieces: [List<Chunk>]) -> Int {
  pieces.sum(piece => chunk_size * piece.size + 2 * max_value_size)
}

spec fn Part.suits(self, group: Group, place: Place, stage_size: Int) -> Bool {
  @pieces.size == group.slots.size + 1
    and reach(@pieces) <= max_row_size
    and (every piece in @pieces { piece.size > 0 })
    and Int(@start) + @capacity * place.stride + stage_margin <= stage_size
    and place.row <= place.count <= batch_size
    and Int(place.at) + (Int(place.count) - place.row) * place.stride + stage_margin <= stage_size
}

// What keeps every store and load on the stage.
spec fn Renderer.suits(self, block: Table, stage_size: Int) -> Bool {
  block.leftovers.size + stage_margin <= stage_size < 1 << 31
    and @parts.size == block.groups.size
    and @places.size == @parts.size + 1
    and @places[0].row == @places[0].count
    and @places[0].at <= block.leftovers.size
    and (every entries in @entries { are_within(entries, @names.size - chunk_size) })
    and every i in 0..@parts.size { @parts[i].suits(block.groups[i], @places[i + 1], stage_size) }
}

// A block's texts are never this large, since `layout.read` limits them.
const max_text_size = 1 << 24

// Makes room on the stage, and puts the leftover lines there.
fn Renderer.new(block: Table, edit stage: List<u8>) -> Renderer fails Damage {
  proved require stage.is_empty()
  claim if succeeds { result.suits(block, stage.size) }
  claim never panics

  if block.groups.size > templates.max_templates or block.leftovers.size > max_text_size {
    fail :malformed
  }

  var names = List<u8>(), entries = List<List<Entry>>()
  for i, dictionary in block.dictionaries {
    invariant entries.size == i and names.size <= max_text_size
    invariant every found in entries { are_within(found, names.size) }

    entries.push(add_entries(dictionary, edit names))
  }

  names.grow_by(chunk_size, 0)
  var parts = List<Part>(), places = [Place {}].list(), size = block.leftovers.size
  for done, group in block.groups {
    invariant parts.size == done and places.size == done + 1
    invariant places[0].row == 0 and places[0].count == 0 and places[0].at == 0
    invariant block.leftovers.size <= size <= max_text_size + done * batch_size * max_stride
    invariant every i in 0..done {
      parts[i].suits(block.groups[i], places[i + 1], size + stage_margin)
    }

    if group.longest_line > max_line_size or group.slots.size != group.template.slot_count() {
      fail :malformed
    }

    stride = (group.longest_line + row_margin).round_up(32)
    part_size = min(max_part_size, max_stage_size / block.groups.size)
    capacity = min(part_size / stride, group.row_count).clamp(1, batch_size)
    pieces = pieces_of(group.template)
    parts.push(Part { pieces, start: u32(size), capacity })
    places.push(Place { stride: u32(stride) })
    size += capacity * stride
  }

  stage.extend(block.leftovers)
  stage.grow_to(size + stage_margin, 0)
  Renderer { names, entries, parts, places }
}

// Fails if a row could run past the stage's margin.
fn pieces_of(template: Template) -> List<List<Chunk>> fails Damage {
  claim if succeeds {
    result.size == template.pieces.size and reach(result) <= max_row_size
  }

  claim if succeeds {
    every piece in result { piece.size > 0 }
  }

  claim never panics

  var pieces = List<List<Chunk>>(), row_size = 0
  for i, piece in template.pieces {
    invariant pieces.size == i and row_size == reach(pieces) and 0 <= row_size <= max_row_size

    pieces.push(chunks_of(piece))
    row_size += chunk_size * pieces[i].size + 2 * max_value_size
    if row_size > max_row_size { fail :malformed }
  }

  pieces
}

fn add_entries(dictionary: Lines, edit names: List<u8>) -> List<Entry> fails Damage {
  claim if succeeds {
    are_within(result, names.size) and old names.size <= names.size <= max_text_size
  }

  claim never panics

  if names.size + dictionary.size > max_text_size { fail :malformed }
  var entries = List<Entry>(), at = names.size
  names.extend(dictionary)
  while at < names.size {
    size = u8.of(names[at..].find_or_end('\n')) else fail :malformed
    entries.push(Entry {
      word: names[at..].first_items(8).load_le64_padded(),
      start: u32(at),
      size,
    })

    at += Int(size) + 1
  }

  entries
}

// Returns where the next line with this template number is on the stage, and its size.
inline fn Renderer.next_line(edit self, block: Table, number: u16, edit stage: [u8]) -> (Size, Size)
    fails Damage {
  proved require @suits(block, stage.size)
  claim if succeeds { @suits(block, stage.size) }
  claim never panics
  claim if succeeds { result.0 + result.1 + step_size <= stage.size }

  if number >= @places.size { fail :malformed }
  if @places[number].row == @places[number].count {
    if number == templates.leftover {
      from = Int(@places[number].at)
      rest = block.leftovers[from..]
      size = min(rest.find_or_end('\n') + 1, rest.size)
      @places[number].at += u32(size)
      return (from, size)
    }

    @render_batch(block, number - 1, edit stage)
  }

  edit place = @places[number]
  (from, size) = (Int(place.at), Int(place.sizes[place.row]))
  (place.at, place.row) = (place.at +% place.stride, place.row +% 1)
  (from, size)
}

// Up to a batch of rows, and where each has been written to. A slot's values are first turned into
// words, and those that can't be are given no size, and are written one by one.
type Batch {
  count: Int = 1,
  ends: [u32; batch_size] = [0; batch_size],
  words: [u64; batch_size] = [0; batch_size],
  fractions: [u64; batch_size] = [0; batch_size],  // A timestamp's second word.
  sizes: [u8; batch_size] = [0; batch_size],
} where 1 <= count <= batch_size

// Whether every row could take this many more bytes, and still be on the stage.
spec fn Batch.has_room(self, room: Int, stage_size: Int) -> Bool {
  stage_size < 1 << 31 and every k in 0..@count { Int(@ends[k]) + room <= stage_size }
}

spec fn Batch.grew_by(self, most: Int, earlier: Batch) -> Bool {
  @count == earlier.count and every k in 0..@count { @ends[k] <= Int(earlier.ends[k]) + most }
}

spec fn Batch.is_growing(self, most: Int, earlier: Batch, rows_done: Int) -> Bool {
  @grew_by(most, earlier) and every k in rows_done..@count { @ends[k] == earlier.ends[k] }
}

simd fn Renderer.render_batch(edit self, block: Table, index: Size, edit stage: [u8]) fails Damage {
  proved require @suits(block, stage.size), index < @parts.size
  claim if succeeds {
    @suits(block, stage.size) and @places[index + 1].row < @places[index + 1].count
  }

  claim never panics

  group = block.groups[index]
  edit part = @parts[index]
  edit place = @places[index + 1]
  edit batch = @batch
  if part.rows_done >= group.row_count { fail :malformed }
  batch.count = min(group.row_count - part.rows_done, part.capacity)
  (place.at, place.row, place.count) = (part.start, 0, u32(batch.count))
  var starts = [u32(0); batch_size]
  for k in 0..batch_size { starts[k] = part.start +% u32(k) *% place.stride }
  batch.ends = starts
  prove every k in 0..batch.count { k * place.stride <= part.capacity * place.stride }
  prove batch.has_room(stage_margin, stage.size)
  prove every i in 0..=part.pieces.size { reach(part.pieces[..i]) <= reach(part.pieces) }
  batch.add_chunks(part.pieces[0], edit stage)

  for i, slot in group.slots {
    invariant batch.has_room(stage_margin - reach(part.pieces[..i + 1]), stage.size)

    prove reach(part.pieces[..i + 2])
      == reach(part.pieces[..i + 1]) + chunk_size * part.pieces[i + 1].size + 2 * max_value_size
    first = slot.start + part.rows_done
    values = block.values.slice(first, first + batch.count.round_up(lanes)) else fail :malformed
    entries = @entries.get(slot.field) else fail :malformed
    piece = part.pieces[i + 1]
    batch.add_slot(slot, values, part.rows_done, entries, @names, edit @day, piece[0], edit stage)
    batch.add_chunks(piece[1..], edit stage)
  }

  var longest = u16(0)
  for k in 0..batch_size { place.sizes[k] = u16.wrap(batch.ends[k] -% starts[k]) }
  for k in 0..batch_size { longest = max(longest, place.sizes[k]) }
  if longest > group.longest_line { fail :malformed }
  part.rows_done += batch.count
}

// Writes a slot's value in each row, and the chunk after it.
inline fn Batch.add_slot(
  edit self,
  slot: Slot,
  values: [Int],
  first_row: Size,
  entries: [Entry],
  names: [u8],
  edit today: Day?,
  after: Chunk,
  edit stage: [u8],
) fails Damage {
  proved require values.size == @count.round_up(lanes), are_within(entries, names.size - chunk_size)
  proved require @has_room(max_value_size + max_step, stage.size)
  claim @grew_by(max_value_size + max_step, old self)
  claim never panics

  if slot.format is not some(format) {
    @add_names(values, entries, names, after, edit stage)
  } else if format is :decimal(width, places) {
    is_all = if Decimal.of(width, places) is some(decimal) {
      @spell_decimals(values, decimal)
    } else {
      @spell_none()
    }

    if not is_all or not slot.literals.is_empty() {
      @add_odd_ones(values, format, slot.literals, first_row, edit stage)
    }

    @add_words(after, edit stage)
  } else {
    if not (today is some(day) and day.format == format and day.has(values[0])) {
      today = Day.of(format, Value.of(values[0]) else fail :malformed)
    }

    is_all = if today is some(day) { @spell_times(values, day) } else { @spell_none() }
    if not is_all or not slot.literals.is_empty() {
      @add_odd_ones(values, format, slot.literals, first_row, edit stage)
    }

    @add_times(today, after, edit stage)
  }
}

inline fn Batch.add_chunks(edit self, chunks: [Chunk], edit stage: [u8]) {
  proved require @has_room(chunk_size * chunks.size, stage.size)
  claim @grew_by(chunk_size * chunks.size, old self)
  claim never panics

  for i, chunk in chunks {
    invariant @grew_by(chunk_size * i, old self)

    if chunk.size > 0 { @add_chunk(chunk, edit stage) }
  }
}

inline fn Batch.add_chunk(edit self, chunk: Chunk, edit stage: [u8]) {
  proved require @has_room(chunk_size, stage.size)
  claim @grew_by(chunk_size, old self)
  claim never panics

  bytes = copy chunk.bytes
  for k in 0..@count {
    end = Int(@ends[k])
    stage[end..end + chunk_size].copy_from(bytes)
    @ends[k] = u32.wrap(end + chunk.size)
  }
}

fn Batch.add_text(edit self, row: Int, text: [u8], edit stage: [u8]) {
  stage[@ends[row]..][..text.size].copy_from(text)
  @ends[row] += u32(text.size)
}

// Writes the slot's literals, and the rows that have no size the plain way. `first_row` is where
// the batch starts in its table.
simd fn Batch.add_odd_ones(
  edit self,
  values: [Int],
  format: Format,
  literals: [Literal],
  first_row: Size,
  edit stage: [u8],
) fails Damage {
  require values.size >= @count
  proved require @has_room(max_value_size, stage.size)
  claim @grew_by(max_value_size, old self)
  claim never panics

  var rows = masks.bitmask_x64(k => @sizes[k] == 0), token = List<u8>()
  var next = literals.partition_point(it => it.row < first_row)
  for literal in literals[next..] {
    if not 0 <= literal.row - first_row < @count { break }
    rows |= u64(1) << (literal.row - first_row)
  }

  var row = rows.trailing_zeros()
  while row < @count {
    invariant row >= 0 and @is_growing(max_value_size, old self, row)

    if literals.get(next) is some(literal) and literal.row == first_row + row {
      @add_text(row, literal.text, edit stage)
      @sizes[row] = 0
      next += 1
    } else {
      token.clear()
      if not format.write(Value.of(values[row]) else fail :malformed, edit token) {
        fail :malformed
      }

      @add_text(row, token, edit stage)
    }

    row += 1 + ((rows >> row) >> 1).trailing_zeros()
  }
}

// This is the most that a value and a chunk after it can take.
const max_step = max_value_size + chunk_size

simd fn Batch.add_names(
  edit self,
  indexes: [Int],
  entries: [Entry],
  names: [u8],
  after: Chunk,
  edit stage: [u8],
) fails Damage {
  require indexes.size >= @count
  proved require are_within(entries, names.size - chunk_size)
  proved require @has_room(max_step, stage.size)
  claim @grew_by(max_step, old self)
  claim never panics

  (after_bytes, after_size) = (copy after.bytes, after.size)
  for k in 0..@count {
    entry = entries.get(indexes[k]) else fail :malformed
    (size, end) = (Int(entry.size), Int(@ends[k]))
    if end > stage.size - max_step { panic("the stage has a margin") }
    stage.store_le64(end, entry.word)
    if size > 8 {
      from = Int(entry.start)
      for done in 0..size by chunk_size {
        stage[end + done..][..chunk_size].copy_from(names[from + done..][..chunk_size])
      }
    }

    stage[end + size..end + size + chunk_size].copy_from(after_bytes)
    @ends[k] = u32.wrap(end + size + after_size)
  }
}

// These three return true only if every row has a size.

fn Batch.spell_none(edit self) -> Bool {
  @sizes.fill(0)
  false
}

simd fn Batch.spell_decimals(edit self, values: [Int], decimal: Decimal) -> Bool {
  var least = [1; lanes]
  if decimal.places == 0 {
    for at in 0..@count by lanes {
      (words, sizes) = decimal.write_whole(row_at(values, at))
      @set(at, words, sizes, edit least)
    }
  } else {
    for at in 0..@count by lanes {
      (words, sizes) = decimal.write_fraction(row_at(values, at))
      @set(at, words, sizes, edit least)
    }
  }

  masks.bitmask_x16(k => least[k % lanes] == 0) == 0
}

simd fn Batch.spell_times(edit self, values: [Int], day: Day) -> Bool {
  var least = [1; lanes]
  for at in 0..@count by lanes {
    (clocks, fractions, sizes) = day.write(row_at(values, at))
    @fractions[at..at + lanes].copy_from(fractions)
    @set(at, clocks, sizes, edit least)
  }

  masks.bitmask_x16(k => least[k % lanes] == 0) == 0
}

// Stores a vector's words and their sizes, and keeps the least size in each lane.
inline fn Batch.set(edit self, at: Int, words: Words, sizes: Numbers, edit least: Numbers) {
  @words[at..at + lanes].copy_from(words)
  for k in 0..lanes { @sizes[at + k] = u8.wrap(sizes[k]) }
  for k in 0..lanes { least[k] = min(least[k], sizes[k]) }
}

simd fn Batch.add_words(edit self, after: Chunk, edit stage: [u8]) {
  proved require @has_room(max_step, stage.size)
  claim @grew_by(max_step, old self)
  claim never panics

  (after_bytes, after_size) = (copy after.bytes, after.size)
  for k in 0..@count {
    (end, size) = (Int(@ends[k]), Int(@sizes[k]))
    if end > stage.size - max_step { panic("the stage has a margin") }
    stage.store_le64(end, @words[k])
    stage[end + size..end + size + chunk_size].copy_from(after_bytes)
    @ends[k] = u32.wrap(end + size + after_size)
  }
}

simd fn Batch.add_times(edit self, today: Day?, after: Chunk, edit stage: [u8]) {
  proved require @has_room(max_step, stage.size)
  claim @grew_by(max_step, old self)
  claim never panics

  day = today else return @add_chunk(after, edit stage)
  (date, date_size) = (copy day.date, day.date_size)
  (after_bytes, after_size) = (copy after.bytes, after.size)
  for k in 0..@count {
    (end, size) = (Int(@ends[k]), Int(@sizes[k]))
    if end > stage.size - max_step { panic("the stage has a margin") }
    stage[end..end + 16].copy_from(date)
    stage.store_le64(end + date_size, @words[k])
    stage.store_le64(end + date_size + 8, @fractions[k])
    stage[end + size..end + size + chunk_size].copy_from(after_bytes)
    @ends[k] = u32.wrap(end + size + after_size)
  }
}

// Returns the table's log, and fails unless that has `log_size` bytes. It's only here to say what
// `restore` and `check` do.
pub fn plain_restore(block: Table, log_size: BlockSize) -> List<u8> fails Damage {
  claim never panics
  claim terminates

  var stage = List<u8>(), log = List<u8>()
  var renderer = Renderer(block, edit stage)
  for number in block.order {
    invariant renderer.suits(block, stage.size)

    (from, size) = renderer.next_line(block, number, edit stage)
    if size > log_size - log.size { fail :malformed }
    log.extend(stage[from..from + size])
  }

  if log.size != log_size { fail :malformed }
  log
}

// `stage` is scratch space, and `log` is only passed for its memory.
pub simd fn restore(
  block: Table,
  log_size: BlockSize,
  edit stage: List<u8>,
  take log: List<u8>,
) -> List<u8> fails Damage {
  claim if succeeds { result.size == log_size }
  claim same as plain_restore except [stage]

  stage.clear()
  var renderer = Renderer(block, edit stage), at: Size = 0
  log.grow_to(log_size + step_size, 0)
  for i, number in block.order {
    invariant renderer.suits(block, stage.size)
    invariant identical(renderer, plain_restore.after(i).renderer)
    invariant stage == plain_restore.after(i).stage
    invariant at <= log_size and log.size >= log_size + step_size
    invariant log[..at] == plain_restore.after(i).log

    (from, size) = renderer.next_line(block, number, edit stage)
    if size > log_size - at { fail :malformed }
    copy_line(stage, from, size, edit log, at)
    at += size
  }

  if at != log_size { fail :malformed }
  log.truncate(log_size)
  log
}

inline fn copy_line(stage: [u8], from: Size, size: Size, edit log: [u8], at: Size) {
  proved require from + size + step_size <= stage.size, at + size + step_size <= log.size
  claim log[..at + size] == (old log)[..at] + stage[from..from + size]
  claim never panics

  var done: Size = 0
  loop {
    // A step may run past the line, but it never touches an earlier one.
    invariant done <= size and log[..at + done] == (old log)[..at] + stage[from..from + done]

    log[at + done..at + done + step_size].copy_from(stage[from + done..from + done + step_size])
    done += step_size
    if done >= size { break }
  }
}

// Fails unless `restore` would make this log. It compares each line where that would copy it.
pub simd fn check(block: Table, log: Padded, edit stage: List<u8>) fails Damage {
  claim if succeeds { plain_restore(block, log.size) == log.log() }

  (original, log_size) = (log.bytes, log.size)
  stage.clear()
  var renderer = Renderer(block, edit stage), at: Size = 0
  for i, number in block.order {
    invariant identical(renderer, plain_restore.given(block, log_size).after(i).renderer)
    invariant stage == plain_restore.given(block, log_size).after(i).stage
    invariant at <= log_size and original[..at] == plain_restore.given(block, log_size).after(i).log

    (from, size) = renderer.next_line(block, number, edit stage)
    if size > log_size - at { fail :malformed }
    if not has_line(stage, from, size, original, at) { fail :wrong_contents }
    at += size
  }

  if at != log_size { fail :malformed }
}

inline fn has_line(stage: [u8], from: Size, size: Size, log: [u8], at: Size) -> Bool {
  proved require from + size + step_size <= stage.size, at + size + step_size <= log.size
  claim result == (log[at..at + size] == stage[from..from + size])

  var done: Size = 0
  loop {
    same = same_prefix(
      log[at + done..at + done + step_size],
      stage[from + done..from + done + step_size],
    )
    done += same
    if done >= size { return true }
    if same < step_size { return false }
  }
}

// How many bytes at the start of a step are the same in both.
inline fn same_prefix(one: [u8], other: [u8]) -> Size {
  proved require one.size == step_size, other.size == step_size
  claim result <= step_size and one[..result] == other[..result]
  claim result == step_size or one[result] != other[result]

  first = masks.bitmask_x64(k => one[k] != other[k])
  second = masks.bitmask_x64(k => one[64 + k] != other[64 + k])
  if first != 0 { first.trailing_zeros() } else { 64 + second.trailing_zeros() }
}
