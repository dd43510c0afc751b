// Puts a log back together from its table, a stretch of lines at a time.
//
// A stretch's lines are first written on a *stage*, where each template's are side by side, so that
// one loop writes one slot of many lines. Stores are wide, and each runs on into room that a later
// one writes over. The lines are then copied out in their own order.
import hint
import masks
import ../columns { Lines }
import ../damage { Damage }
import ../formats { Format, Value }
import ../templates
import ./digits { Day, Decimal, Numbers, Words }
import ./sorting { max_line_size }
import ./table {
  Chunk, Literal, Table, batch_size, chunk_size, chunks_of, lanes, max_value_size, row_at,
}

// A stretch fills this much of the stage, which stays in the core's own cache.
const stage_size = 1 << 19

// A row starts with its line's size, and has room after the line for a store to run on.
const header_size = 2
const row_margin = 40

// A forged row can be longer than its template says, which is only found once it's been written.
const stage_margin = 2 * max_line_size + 64 * (max_value_size + 1)

// Lines are copied out in steps of this size, so the output needs that much spare room.
pub const copy_size = 128

// A dictionary's entry: its first eight bytes, and where it is in the text of them all.
type Entry { word: u64, start: u32, size: u8 }

// A template, and how far it's been rendered.
type Progress { pieces: List<List<Chunk>>, rows_done: Size = 0 }

// Where a template's next row is on the stage, and how far apart its rows are.
type Place { at: u32 = 0, stride: u32 = 0 }

pub type Renderer {
  table: read Table,
  names: List<u8>,
  entries: List<List<Entry>>,
  progress: List<Progress>,
  places: List<Place>,  // By template number.
  day: Day? = none,     // That of the last timestamp.
  lines_done: Size = 0,
  leftovers_done: Size = 0,
}

// The table's counts and positions are checked as `layout.read` reads them, and its values here.
pub fn Renderer.new(table: read Table) -> Renderer fails Damage {
  var names = List<u8>()
  entries = table.dictionaries.map(dictionary => add_entries(dictionary, edit names))
  names.grow_by(chunk_size, 0)
  progress = table.groups.map(group => Progress {
    pieces: group.template.pieces.map(piece => chunks_of(piece)),
  })

  var places = [Place {}].list()
  for group in table.groups {
    places.push(Place { stride: u32(group.longest_line + row_margin) })
  }

  Renderer { table, names, entries, progress, places }
}

fn add_entries(dictionary: Lines, edit names: List<u8>) -> List<Entry> fails Damage {
  var entries = List<Entry>(), at = names.size
  names.extend(dictionary)
  while at < names.size {
    size = u8.of(names[at..].find_or_end('\n')) else fail :malformed
    entries.push(Entry {
      word: names[at..].first_items(8).load_le64_padded(),
      start: u32(at),
      size,
    })

    at += Int(size) + 1
  }

  entries
}

pub fn Renderer.is_done(self) -> Bool { @lines_done == @table.order.size }

// The most that one stretch can write, with its spare room.
pub fn Renderer.max_stretch_size(self) -> Size {
  stage_size + 2 * max_line_size + @table.leftovers.size + copy_size
}

// Writes the next stretch at the start of `out`, and returns its size. It fails if that doesn't
// fit. `stage` is scratch space.
pub fn Renderer.render(edit self, edit stage: List<u8>, edit out: [u8]) -> Size fails Damage {
  order = @table.order[@lines_done..]
  var counts = List.filled(@places.size, u32(0))
  line_count = count_lines(order, @places, edit counts)
  var batch = Batch {}, at = 0
  for i in 0..@table.groups.size {
    @places[i + 1].at = u32(at)
    (stride, count) = (Int(@places[i + 1].stride), Int(counts[i + 1]))
    stage.grow_to(at + count * stride + stage_margin, 0)
    for first in 0..count by batch_size {
      batch.count = min(count - first, batch_size)
      @render_batch(i, edit batch, edit stage, at + first * stride)
    }

    at += count * stride
  }

  @lines_done += line_count
  copy_out(
    order[..line_count],
    edit @places,
    stage,
    @table.leftovers,
    edit @leftovers_done,
    edit out,
  )
}

// Counts each template's lines until they fill the stage, and returns how many there are in all.
fn count_lines(order: [u16], places: [Place], edit counts: [u32]) -> Size {
  require counts.size == places.size

  var size = 0
  for line, number in order {
    if size >= stage_size { return line }
    size += places[number].stride
    counts[number] += 1
  }

  order.size
}

simd fn copy_out(
  order: [u16],
  edit places: [Place],
  stage: [u8],
  leftovers: [u8],
  edit leftovers_done: Size,
  edit out: [u8],
) -> Size fails Damage {
  var at = 0
  for number in order {
    if number == templates.leftover {
      at += copy_leftover(leftovers, edit leftovers_done, edit out[at..])
      continue
    }

    edit place = places[number]
    row = stage[place.at..Int(place.at) + header_size + copy_size]
    size = Int(row.load_le16(0))
    if at + size + copy_size > out.size { fail :malformed }
    out[at..at + copy_size].copy_from(row[header_size..])
    if size > copy_size {
      from = Int(place.at) + header_size
      for done in copy_size..size by copy_size {
        out[at + done..at + done + copy_size].copy_from(stage[from + done..from + done + copy_size])
      }
    }

    place.at += place.stride
    at += size
  }

  at
}

fn copy_leftover(leftovers: [u8], edit done: Size, edit out: [u8]) -> Size fails Damage {
  line = leftovers[done..].first_items(leftovers[done..].find_or_end('\n') + 1)
  if line.size > out.size { fail :malformed }
  out[..line.size].copy_from(line)
  done += line.size
  line.size
}

// Up to a batch of rows, and where each has been written to. A slot's values are first turned into
// words, and those that can't be are given no size, and are written one by one.
type Batch {
  count: Int = 1,
  ends: [u32; batch_size] = [0; batch_size],
  words: [u64; batch_size] = [0; batch_size],
  fractions: [u64; batch_size] = [0; batch_size],  // A timestamp's second word.
  sizes: [u8; batch_size] = [0; batch_size],
} where 1 <= count <= batch_size

simd fn Renderer.render_batch(
  edit self,
  index: Size,
  edit batch: Batch,
  edit stage: [u8],
  start: Size,
) fails Damage {
  group = @table.groups[index]
  edit progress = @progress[index]
  (first, stride) = (u32(start + header_size), @places[index + 1].stride)
  for k in 0..batch_size { batch.ends[k] = first +% u32(k) *% stride }
  for chunk in progress.pieces[0] {
    if chunk.size > 0 { batch.add_chunk(chunk, edit stage) }
  }

  for i, slot in group.slots {
    values = @table.values[slot.start + progress.rows_done..][..batch.count.round_up(lanes)]
    piece = progress.pieces[i + 1]
    if slot.format is not some(format) {
      batch.add_names(values, @entries[slot.field], @names, piece[0], edit stage)
    } else if format is :decimal(width, places) {
      is_all = if Decimal.of(width, places) is some(decimal) {
        batch.spell_decimals(values, decimal)
      } else {
        batch.spell_none()
      }

      if not is_all or not slot.literals.is_empty() {
        batch.add_odd_ones(values, format, slot.literals, progress.rows_done, edit stage)
      }

      batch.add_words(piece[0], edit stage)
    } else {
      if not (@day is some(day) and day.format == format and day.has(values[0])) {
        @day = Day.of(format, Value.of(values[0]) else fail :malformed)
      }

      is_all = if @day is some(day) { batch.spell_times(values, day) } else { batch.spell_none() }
      if not is_all or not slot.literals.is_empty() {
        batch.add_odd_ones(values, format, slot.literals, progress.rows_done, edit stage)
      }

      batch.add_times(@day, piece[0], edit stage)
    }

    for chunk in piece[1..] { batch.add_chunk(chunk, edit stage) }
  }

  var row = start, longest = 0
  for end in batch.ends[..batch.count] {
    size = Int(end) - row - header_size
    stage.store_le16(row, u16.wrap(size))
    (row, longest) = (row + stride, max(longest, size))
  }

  if longest > group.longest_line { fail :malformed }
  progress.rows_done += batch.count
}

inline fn Batch.add_chunk(edit self, chunk: Chunk, edit stage: [u8]) {
  bytes = copy chunk.bytes
  for k in 0..@count {
    end = Int(@ends[k])
    stage[end..end + chunk_size].copy_from(bytes)
    @ends[k] = u32.wrap(end + chunk.size)
  }
}

fn Batch.add_text(edit self, row: Int, text: [u8], edit stage: [u8]) {
  stage[@ends[row]..][..text.size].copy_from(text)
  @ends[row] += u32(text.size)
}

// Writes the slot's literals, and the rows that have no size the plain way. `first_row` is where
// the batch starts in its table.
simd fn Batch.add_odd_ones(
  edit self,
  values: [Int],
  format: Format,
  literals: [Literal],
  first_row: Size,
  edit stage: [u8],
) fails Damage {
  hint.no_inline()
  var rows = masks.bitmask_x64(k => @sizes[k] == 0) & table.first_rows(@count), token = List<u8>()
  for literal in literals[literals.partition_point(it => it.row < first_row)..] {
    row = literal.row - first_row
    if row >= @count { break }
    @add_text(row, literal.text, edit stage)
    @sizes[row] = 0
    rows &= ~(u64(1) << row)
  }

  table.each_row(rows, row => {
    token.clear()
    value = Value.of(values[row]) else fail Damage.malformed
    if not format.write(value, edit token) { fail Damage.malformed }
    @add_text(row, token, edit stage)
  })
}

// This is the most that a value and a chunk after it can take.
const max_step = max_value_size + chunk_size

simd fn Batch.add_names(
  edit self,
  indexes: [Int],
  entries: [Entry],
  names: [u8],
  after: Chunk,
  edit stage: [u8],
) fails Damage {
  require indexes.size >= @count

  hint.no_inline()
  (after_bytes, after_size) = (copy after.bytes, after.size)
  for k in 0..@count {
    entry = entries.get(indexes[k]) else fail :malformed
    (size, end) = (Int(entry.size), Int(@ends[k]))
    if end > stage.size - max_step { panic("the stage has a margin") }
    stage.store_le64(end, entry.word)
    if size > 8 {
      from = Int(entry.start)
      for done in 0..size by chunk_size {
        stage[end + done..][..chunk_size].copy_from(names[from + done..][..chunk_size])
      }
    }

    stage[end + size..end + size + chunk_size].copy_from(after_bytes)
    @ends[k] = u32.wrap(end + size + after_size)
  }
}

// These three return true only if every row has a size.

fn Batch.spell_none(edit self) -> Bool {
  @sizes.fill(0)
  false
}

simd fn Batch.spell_decimals(edit self, values: [Int], decimal: Decimal) -> Bool {
  hint.no_inline()
  var least = [1; lanes]
  if decimal.places == 0 {
    for at in 0..@count by lanes {
      (words, sizes) = decimal.write_whole(row_at(values, at))
      @set(at, words, sizes, edit least)
    }
  } else {
    for at in 0..@count by lanes {
      (words, sizes) = decimal.write_fraction(row_at(values, at))
      @set(at, words, sizes, edit least)
    }
  }

  masks.bitmask_x16(k => least[k % lanes] == 0) == 0
}

simd fn Batch.spell_times(edit self, values: [Int], day: Day) -> Bool {
  hint.no_inline()
  var least = [1; lanes]
  for at in 0..@count by lanes {
    (clocks, fractions, sizes) = day.write(row_at(values, at))
    @fractions[at..at + lanes].copy_from(fractions)
    @set(at, clocks, sizes, edit least)
  }

  masks.bitmask_x16(k => least[k % lanes] == 0) == 0
}

// Stores a vector's words and their sizes, and keeps the least size in each lane.
inline fn Batch.set(edit self, at: Int, words: Words, sizes: Numbers, edit least: Numbers) {
  @words[at..at + lanes].copy_from(words)
  for k in 0..lanes { @sizes[at + k] = u8.wrap(sizes[k]) }
  for k in 0..lanes { least[k] = min(least[k], sizes[k]) }
}

simd fn Batch.add_words(edit self, after: Chunk, edit stage: [u8]) {
  hint.no_inline()
  (after_bytes, after_size) = (copy after.bytes, after.size)
  for k in 0..@count {
    (end, size) = (Int(@ends[k]), Int(@sizes[k]))
    if end > stage.size - max_step { panic("the stage has a margin") }
    stage.store_le64(end, @words[k])
    stage[end + size..end + size + chunk_size].copy_from(after_bytes)
    @ends[k] = u32.wrap(end + size + after_size)
  }
}

simd fn Batch.add_times(edit self, today: Day?, after: Chunk, edit stage: [u8]) {
  hint.no_inline()
  day = today else return @add_chunk(after, edit stage)
  (date, date_size) = (copy day.date, day.date_size)
  (after_bytes, after_size) = (copy after.bytes, after.size)
  for k in 0..@count {
    (end, size) = (Int(@ends[k]), Int(@sizes[k]))
    if end > stage.size - max_step { panic("the stage has a margin") }
    stage[end..end + 16].copy_from(date)
    stage.store_le64(end + date_size, @words[k])
    stage.store_le64(end + date_size + 8, @fractions[k])
    stage[end + size..end + size + chunk_size].copy_from(after_bytes)
    @ends[k] = u32.wrap(end + size + after_size)
  }
}

// Replaces `log` with the table's. It fails unless the table makes `log_size` bytes.
pub fn restore(block: Table, log_size: Size, edit stage: List<u8>, edit log: List<u8>)
    fails Damage {
  var renderer = Renderer(block), size = 0
  log.grow_to(log_size + copy_size, 0)
  while not renderer.is_done() {
    size += renderer.render(edit stage, edit log[size..log_size + copy_size])
  }

  if size != log_size { fail :malformed }
  log.truncate(log_size)
}

// Whether `restore` would make this log. It takes only a stretch's memory.
pub fn restores_to(block: Table, log: [u8], edit stage: List<u8>, edit stretch: List<u8>) -> Bool
    fails Damage {
  var renderer = Renderer(block), rest = log
  stretch.grow_to(renderer.max_stretch_size(), 0)
  while not renderer.is_done() {
    size = renderer.render(edit stage, edit stretch)
    rest = rest.strip_prefix(stretch[..size]) else return false
  }

  rest.is_empty()
}
