// Puts a log back together from its table, a stretch of lines at a time.
//
// A stretch's lines are first written on a *stage*, where each template's are side by side, so that
// one loop writes one slot of many lines. Stores are wide, and each runs on into room that a later
// one writes over. The lines are then copied out in their own order.
import masks
import ../columns { Lines }
import ../damage { Damage }
import ../formats { Format, Value }
import ../templates
import ./digits { Day, Decimal }
import ./sorting { max_line_size }
import ./table {
  Chunk, Group, Slot, Table, batch_size, chunk_size, chunks_of, lanes, max_value_size,
}

// A stretch fills this much of the stage, which stays in the core's own cache.
const stage_size = 1 << 19

// A row starts with its line's size, and has room after the line for a store to run on.
const header_size = 2
const row_margin = 40

// A forged row can be longer than its template says, which is only found once it's been written.
const stage_margin = 2 * max_line_size + 64 * (max_value_size + 1)

// Lines are copied out in steps of this size, so the output needs that much spare room.
pub const copy_size = 128

// Where a dictionary's entry is in the text of them all.
type Entry { start: u32, size: u8 }

// A template, and how far it's been rendered.
type Progress { pieces: List<List<Chunk>>, rows_done: Size = 0 }

// Where a template's next row is on the stage, and how far apart its rows are.
type Place { at: u32 = 0, stride: u32 = 0 }

pub type Renderer {
  table: read Table,
  names: List<u8>,
  entries: List<List<Entry>>,
  progress: List<Progress>,
  places: List<Place>,  // By template number.
  day: Day? = none,     // That of the last timestamp.
  lines_done: Size = 0,
  leftovers_done: Size = 0,
}

// The table's counts and positions are checked as `layout.read` reads them, and its values here.
pub fn Renderer.new(table: read Table) -> Renderer fails Damage {
  var names = List<u8>()
  entries = table.dictionaries.map(dictionary => add_entries(dictionary, edit names))
  names.grow_by(chunk_size, 0)
  progress = table.groups.map(group => Progress {
    pieces: group.template.pieces.map(piece => chunks_of(piece)),
  })

  var places = [Place {}].list()
  for group in table.groups {
    places.push(Place { stride: u32(group.longest_line + row_margin) })
  }

  Renderer { table, names, entries, progress, places }
}

fn add_entries(dictionary: Lines, edit names: List<u8>) -> List<Entry> fails Damage {
  var entries = List<Entry>(), at = names.size
  names.extend(dictionary)
  while at < names.size {
    size = u8.of(names[at..].find_or_end('\n')) else fail :malformed
    entries.push(Entry { start: u32(at), size })
    at += Int(size) + 1
  }

  entries
}

pub fn Renderer.is_done(self) -> Bool { @lines_done == @table.order.size }

// The most that one stretch can write, with its spare room.
pub fn Renderer.max_stretch_size(self) -> Size {
  stage_size + 2 * max_line_size + @table.leftovers.size + copy_size
}

// Writes the next stretch at the start of `out`, and returns its size. It fails if that doesn't
// fit. `stage` is scratch space.
pub fn Renderer.render(edit self, edit stage: List<u8>, edit out: [u8]) -> Size fails Damage {
  order = @table.order[@lines_done..]
  var counts = List.filled(@places.size, u32(0))
  line_count = count_lines(order, @places, edit counts)
  var at = 0
  for i in 0..@table.groups.size {
    @places[i + 1].at = u32(at)
    (stride, count) = (Int(@places[i + 1].stride), Int(counts[i + 1]))
    stage.grow_to(at + count * stride + stage_margin, 0)
    for first in 0..count by batch_size {
      @render_batch(i, min(count - first, batch_size), edit stage, at + first * stride)
    }

    at += count * stride
  }

  @lines_done += line_count
  copy_out(
    order[..line_count],
    edit @places,
    stage,
    @table.leftovers,
    edit @leftovers_done,
    edit out,
  )
}

// Counts each template's lines until they fill the stage, and returns how many there are in all.
fn count_lines(order: [u16], places: [Place], edit counts: [u32]) -> Size {
  require counts.size == places.size

  var size = 0
  for line, number in order {
    if size >= stage_size { return line }
    size += places[number].stride
    counts[number] += 1
  }

  order.size
}

simd fn copy_out(
  order: [u16],
  edit places: [Place],
  stage: [u8],
  leftovers: [u8],
  edit leftovers_done: Size,
  edit out: [u8],
) -> Size fails Damage {
  var at = 0
  for number in order {
    if number == templates.leftover {
      at += copy_leftover(leftovers, edit leftovers_done, edit out[at..])
      continue
    }

    edit place = places[number]
    row = stage[place.at..Int(place.at) + header_size + copy_size]
    size = Int(row.load_le16(0))
    if at + size + copy_size > out.size { fail :malformed }
    out[at..at + copy_size].copy_from(row[header_size..])
    if size > copy_size {
      from = Int(place.at) + header_size
      for done in copy_size..size by copy_size {
        out[at + done..at + done + copy_size].copy_from(stage[from + done..from + done + copy_size])
      }
    }

    place.at += place.stride
    at += size
  }

  at
}

fn copy_leftover(leftovers: [u8], edit done: Size, edit out: [u8]) -> Size fails Damage {
  line = leftovers[done..].first_items(leftovers[done..].find_or_end('\n') + 1)
  if line.size > out.size { fail :malformed }
  out[..line.size].copy_from(line)
  done += line.size
  line.size
}

// Up to a batch of rows, and where each has been written to. A slot's loop leaves the rows that it
// can't do, which are then written one by one.
type Batch { count: Int, ends: [u32; batch_size] } where 1 <= count <= batch_size

simd fn Renderer.render_batch(edit self, index: Size, count: Int, edit stage: [u8], start: Size)
    fails Damage {
  require 1 <= count <= batch_size

  group = @table.groups[index]
  edit progress = @progress[index]
  (first, stride) = (u32(start + header_size), @places[index + 1].stride)
  var batch = Batch { count, ends: [u32(0); batch_size] }
  for k in 0..batch_size { batch.ends[k] = first +% u32(k) *% stride }
  for chunk in progress.pieces[0] {
    if chunk.size > 0 { batch.add_chunk(chunk, edit stage) }
  }

  for i, slot in group.slots {
    values = @table.values[slot.start + progress.rows_done..][..count.round_up(lanes)]
    piece = progress.pieces[i + 1]
    literal_rows = batch.add_literals(slot, progress.rows_done, edit stage)
    if slot.format is not some(format) {
      batch.add_names(values, @entries[slot.field], @names, piece[0], edit stage)
    } else if format is :decimal(width, places) {
      batch.add_decimals(values, literal_rows, width, places, piece[0], edit stage)
    } else {
      if not (@day is some(day) and day.format == format and day.has(values[0])) {
        @day = Day.of(format, Value.of(values[0]) else fail :malformed)
      }

      batch.add_times(values, literal_rows, format, @day, piece[0], edit stage)
    }

    for chunk in piece[1..] { batch.add_chunk(chunk, edit stage) }
  }

  for k in 0..count {
    row = start + k * Int(stride)
    size = Int(batch.ends[k]) - row - header_size
    if size > group.longest_line { fail :malformed }
    stage.store_le16(row, u16(size))
  }

  progress.rows_done += count
}

inline fn Batch.add_chunk(edit self, chunk: Chunk, edit stage: [u8]) {
  bytes = copy chunk.bytes
  for k in 0..@count {
    end = Int(@ends[k])
    stage[end..end + chunk_size].copy_from(bytes)
    @ends[k] = u32.wrap(end + chunk.size)
  }
}

fn Batch.add_text(edit self, row: Int, text: [u8], edit stage: [u8]) {
  stage[@ends[row]..][..text.size].copy_from(text)
  @ends[row] += u32(text.size)
}

// Returns the rows that have a literal.
inline fn Batch.add_literals(edit self, slot: Slot, first_row: Size, edit stage: [u8]) -> u64 {
  var rows = u64(0)
  for literal in slot.literals[slot.literals.partition_point(it => it.row < first_row)..] {
    if literal.row - first_row >= @count { break }
    @add_text(literal.row - first_row, literal.text, edit stage)
    rows |= u64(1) << (literal.row - first_row)
  }

  rows
}

// Writes the given rows the plain way.
fn Batch.add_formatted(edit self, rows: u64, values: [Int], format: Format, edit stage: [u8])
    fails Damage {
  var token = List<u8>()
  table.each_row(rows, row => {
    token.clear()
    value = Value.of(values[row]) else fail Damage.malformed
    if not format.write(value, edit token) { fail Damage.malformed }
    @add_text(row, token, edit stage)
  })
}

inline fn Batch.add_names(
  edit self,
  indexes: [Int],
  entries: [Entry],
  names: [u8],
  after: Chunk,
  edit stage: [u8],
) fails Damage {
  after_bytes = copy after.bytes
  for k, index in indexes[..@count] {
    entry = entries.get(index) else fail :malformed
    (from, size, end) = (Int(entry.start), Int(entry.size), Int(@ends[k]))
    edit room = stage[end..end + max_value_size + chunk_size]
    room[..chunk_size].copy_from(names[from..from + chunk_size])
    if size > chunk_size {
      for done in chunk_size..size by chunk_size {
        room[done..done + chunk_size].copy_from(names[from + done..from + done + chunk_size])
      }
    }

    room[size..size + chunk_size].copy_from(after_bytes)
    @ends[k] = u32.wrap(end + size + after.size)
  }
}

inline fn Batch.add_decimals(
  edit self,
  values: [Int],
  literal_rows: u64,
  width: formats.Digits,
  places: formats.Digits,
  after: Chunk,
  edit stage: [u8],
) fails Damage {
  var words = [u64(0); batch_size], sizes = [u8(0); batch_size]
  if Decimal.of(width, places) is some(decimal) {
    for at in 0..@count by lanes {
      row = values[at..at + lanes]
      var tokens = [u64(0); lanes], token_sizes = [0; lanes]
      if places == 0 {
        for k in 0..lanes { (tokens[k], token_sizes[k]) = decimal.write_whole(row[k]) }
      } else {
        for k in 0..lanes { (tokens[k], token_sizes[k]) = decimal.write_fraction(row[k]) }
      }

      for k in 0..lanes { words[at + k] = tokens[k] }
      for k in 0..lanes { sizes[at + k] = u8.wrap(token_sizes[k]) }
    }
  }

  odd_rows = masks.bitmask_x64(k => sizes[k] == 0) & table.first_rows(@count) & ~literal_rows
  if odd_rows != 0 {
    @add_formatted(odd_rows, values, :decimal(width, places), edit stage)
  }

  table.each_row(literal_rows, row => { sizes[row] = 0 })

  after_bytes = copy after.bytes
  for k in 0..@count {
    (end, size) = (Int(@ends[k]), Int(sizes[k]))
    edit room = stage[end..end + 256 + chunk_size]
    room.store_le64(0, words[k])
    room[size..size + chunk_size].copy_from(after_bytes)
    @ends[k] = u32.wrap(end + size + after.size)
  }
}

inline fn Batch.add_times(
  edit self,
  values: [Int],
  literal_rows: u64,
  format: Format,
  today: Day?,
  after: Chunk,
  edit stage: [u8],
) fails Damage {
  day = today else {
    @add_formatted(table.first_rows(@count) & ~literal_rows, values, format, edit stage)
    return @add_chunk(after, edit stage)
  }

  var clocks = [u64(0); batch_size], fractions = [u64(0); batch_size], sizes = [u8(0); batch_size]
  token_size = day.date_size + day.time_size()
  for at in 0..@count by lanes {
    row = values[at..at + lanes]
    var clock = [u64(0); lanes], fraction = [u64(0); lanes], token_sizes = [0; lanes]
    for k in 0..lanes {
      (clock[k], fraction[k]) = day.write(row[k])
      token_sizes[k] = if day.has(row[k]) { token_size } else { 0 }
    }

    for k in 0..lanes { clocks[at + k] = clock[k] }
    for k in 0..lanes { fractions[at + k] = fraction[k] }
    for k in 0..lanes { sizes[at + k] = u8.wrap(token_sizes[k]) }
  }

  odd_rows = masks.bitmask_x64(k => sizes[k] == 0) & table.first_rows(@count) & ~literal_rows
  if odd_rows != 0 { @add_formatted(odd_rows, values, format, edit stage) }
  table.each_row(literal_rows, row => { sizes[row] = 0 })

  (date, date_size, after_bytes) = (copy day.date, day.date_size, copy after.bytes)
  for k in 0..@count {
    (end, size) = (Int(@ends[k]), Int(sizes[k]))
    edit room = stage[end..end + 256 + chunk_size]
    room[..16].copy_from(date)
    room.store_le64(date_size, clocks[k])
    room.store_le64(date_size + 8, fractions[k])
    room[size..size + chunk_size].copy_from(after_bytes)
    @ends[k] = u32.wrap(end + size + after.size)
  }
}

// Replaces `log` with the table's. It fails unless the table makes `log_size` bytes.
pub fn restore(block: Table, log_size: Size, edit stage: List<u8>, edit log: List<u8>)
    fails Damage {
  var renderer = Renderer(block), size = 0
  log.grow_to(log_size + copy_size, 0)
  while not renderer.is_done() {
    size += renderer.render(edit stage, edit log[size..log_size + copy_size])
  }

  if size != log_size { fail :malformed }
  log.truncate(log_size)
}

// Whether `restore` would make this log. It takes only a stretch's memory.
pub fn restores_to(block: Table, log: [u8], edit stage: List<u8>, edit stretch: List<u8>) -> Bool
    fails Damage {
  var renderer = Renderer(block), rest = log
  stretch.grow_to(renderer.max_stretch_size(), 0)
  while not renderer.is_done() {
    size = renderer.render(edit stage, edit stretch)
    rest = rest.strip_prefix(stretch[..size]) else return false
  }

  rest.is_empty()
}
