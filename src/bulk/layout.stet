// Writes a block's table as bits, and reads it back. These come in order:
//
//   the templates       their number, their numbers of slots, their longest lines and their pieces
//   the order of lines
//   the leftover lines
//   the dictionaries    their number, their sizes, the text of the recurring ones, and the others'
//   the slots           the different ways in which they're coded, and each one's way
//   the literals        their number, slots, rows and text
//   the streams         in the order of their first slots
import ../costs { Cost, Costs, Part }
import ../damage { Damage }
import ../fields { Field }
import ../formats { Format }
import ../frame { BlockSize }
import ../templates { Template }
import ../tokens { Lines }
import ../versions { Version }
import ./bits
import ./codings { Coding, Column }
import ./order
import ./sorting { max_line_size }
import ./streams
import ./table { Group, Literal, Slot, Table, lanes, max_value_size }
import ./texts

// A slot's way is its field if it shares a stream, above its format's id and its coding.
fn way_of(slot: Slot, coding: Coding) -> Int {
  field = if coding is :names | :field_steps { slot.field } else { 0 }
  (field << 12) | ((slot.format?.id() else 0) << 2) | Int(coding)
}

fn from_way(way: Int, field_count: Size, start: Size) -> (Slot, Coding) fails Damage {
  field = Field.of(way >> 12) else fail :malformed
  if field >= field_count { fail :malformed }
  coding = Coding.all[way & 3]
  if coding is :names { return (Slot { field, format: none, start }, coding) }
  format = Format.from_id((way >> 2) & 1023) else fail :malformed
  (Slot { field, format, start }, coding)
}

// The columns that go in one stream, and what the report calls each.
type Bundle { coding: Coding, field: Field, columns: List<Column> = [], parts: List<Part> = [] }

fn Bundle.size(self) -> Size { @columns.sum(column => column.size) }

fn bundles_of(groups: [Group], coding_of: [Coding], field_count: Size) -> List<Bundle> {
  var bundles = List<Bundle>(), shared: List<Size?> = List.filled(2 * field_count, none), done = 0
  for i, group in groups {
    for slot in group.slots {
      coding = coding_of[done]
      done += 1
      var index = bundles.size
      if coding is :names | :field_steps {
        edit first = shared[2 * slot.field + Int(coding is :names)]
        index = first else index
        first = index
      }

      if index == bundles.size { bundles.push(Bundle { coding, field: slot.field }) }
      bundles[index].parts.push(part_of(slot.format, coding))
      bundles[index].columns.push(Column {
        number: i + 1,
        start: slot.start,
        size: group.row_count,
      })
    }
  }

  bundles.retain(bundle => bundle.size() > 0)
  bundles
}

// If over half of a field's names are new, the report calls them text.
fn text_fields(block: Table, bundles: [Bundle]) -> List<Bool> {
  var is_text = List.filled(block.dictionaries.size, false)
  for bundle in bundles {
    if bundle.coding is not :names { continue }
    is_text[bundle.field] = 2 * line_count(block.dictionaries[bundle.field]) > bundle.size()
  }

  is_text
}

simd fn line_count(lines: [u8]) -> Size { lines.count(byte => byte == '\n') }

// Returns `start` with the table after it. `codes` is scratch space.
pub fn write(take start: List<u8>, block: Table, edit codes: List<Int>) -> List<u8> {
  tip = bits.Tip { size: start.size }
  var writer = bits.Writer { bytes: start, tip }, text_writer = texts.Writer()
  writer.put_count(block.groups.size)
  streams.put(edit writer, block.groups.map(group => group.slots.size), :amounts)
  streams.put(edit writer, block.groups.map(group => group.longest_line), :amounts)
  text_writer.put(
    edit writer,
    block.groups.flat_map(group => group.template.pieces.join("\n".bytes)),
  )
  order.put(edit writer, block.order, block.groups.size, edit codes)
  text_writer.put(edit writer, block.leftovers)

  coding_of = codings.choose(block)
  bundles = bundles_of(block.groups, coding_of, block.dictionaries.size)
  put_dictionaries(edit writer, edit text_writer, block, text_fields(block, bundles))
  put_slots(edit writer, edit text_writer, block.groups, coding_of)
  for bundle in bundles {
    codes.grow_to(bundle.size(), 0)
    put_bundle(edit writer, block, bundle, edit codes[..bundle.size()])
  }

  writer.finish()
}

fn put_dictionaries(
  edit writer: bits.Writer,
  edit text_writer: texts.Writer,
  block: Table,
  is_text: [Bool],
) {
  writer.put_count(is_text.size)
  sizes = List.filled_by(is_text.size, i => 2 * block.dictionaries[i].size + Int(is_text[i]))
  streams.put(edit writer, sizes, :amounts)
  for wanted in [false, true] {
    var text = List<u8>()
    for i, dictionary in block.dictionaries {
      if is_text[i] == wanted { text.extend(dictionary) }
    }

    text_writer.put(edit writer, text)
  }
}

fn put_slots(
  edit writer: bits.Writer,
  edit text_writer: texts.Writer,
  groups: [Group],
  coding_of: [Coding],
) {
  var ways = Map<Int, Int>(), indexes = List<Int>()
  var literal_slots = List<Int>(), literal_rows = List<Int>(), literals = List<u8>()
  for group in groups {
    for slot in group.slots {
      for literal in slot.literals {
        literal_slots.push(indexes.size)
        literal_rows.push(literal.row)
        tokens.add_line(edit literals, literal.text)
      }

      indexes.push(ways.get_or_insert(way_of(slot, coding_of[indexes.size]), ways.size))
    }
  }

  writer.put_count(ways.size)
  streams.put(edit writer, ways.keys(), :amounts)
  streams.put(edit writer, indexes, :labels)
  writer.put_count(literal_slots.size)
  for positions in [literal_slots[..], literal_rows[..]] {
    steps = List.filled_by(positions.size, i => positions[i] - (positions.get(i - 1) else 0))
    streams.put(edit writer, steps, :differences)
  }

  text_writer.put(edit writer, literals)
}

fn put_bundle(edit writer: bits.Writer, block: Table, bundle: Bundle, edit codes: [Int]) {
  column = block.values[bundle.columns[0].start..][..bundle.columns[0].size]
  match bundle.coding {
    :amounts => return streams.put(edit writer, column, :amounts)
    :names => {
      codings.to_name_codes(block.values, bundle.columns, edit codes)
      return streams.put(edit writer, codes, :labels)
    }
    :slot_steps => codings.to_slot_steps(column, edit codes)
    :field_steps => codings.to_field_steps(block, bundle.columns, edit codes)
  }

  writer.put_int(codes[0])
  streams.put(edit writer, codes[1..], :differences)
}

// `charged` is how many of the block's bytes are accounted for in `costs`.
type Reader {
  bits: bits.Reader,
  log_size: BlockSize,
  history: List<u8> = [],
  costs: Costs = Costs {},
  charged: Size = 0,
}

// Returns the table, and what each part of it took. Every count is checked against the size of the
// log, so a small block can't claim much memory. `values` is only passed for its memory.
pub fn read(
  bytes: [u8],
  log_size: BlockSize,
  version: Version,
  take values: List<Int>,
  edit codes: List<Int>,
) -> (Table, Costs) fails Damage {
  var reader = Reader { bits: bits.Reader { bytes, version }, log_size }
  var groups = reader.groups()
  _ = reader.charge(:templates, groups.size)
  (lines, line_counts) = order.read(edit reader.bits, groups.size, log_size, edit codes)
  _ = reader.charge(:order, lines.size)
  for i, edit group in groups { group.row_count = line_counts[i + 1] }
  if groups.sum(group => group.row_count * group.template.slot_count()) > log_size {
    fail :malformed
  }

  leftovers = reader.text()
  _ = reader.charge(:leftovers, line_counts[templates.leftover])
  (dictionaries, text_shares) = reader.dictionaries()
  coding_of = reader.slots(edit groups, dictionaries.size)

  var block = Table { groups, order: lines, leftovers, dictionaries, values }
  value_count = block.groups.sum(group => (group.row_count + lanes) * group.slots.size)
  table.make_room(edit block.values, value_count)
  var spent = List.filled(block.groups.size + 1, 0)
  for bundle in bundles_of(block.groups, coding_of, block.dictionaries.size) {
    size = bundle.size()
    codes.grow_to(size, 0)
    read_bundle(edit reader.bits, edit block, bundle, edit codes[..size])
    text_share = if bundle.coding is :names { text_shares[bundle.field] } else { none }
    stream_bytes = reader.take_uncharged()
    for i, share in bundle.shares_of(stream_bytes) {
      part = if text_share is none { bundle.parts[i] } else { Part.text }
      reader.costs.charge(part, Cost { count: bundle.columns[i].size, bytes: share })
    }

    for i, share in bundle.shares_of(stream_bytes + (text_share else 0)) {
      spent[bundle.columns[i].number] += share
    }
  }

  reader.bits.finish()
  reader.costs.charge(:framing, Cost { bytes: bytes.size - reader.charged })
  for i, group in block.groups {
    cost = Cost { count: group.row_count, bytes: spent[i + 1] }
    reader.costs.charge_template(group.template.pieces.join("*".bytes), cost)
  }

  (block, take reader.costs)
}

fn part_of(format: Format?, coding: Coding) -> Part {
  Part.of_numbers(
    format else return :names,
    if coding is :amounts { :lowest(0) } else { :last_in_slot },
  )
}

// Divides a stream's bytes among its columns, by their numbers of values.
fn Bundle.shares_of(self, bytes: Int) -> List<Int> {
  size = @size()
  var values_before = 0, bytes_before = 0
  @columns.map(column => {
    values_before += column.size
    bytes_so_far = bytes * values_before / size
    bytes_so_far - replace(edit bytes_before, bytes_so_far)
  })
}

// Returns how many bytes have been read since the last charge. The caller has to charge them.
fn Reader.take_uncharged(edit self) -> Int {
  bytes = @bits.position / 8 - @charged
  @charged += bytes
  bytes
}

// Charges one part for all of those, and returns their number.
fn Reader.charge(edit self, part: Part, count: Int) -> Int {
  bytes = @take_uncharged()
  @costs.charge(part, Cost { count, bytes })
  bytes
}

fn Reader.text(edit self) -> List<u8> fails Damage {
  start = @history.size
  texts.read(edit @bits, edit @history, 2 * @log_size)
  copy @history[start..]
}

// Reads numbers from 0 to `limit`.
fn Reader.sizes(edit self, count: Size, limit: Int) -> List<Int> fails Damage {
  sizes = streams.read_list(edit @bits, count)
  if sizes.any(size => not 0 <= size <= limit) { fail :malformed }
  sizes
}

// Returns the line that starts at `at`, without its newline, and moves past it.
fn cut_line(text: [u8], edit at: Size) -> [u8] fails Damage {
  from text

  rest = text[at..]
  size = rest.find('\n') else fail :malformed
  at += size + 1
  rest[..size]
}

// The groups have no slots or rows yet.
fn Reader.groups(edit self) -> List<Group> fails Damage {
  slot_counts = @sizes(@bits.count(templates.max_templates), tokens.max_tokens)
  longest_lines = @sizes(slot_counts.size, max_line_size)
  text = @text()
  var at: Size = 0
  List.filled_by(slot_counts.size, i => {
    var pieces = List.filled_by(slot_counts[i] + 1, _ => copy cut_line(text, edit at))
    pieces[slot_counts[i]].push('\n')
    if pieces.sum(piece => piece.size) > max_line_size { fail Damage.malformed }
    Group { template: Template { pieces }, slots: [], row_count: 0, longest_line: longest_lines[i] }
  })
}

// Also returns the share of the bytes that each field has, if it's one whose names are text.
fn Reader.dictionaries(edit self) -> (List<Lines>, List<Int?>) fails Damage {
  sizes = @sizes(@bits.count(fields.max_fields), 4 * @log_size + 1)
  var dictionaries = List.filled(sizes.size, List<u8>())
  var shares: List<Int?> = List.filled(sizes.size, none)
  for is_text in [false, true] {
    text = @text()
    entry_count = if is_text { 0 } else { line_count(text) }
    bytes = @charge(if is_text { :text } else { :dictionaries }, entry_count)
    var at = 0
    for field, size in sizes {
      if size % 2 != Int(is_text) { continue }
      dictionaries[field] = text.slice(at, at + size / 2) else fail :malformed
      at += size / 2
      if is_text { shares[field] = bytes * (size / 2) / max(text.size, 1) }
    }
  }

  (dictionaries, shares)
}

// Gives the groups their slots, and returns the coding of each.
fn Reader.slots(edit self, edit groups: [Group], field_count: Size) -> List<Coding> fails Damage {
  slot_count = groups.sum(group => group.template.slot_count())
  ways = streams.read_list(edit @bits, @bits.count(slot_count))
  indexes = @sizes(slot_count, ways.size - 1)
  _ = @charge(:templates, 0)

  literal_count = @bits.count(@log_size)
  var literal_slots = streams.read_list(edit @bits, literal_count)
  var literal_rows = streams.read_list(edit @bits, literal_count)
  codings.from_slot_steps(edit literal_slots)
  codings.from_slot_steps(edit literal_rows)
  literals = @text()
  _ = @charge(:literals, literal_count)

  var coding_of = List<Coding>(), start = 0, literals_done = 0, at: Size = 0
  for edit group in groups {
    for _ in 0..group.template.slot_count() {
      var (slot, coding) = from_way(ways[indexes[coding_of.size]], field_count, start)
      while literal_slots.get(literals_done) == coding_of.size {
        (row, text) = (literal_rows[literals_done], cut_line(literals, edit at))
        is_in_order = (slot.literals.last()?.row else -1) < row < group.row_count
        if not is_in_order or text.size > max_value_size or coding is :names { fail :malformed }
        slot.literals.push(Literal { row, text })
        literals_done += 1
      }

      // A literal's stand-in isn't a value of its own.
      @costs.charge(part_of(slot.format, coding), Cost { count: -slot.literals.size })
      group.slots.push(slot)
      coding_of.push(coding)
      start += group.row_count + lanes
    }
  }

  if literals_done < literal_count { fail :malformed }
  coding_of
}

fn read_bundle(edit reader: bits.Reader, edit block: Table, bundle: Bundle, edit codes: [Int])
    fails Damage {
  (start, end) = (bundle.columns[0].start, bundle.columns[0].start + bundle.columns[0].size)
  match bundle.coding {
    :amounts => streams.read(edit reader, edit block.values[start..end])
    :names => {
      streams.read(edit reader, edit codes)
      codings.from_name_codes(edit block.values, bundle.columns, codes)
    }
    :slot_steps => {
      read_steps(edit reader, edit block.values[start..end])
      codings.from_slot_steps(edit block.values[start..end])
    }
    :field_steps => {
      if bundle.columns.chunks_by(column => column.number).size < bundle.columns.size
          or not codings.is_common(codes.size, block.order.size) {
        fail :malformed
      }

      read_steps(edit reader, edit codes)
      codings.from_field_steps(edit block, bundle.columns, codes)
    }
  }
}

fn read_steps(edit reader: bits.Reader, edit steps: [Int]) fails Damage {
  steps[0] = reader.int()
  streams.read(edit reader, edit steps[1..])
}
