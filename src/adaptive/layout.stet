// Writes a block's columns as bytes, and reads them back. These go through one range coder, in
// this order:
//
//   the templates       their number, and for each, its number of slots and its pieces
//   the order of lines  their number, and the template number of each
//   the leftover lines
//   the dictionaries    their number, and the text of each
//   each slot's stream  its kind, and a value for each line that its template has
import ../costs { Cost, Costs, Part }
import ../damage { Damage }
import ../fields { Field }
import ../formats { Format, Value }
import ../frame { BlockSize }
import ../templates { Template }
import ../tokens { Lines }
import ./byte_coder
import ./columns { Columns, Numbers, Stream }
import ./entropy { Decoder, Encoder, NumberModel, Odds, Width }
import ./prediction { Prediction }

// Each byte of a log is in at most one text, and a value gains a newline.
fn text_capacity(log_size: BlockSize) -> byte_coder.Capacity { 2 * log_size }

// The width of a symbol that can be any number up to `largest`.
fn width_for(largest: Size) -> Width { u64(largest).bit_width() }

// What came after a template the last time. If that came twice running, it's likely to again, so
// one bit says whether it does.
type Successor { number: Size = 0, is_steady: Bool = false, odds: Odds = Odds() }

fn Successor.learn(edit self, number: Size) {
  @is_steady = number == @number
  @number = number
}

// What's been learned about a field, from the streams of its earlier slots.
type FieldModel {
  entry_count: Size,
  width: Width,
  entries: List<Odds>,
  differences: NumberModel = NumberModel(),
}

fn FieldModel.new(dictionary: Lines) -> FieldModel {
  entry_count = dictionary.count(byte => byte == '\n')
  width = width_for(max(entry_count - 1, 0))
  FieldModel { entry_count, width, entries: entropy.new_tree(width) }
}

// The archive's format depends on the order of these cases.
type StreamKind = text | names | from_lowest | from_slot | from_field

// What the writer and the reader both learn as they go.
type Models {
  counts: NumberModel = NumberModel(),
  kinds: NumberModel = NumberModel(),
  field_numbers: NumberModel = NumberModel(),
  formats: NumberModel = NumberModel(),
  lowest: NumberModel = NumberModel(),
  codes: NumberModel = NumberModel(),
  fields: List<FieldModel> = [],
}

// Differences within a field look the same in all of its slots. Other codes start afresh.
fn Models.for_codes(edit self, field: Field, kind: Prediction) -> edit NumberModel {
  if kind is :last_in_field { return @fields[field].differences }
  @codes = NumberModel()
  @codes
}

type Writer { encoder: Encoder, texts: byte_coder.Writer, models: Models = Models {} }

pub fn write(block: Columns, log_size: BlockSize) -> List<u8> {
  var writer = Writer { encoder: Encoder(), texts: byte_coder.Writer(text_capacity(log_size)) }
  writer.put_count(block.templates.size)
  for template in block.templates {
    writer.put_count(template.slot_count())
    for piece in template.pieces { writer.put_text(piece) }
  }

  writer.put_order(block.order, block.templates.size)
  writer.put_text(block.leftovers)
  writer.put_count(block.dictionaries.size)
  for dictionary in block.dictionaries {
    writer.put_text(dictionary)
    writer.models.fields.push(FieldModel(dictionary))
  }

  for stream in block.streams { writer.put_stream(stream) }
  (take writer.encoder).finish()
}

fn Writer.put_count(edit self, count: Size) { @encoder.put_number(edit @models.counts, count) }
fn Writer.put_text(edit self, text: [u8]) { @texts.put(edit @encoder, text) }

fn Writer.put_order(edit self, order: [u16], template_count: Size) {
  @put_count(order.size)
  width = width_for(template_count)
  var tree = entropy.new_tree(width), successors = List.filled(template_count + 1, Successor {})
  var previous = templates.leftover
  for number in order {
    edit successor = successors[previous]
    is_expected = successor.is_steady and number == successor.number
    if successor.is_steady { @encoder.put_bit(edit successor.odds, Int(is_expected)) }
    if not is_expected { @encoder.put_symbol(edit tree, width, number) }
    successor.learn(number)
    previous = number
  }
}

fn Writer.put_stream(edit self, stream: Stream) {
  match stream {
    :text(lines) => {
      @put_kind(:text)
      @put_text(lines)
    }
    :names(field, indexes) => {
      @put_kind(:names)
      @put_field(field)
      edit model = @models.fields[field]
      for index in indexes { @encoder.put_symbol(edit model.entries, model.width, index) }
    }
    :numbers(numbers) => @put_numbers(numbers)
  }
}

fn Writer.put_numbers(edit self, numbers: Numbers) {
  match numbers.prediction {
    :lowest(lowest) => {
      @put_kind(:from_lowest)
      @encoder.put_number(edit @models.lowest, prediction.zigzag(lowest))
    }
    :last_in_slot => @put_kind(:from_slot)
    :last_in_field => @put_kind(:from_field)
  }

  @put_field(numbers.field)
  @encoder.put_number(edit @models.formats, numbers.format.id())
  edit model = @models.for_codes(numbers.field, numbers.prediction)
  for code in numbers.codes { @encoder.put_number(edit model, code) }
  if numbers.codes.has(prediction.literal) { @put_text(numbers.literals) }
}

fn Writer.put_kind(edit self, kind: StreamKind) {
  @encoder.put_number(edit @models.kinds, Int(kind))
}

fn Writer.put_field(edit self, field: Field) {
  @encoder.put_number(edit @models.field_numbers, field)
}

// `charged` is how many of the block's bytes are accounted for in `costs`.
type Reader {
  decoder: Decoder,
  texts: byte_coder.Reader,
  models: Models = Models {},
  costs: Costs = Costs {},
  charged: Size = 0,
}

// Returns the columns, and what each part of them took. Every count is checked against the size of
// the log, so a small block can't claim much memory.
pub fn read(bytes: [u8], log_size: BlockSize) -> (Columns, Costs) fails Damage {
  var reader = Reader { decoder: Decoder(bytes), texts: byte_coder.Reader(text_capacity(log_size)) }
  reader.charge(:framing, 0)
  found = List.filled_by(reader.count(templates.max_templates), _ => reader.template())
  reader.charge(:templates, found.size)
  order = reader.order(found.size, log_size)
  reader.charge(:order, order.size)

  var line_counts = List.filled(found.size + 1, Size(0))
  for number in order { line_counts[number] += 1 }

  leftovers = reader.text()
  reader.charge(:leftovers, line_counts[templates.leftover])
  dictionaries = List.filled_by(reader.count(fields.max_fields), _ => reader.text())
  reader.models.fields = dictionaries.map(dictionary => FieldModel(dictionary))
  reader.charge(:dictionaries, reader.models.fields.sum(model => model.entry_count))

  var streams = List<Stream>(), value_count = 0
  for i, template in found {
    line_count = line_counts[i + 1]
    value_count += line_count * template.slot_count()
    if value_count > log_size { fail :malformed }
    start = reader.charged
    for _ in 0..template.slot_count() { streams.push(reader.stream(line_count)) }
    cost = Cost { count: line_count, bytes: reader.charged - start }
    reader.costs.charge_template(template.pieces.join("*".bytes), cost)
  }

  reader.decoder.finish()
  (Columns { templates: found, order, leftovers, dictionaries, streams }, reader.costs)
}

// Charges a part for the bytes that have been read since the last charge. The range coder reads
// four at a time, so a few may go to the part before or after.
fn Reader.charge(edit self, part: Part, count: Int) {
  @costs.charge(part, Cost { count, bytes: @decoder.position - @charged })
  @charged = @decoder.position
}

fn Reader.count(edit self, limit: Int) -> Size fails Damage {
  claim if succeeds { result <= limit }

  @decoder.number_up_to(edit @models.counts, limit)
}

fn Reader.text(edit self) -> List<u8> fails Damage { @texts.text(edit @decoder) }

fn Reader.template(edit self) -> Template fails Damage {
  Template { pieces: List.filled_by(@count(tokens.max_tokens) + 1, _ => @text()) }
}

fn Reader.order(edit self, template_count: Size, log_size: BlockSize) -> List<u16> fails Damage {
  width = width_for(template_count)
  var tree = entropy.new_tree(width), successors = List.filled(template_count + 1, Successor {})
  var order = List<u16>(), previous = 0
  for _ in 0..@count(log_size) {
    edit successor = successors[previous]
    is_expected = successor.is_steady and @decoder.bit(edit successor.odds) == 1
    number = if is_expected { successor.number } else { @decoder.symbol(edit tree, width) }
    if number > template_count { fail :malformed }
    successor.learn(number)
    order.push(u16(number))
    previous = number
  }

  order
}

fn Reader.stream(edit self, size: Size) -> Stream fails Damage {
  match StreamKind.all[@decoder.number_up_to(edit @models.kinds, StreamKind.all.size - 1)] {
    :text => {
      lines = @text()
      @charge(:text, size)
      :text(lines)
    }
    :names => @names(size)
    :from_lowest => {
      lowest = prediction.from_zigzag(@decoder.number(edit @models.lowest))
      @numbers(size, :lowest(Value.of(lowest) else fail :malformed))
    }
    :from_slot => @numbers(size, :last_in_slot)
    :from_field => @numbers(size, :last_in_field)
  }
}

fn Reader.field(edit self) -> Field fails Damage {
  @decoder.number_up_to(edit @models.field_numbers, @models.fields.size - 1)
}

fn Reader.names(edit self, size: Size) -> Stream fails Damage {
  field = @field()
  edit model = @models.fields[field]
  indexes = List.filled_by(size, _ => {
    index = @decoder.symbol(edit model.entries, model.width)
    if index >= model.entry_count { fail Damage.malformed }
    u32(index)
  })

  @charge(:names, size)
  :names(field, indexes)
}

fn Reader.numbers(edit self, size: Size, kind: Prediction) -> Stream fails Damage {
  field = @field()
  format = Format.from_id(@decoder.number(edit @models.formats)) else fail :malformed
  edit model = @models.for_codes(field, kind)
  codes = List.filled_by(size, _ => @decoder.number(edit model))
  literal_count = codes.count(code => code == prediction.literal)
  @charge(Part.of_numbers(format, kind), size - literal_count)
  literals = if literal_count > 0 { @text() } else { [] }
  @charge(:literals, literal_count)
  :numbers(Numbers { field, format, prediction: kind, codes, literals })
}
