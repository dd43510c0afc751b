// Writes a block's columns as bytes, and reads them back. These go through one range coder, in
// this order:
//
//   the templates       their number, and for each, its number of slots and its pieces
//   the order of lines  their number, and the template number of each
//   the leftover lines
//   each slot's stream  whose length is the number of lines that its template has
import ./byte_coder
import ./columns { Columns, Stream }
import ./damage { Damage }
import ./entropy { Decoder, Encoder, NumberModel, Odds, Width }
import ./frame { BlockSize }
import ./templates { Template }
import ./tokens

// Each byte of a log is in at most one text, and a value gains a newline.
fn text_capacity(log_size: BlockSize) -> byte_coder.Capacity { 2 * log_size }

// The width of a symbol that can be any number up to `largest`.
fn width_for(largest: BlockSize) -> Width { u64(largest).bit_width() }

// What came after a template the last time. If that came twice running, it's likely to again, so
// one bit says whether it does.
type Successor { number: Size = 0, is_steady: Bool = false, odds: Odds = Odds() }

fn Successor.learn(edit self, number: Size) {
  @is_steady = number == @number
  @number = number
}

type Writer { encoder: Encoder, texts: byte_coder.Writer, counts: NumberModel = NumberModel() }

pub fn write(block: Columns, log_size: BlockSize) -> List<u8> {
  var writer = Writer { encoder: Encoder(), texts: byte_coder.Writer(text_capacity(log_size)) }
  writer.put_count(block.templates.size)
  for template in block.templates {
    writer.put_count(template.slot_count())
    for piece in template.pieces { writer.put_text(piece) }
  }

  writer.put_order(block.order, block.templates.size)
  writer.put_text(block.leftovers)
  for stream in block.streams { writer.put_stream(stream) }
  (take writer.encoder).finish()
}

fn Writer.put_count(edit self, count: Size) { @encoder.put_number(edit @counts, count) }
fn Writer.put_text(edit self, text: [u8]) { @texts.put(edit @encoder, text) }

fn Writer.put_order(edit self, order: [u16], template_count: Size) {
  @put_count(order.size)
  width = width_for(template_count)
  var tree = entropy.new_tree(width), successors = List.filled(template_count + 1, Successor {})
  var previous = templates.leftover
  for number in order {
    edit successor = successors[previous]
    is_expected = successor.is_steady and number == successor.number
    if successor.is_steady { @encoder.put_bit(edit successor.odds, Int(is_expected)) }
    if not is_expected { @encoder.put_symbol(edit tree, width, number) }
    successor.learn(number)
    previous = number
  }
}

fn Writer.put_stream(edit self, stream: Stream) {
  match stream {
    :text(lines) => @put_text(lines)
  }
}

type Reader { decoder: Decoder, texts: byte_coder.Reader, counts: NumberModel = NumberModel() }

// Every count is checked against the size of the log, so a small block can't claim much memory.
pub fn read(bytes: [u8], log_size: BlockSize) -> Columns fails Damage {
  var reader = Reader { decoder: Decoder(bytes), texts: byte_coder.Reader(text_capacity(log_size)) }
  found = List.filled_by(reader.count(templates.max_templates), _ => reader.template())
  order = reader.order(found.size, log_size)
  leftovers = reader.text()

  var line_counts = List.filled(found.size + 1, 0)
  for number in order { line_counts[number] += 1 }

  var streams = List<Stream>(), value_count = 0
  for i, template in found {
    value_count += line_counts[i + 1] * template.slot_count()
    if value_count > log_size { fail :malformed }
    for _ in 0..template.slot_count() { streams.push(reader.stream()) }
  }

  reader.decoder.finish()
  Columns { templates: found, order, leftovers, streams }
}

fn Reader.count(edit self, limit: Int) -> Size fails Damage {
  claim if succeeds { result <= limit }

  @decoder.number_up_to(edit @counts, limit)
}

fn Reader.text(edit self) -> List<u8> fails Damage { @texts.text(edit @decoder) }

fn Reader.template(edit self) -> Template fails Damage {
  Template { pieces: List.filled_by(@count(tokens.max_tokens) + 1, _ => @text()) }
}

fn Reader.order(edit self, template_count: Size, log_size: BlockSize) -> List<u16> fails Damage {
  width = width_for(template_count)
  var tree = entropy.new_tree(width), successors = List.filled(template_count + 1, Successor {})
  var order = List<u16>(), previous = 0
  for _ in 0..@count(log_size) {
    edit successor = successors[previous]
    is_expected = successor.is_steady and @decoder.bit(edit successor.odds) == 1
    number = if is_expected { successor.number } else { @decoder.symbol(edit tree, width) }
    if number > template_count { fail :malformed }
    successor.learn(number)
    order.push(u16(number))
    previous = number
  }

  order
}

fn Reader.stream(edit self) -> Stream fails Damage { :text(@text()) }
