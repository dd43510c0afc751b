// Where an archive's bytes went.
import ./adaptive/prediction { Prediction }
import ./formats { Format }

pub table Part | title: Str {
  timestamps   | "timestamps"
  counters     | "counters"
  measurements | "other numbers"
  names        | "names and paths"
  dictionaries | "dictionary entries"
  text         | "text values"
  literals     | "literal values"
  templates    | "templates"
  order        | "order of lines"
  leftovers    | "leftover lines"
  stored       | "stored blocks"
  list         | "list of logs"
  framing      | "headers and checksums"
}

pub fn Part.of_numbers(format: Format, prediction: Prediction) -> Part {
  if format is not :decimal(_, _) { return :timestamps }
  if prediction is :lowest(_) { :measurements } else { :counters }
}

// A number of things, and the bytes of the archive that they take up.
pub data Cost { count: Int = 0, bytes: Int = 0 }

pub fn Cost.add(edit self, more: Cost) {
  @count += more.count
  @bytes += more.bytes
}

pub data Costs {
  parts: List<Cost> = List.filled(Part.all.size, Cost {}),

  // Each template's lines and the bytes of its streams, by its text with a * for each slot.
  templates: Map<List<u8>, Cost> = Map(),
}

pub fn Costs.charge(edit self, part: Part, cost: Cost) { @parts[Int(part)].add(cost) }

pub fn Costs.bytes_of(self, part: Part) -> Int { @parts[Int(part)].bytes }
pub fn Costs.total_bytes(self) -> Int { @parts.sum(cost => cost.bytes) }

// These keep the memory for an archive's templates from growing with its size.
const max_text_size = 200
const max_templates = 20_000

pub fn Costs.charge_template(edit self, text: [u8], cost: Cost) {
  claim @templates.size <= max_templates

  @templates.get_or_insert(text.first_items(max_text_size), Cost {}).add(cost)
  if @templates.size > max_templates {
    @templates = Map.of_pairs(@costliest_templates(max_templates / 2))
  }
}

pub fn Costs.costliest_templates(self, count: Size) -> List<(List<u8>, Cost)> {
  claim result.size <= count

  var all = @templates.map((text, cost) => (copy text, cost))
  all.sort_by(((_, cost)) => -cost.bytes)
  all.truncate(count)
  all
}

pub fn Costs.add(edit self, more: Costs) {
  for part in Part.all { @charge(part, more.parts[Int(part)]) }
  for text, cost in more.templates { @charge_template(text, cost) }
}
