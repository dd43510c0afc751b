// `report` shows the operator where an archive's bytes went.
import io
import unicode
import ../archive
import ../costs { Cost, Costs, Part }
import ../frame
import ../input { Input }
import ../splitting { Splitter }
import ../unpacking { Unread, each_block, with_crew }

pub fn print(input: Input, template_count: Size) {
  var unread = Unread(input)
  with_crew(edit unread, (edit reader) => {
    (spent, log_size) = add_up(edit reader)
    io.write_stdout(text(spent, log_size, template_count))
  })
}

// Charges each byte of the archive to one part, and also returns the size of its logs.
fn add_up(edit reader: io.Reader) -> (Costs, Int) {
  kind = archive.kind_ahead(edit reader)
  var spent = Costs {}, log_size = 0, splitter = Splitter()
  spent.charge(:framing, Cost { bytes: kind.opening().size })
  each_block(edit reader, unpacked => {
    if kind is :folder and splitter.is_between_batches() {
      spent.charge(:list, Cost { bytes: unpacked.costs.total_bytes() })
    } else {
      log_size += unpacked.log.size
      spent.add(unpacked.costs)
    }

    spent.charge(:framing, Cost { count: 1, bytes: frame.header_size })
    if kind is :folder {
      splitter.split(unpacked.log, portion => {
        spent.charge(:list, Cost { count: Int(portion.is_first()) })
      })
    }
  })

  (spent, log_size)
}

fn text(costs: Costs, log_size: Int, template_count: Size) -> Text {
  total = costs.total_bytes()
  ratio = (F64(log_size) / F64(total)).to_fixed(1)
  summary = "{log_size.with_commas()} bytes of log in {total.with_commas()} ({ratio} to 1)\n"

  var parts: List<List<Text>> = [["bytes", "share", "count", "bits each", "part"]]
  for part in Part.all {
    cost = costs.parts[Int(part)]
    if cost != Cost {} { parts.push(row(cost, total, part.title)) }
  }

  var templates: List<List<Text>> = [["bytes", "share", "lines", "bits each", "template"]]
  for (template, cost) in costs.costliest_templates(template_count) {
    templates.push(row(cost, total, template.trim_end().utf8_lossy()))
  }

  "{summary}\n{as_table(parts)}" + if templates.size > 1 { "\n{as_table(templates)}" } else { "" }
}

fn row(cost: Cost, total: Int, title: Str) -> List<Text> {
  share = "{(100.0 * F64(cost.bytes) / F64(total)).to_fixed(1)}%"
  bits_each = if cost.count > 0 {
    (8.0 * F64(cost.bytes) / F64(cost.count)).to_fixed(1)
  } else {
    "-"
  }

  [cost.bytes.with_commas(), share, cost.count.with_commas(), bits_each, title]
}

// This also replaces any control characters that a template brought from the log.
fn as_table(rows: [List<Text>]) -> Text {
  unicode.format_table(rows, [:right, :right, :right, :right, :left])
}
