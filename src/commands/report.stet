// Shows the operator where an archive's bytes went.
import unicode
import ../costs { Cost, Costs, Part }

pub fn text(costs: Costs, log_size: Int, template_count: Size) -> Text {
  total = costs.total_bytes()
  ratio = (F64(log_size) / F64(total)).to_fixed(1)
  summary = "{log_size.with_commas()} bytes of log in {total.with_commas()} ({ratio} to 1)\n"

  var parts: List<List<Text>> = [["bytes", "share", "count", "bits each", "part"]]
  for part in Part.all {
    cost = costs.parts[Int(part)]
    if cost != Cost {} { parts.push(row(cost, total, part.title)) }
  }

  var templates: List<List<Text>> = [["bytes", "share", "lines", "bits each", "template"]]
  for (template, cost) in costs.costliest_templates(template_count) {
    templates.push(row(cost, total, template.trim_end().utf8_lossy()))
  }

  "{summary}\n{as_table(parts)}" + if templates.size > 1 { "\n{as_table(templates)}" } else { "" }
}

fn row(cost: Cost, total: Int, title: Str) -> List<Text> {
  share = "{(100.0 * F64(cost.bytes) / F64(total)).to_fixed(1)}%"
  bits_each = if cost.count > 0 {
    (8.0 * F64(cost.bytes) / F64(cost.count)).to_fixed(1)
  } else {
    "-"
  }

  [cost.bytes.with_commas(), share, cost.count.with_commas(), bits_each, title]
}

// This also replaces any control characters that a template brought from the log.
fn as_table(rows: [List<Text>]) -> Text {
  unicode.format_table(rows, [:right, :right, :right, :right, :left])
}
