// Turns a block into columns, choosing how each slot is coded.
import ./columns { Columns, Lines, Stream }
import ./templates { Learned }
import ./tokens { Span }

pub fn to_columns(log: [u8]) -> Columns {
  Learned { templates: found, order, leftovers, slots } = take templates.learn(log)
  streams = slots.map(values => Stream.text(as_lines(log, values)))
  Columns { templates: found, order, leftovers, streams }
}

fn as_lines(log: [u8], values: [Span]) -> Lines {
  var lines = List<u8>()
  for value in values {
    lines.extend(value.of(log))
    lines.push('\n')
  }

  lines
}
