// Writes the order of a block's lines. Some templates are nearly always followed by the same one,
// their *successor*. The lines after those have a stream of their own, in which 0 is as expected.
import ../damage { Damage }
import ../frame { max_block_size }
import ../templates { max_templates }
import ./bits { Reader, Writer }
import ./streams

// Successors are looked for in this many stretches of lines, from all over the block.
const stretch_count = 64
const stretch_size = 128

// One more than a template number, or 0 for none.
type Successor = u16

// `leader` is ahead in a running vote on what follows a template, so it wins if it has a majority.
type Tally { last: u16 = 0, leader: u16 = 0, lead: Int = 0, repeats: Int = 0, count: Int = 0 }

fn find_successors(order: [u16], template_count: Size) -> List<Successor> {
  var tallies = List.filled(template_count + 1, Tally {})
  for part in order.chunks(max(order.size / stretch_count, stretch_size)) {
    for i in 1..min(part.size, stretch_size) {
      edit tally = tallies[part[i - 1]]
      tally.leader = if tally.lead == 0 { part[i] } else { tally.leader }
      tally.lead += 2 * Int(part[i] == tally.leader) - 1
      tally.repeats += Int(part[i] == tally.last)
      tally.count += 1
      tally.last = part[i]
    }
  }

  tallies.map(tally => if 2 * tally.repeats > tally.count { tally.leader + 1 } else { 0 })
}

// Here and in `read`, `codes` is scratch space.
pub fn put(edit writer: Writer, order: [u16], template_count: Size, edit codes: List<Int>) {
  successors = find_successors(order, template_count)
  codes.grow_to(order.size, 0)

  // One stream fills the space from its start, and the other from its end.
  edit both = codes[..order.size]
  var free_end = 0, following_start = order.size, expected: Successor = 0
  for number in order {
    if expected == 0 {
      both[free_end] = number
      free_end += 1
    } else {
      following_start -= 1
      both[following_start] = if number + 1 == expected { 0 } else { number + 1 }
    }

    expected = successors[number]
  }

  both[following_start..].reverse()
  streams.put(edit writer, successors.map(successor => Int(successor)), :labels)
  for stream in [both[..free_end], both[free_end..]] {
    writer.put_count(stream.size)
    streams.put(edit writer, stream, :labels)
  }
}

// Also returns how many lines have each template number.
pub fn read(
  edit reader: Reader,
  template_count: Size,
  max_lines: Size,
  edit codes: List<Int>,
) -> (List<u16>, List<u32>) fails Damage {
  require template_count <= max_templates, max_lines <= max_block_size

  claim never panics except ["deep recursion"]
  claim terminates

  successors = streams.read_list(edit reader, template_count + 1)
  free_count = reader.count(max_lines)
  codes.grow_to(free_count, 0)
  streams.read(edit reader, edit codes[..free_count])
  line_count = free_count + reader.count(max_lines - free_count)
  codes.grow_to(line_count, 0)
  streams.read(edit reader, edit codes[free_count..line_count])
  (free, following) = (codes[..free_count], codes[free_count..line_count])
  var order = List.filled(line_count, u16(0))
  var counts = List.filled(successors.size, u32(0))
  var free_done = 0, following_done = 0, expected = 0
  for i, edit line in order {
    invariant every count in counts { count <= i }

    var number = 0
    if expected == 0 {
      number = free.get(free_done) else fail :malformed
      free_done += 1
    } else {
      code = following.get(following_done) else fail :malformed
      number = (if code == 0 { expected } else { code }) -% 1
      following_done += 1
    }

    expected = successors.get(number) else fail :malformed
    counts[number] += 1
    line = u16(number)
  }

  (order, counts)
}
