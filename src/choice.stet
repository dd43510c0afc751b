// Guesses which method will pack a block better. A wrong guess only costs time or space, since
// block.stet checks whatever it keeps. The limits come from comparing the two methods on generated
// logs, and changing any of them changes some archives.
import ./bulk/table { Table }
import ./costs { Costs }
import ./formats { Format }
import ./frame { BlockSize }
import ./tokens { Lines }

// A smaller block can't pay for the tables.
pub const min_bulk_size = 1 << 19

// The log has to be mostly templates, with enough values in each slot.
pub fn suits_bulk(block: Table, log_size: BlockSize) -> Bool {
  slot_count = block.groups.sum(group => group.slots.size)
  is_mostly_slots = 8 * block.leftovers.size <= log_size and 3 * block.text_size() <= log_size
  is_mostly_slots and 32 * slot_count <= block.value_count() <= log_size
}

// How much larger a block in bulk may be than the adaptive method's, and still be kept.
//
// `wide` is the limit on size that README.md gives, with a fifth of its 1,000 bytes for one block.
// It's for blocks that earlier releases always kept in bulk, so that only the costly ones changed.
pub table Margin | percent: Int | bytes: Int {
  zero           | 0            | 0
  wide           | 25           | 200
}

// In bulk, a stream has one code for the whole block, and literals and leftover lines get a quick
// coder. The adaptive method follows a log as it changes. These are the signs that it may do much
// better, so a block that shows one is packed both ways. The first that it shows sets the margin.
pub table Doubt    | margin: Margin {
  cheap_items      | :zero
  much_left_over   | :zero
  costly_names     | :zero
  numbers_carry_on | :zero
  many_repeats     | :zero
  costly_order     | :wide
  counter_as_text  | :wide
}

// `spent` is where the block's bytes went in bulk, and `lost_bytes` is about how many of those went
// on numbers that carry on across messages.
pub fn doubt_about(block: Table, spent: Costs, lost_bytes: Int, log_size: BlockSize) -> Doubt? {
  size = spent.total_bytes()
  if size < log_size / 8192 { return none }  // There's next to nothing left to save.

  // An item is a value or a line. The farm takes six bits for each, a fifth of it for names, and so
  // is well clear of these limits.
  bits_per_item = 8 * size / (block.value_count() + block.order.size)
  for doubt in Doubt.all {
    is_shown = match doubt {
      :cheap_items => bits_per_item < 1
      :much_left_over => 5 * (spent.bytes_of(:literals) + spent.bytes_of(:leftovers)) > size
      :costly_names => 3 * spent.bytes_of(:names) > size
      :numbers_carry_on => 8 * lost_bytes > size
      :many_repeats => bits_per_item < 4 and 16 * block.repeat_count() > block.value_count()

      // Nearly all of the block is the order of its lines, at under two bits each. One code pays
      // about a bit a line for a regular order that changes partway, which could be nearly free.
      :costly_order => 8 * spent.bytes_of(:order) > 7 * size and 8 * size < 2 * block.order.size

      // Text takes most of the block, so it's worth a look. A dictionary that's under half the
      // block's size even unpacked can't be the main cause.
      :counter_as_text => 2 * spent.bytes_of(:text) > size
        and block.dictionaries.any(entries => 2 * entries.size > size and counts_up(entries))
    }

    if is_shown { return doubt }
  }

  none
}

// Whether the adaptive method's block has won by enough to replace the one in bulk.
pub fn Doubt.is_borne_out(self, bulk_size: Size, adaptive_size: Size) -> Bool {
  bulk_size > adaptive_size + adaptive_size * @margin.percent / 100 + @margin.bytes
}

// Few enough pairs of neighbors that looking at them takes next to no time.
const sample_size = 32

// A counter may skip, but ids and measurements seldom come this close to the one before.
const max_step = 64

// Whether the entries include a counter. A quarter of the sample is enough, since the counter may
// have given way to something else partway, which is how it comes to be kept as text.
fn counts_up(dictionary: Lines) -> Bool {
  var steps = 0
  for i in 0..sample_size {
    (_, some(rest)) = dictionary[i * dictionary.size / sample_size..].cut('\n') else continue
    (one, some(later)) = rest.cut('\n') else continue
    format = Format.of(one) else continue
    (some(from), some(to)) = (format.read(one), format.read(later.cut('\n').0)) else continue
    steps += Int(from < to <= from + max_step)
  }

  4 * steps >= sample_size
}
