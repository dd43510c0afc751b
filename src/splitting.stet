// Splits the blocks of a folder's archive into its logs. The blocks are a batch of the list, then
// the bytes of that batch's logs, and so on, so only one batch is in memory at a time.
import ./damage { Damage }
import ./listing { Entry }

// The bytes of a log from `at` on, as far as one block has them. An empty log has one portion.
pub data Portion { log: read Entry, at: Size, bytes: [u8] }

pub fn Portion.is_first(self) -> Bool { @at == 0 }
pub fn Portion.is_last(self) -> Bool { @at + @bytes.size == @log.size }

pub type Splitter {
  list: listing.Reader = listing.Reader(),
  waiting: List<Entry> = [],  // The batch's unfinished logs, with the next one last.
  at: Size = 0,               // How much of that one has come.
}
  claim if @waiting.last() is some(log) { @at <= log.size } else { @at == 0 }

pub fn Splitter.new() -> Splitter { Splitter {} }

// Whether every log that's been listed is whole. The next block is then a batch, or the end.
pub fn Splitter.is_between_batches(self) -> Bool { @waiting.is_empty() }

pub fn Splitter.split<E>(edit self, block: [u8], visit: fn(Portion) fails E) fails E | Damage {
  var rest = block
  if @is_between_batches() {
    @waiting = @list.read(block)
    @waiting.reverse()
    rest = []
  } else if block.is_empty() {
    fail Damage.bad_list  // This is the archive's end.
  }

  while @waiting.last() is some(log) and (log.size == 0 or not rest.is_empty()) {
    bytes = rest.first_items(log.size - @at)
    visit(Portion { log, at: @at, bytes })
    rest = rest[bytes.size..]
    @at += bytes.size
    if @at == log.size {
      @at = 0
      _ = @waiting.pop()
    }
  }

  if not rest.is_empty() { fail Damage.bad_list }
}
