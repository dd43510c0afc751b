// Learns the templates in a block.
//
// A line's *pattern* is the line with a 0 for each token that isn't a plain word, and its *shape*
// is the line with a 0 for every token. Most lines have a pattern that's been seen, and go where
// that went. A line with a new one joins the cluster of its shape that shares the most words with
// it, if that's over half of them. A cluster of a few lines or more becomes a template, with a slot
// for each token that isn't the same in all of them.
import ./frame
import ./tokens { Span }

pub const max_templates = 4095
pub const min_lines = 3

// These bound the memory and time that text with no pattern can take. They only affect how well
// it's compressed.
const max_clusters = 1 << 15
const max_patterns = 1 << 16
const max_candidates = 64

// A template's number is one more than its index. This stands for a line that has no template.
pub const leftover: u16 = 0

// The text before each slot, and then the rest of the line, with its newline if it has one.
pub data Template { pieces: List<List<u8>> } where pieces.size >= 1

pub fn Template.slot_count(self) -> Size { @pieces.size - 1 }

// Template n has the slots from `result[n - 1]` up to `result[n]`.
pub fn slot_bounds(templates: [Template]) -> List<Int> {
  var bounds: List<Int> = [0]
  for i, template in templates { bounds.push(bounds[i] + template.slot_count()) }
  bounds
}

pub data Learned {
  templates: List<Template> = [],
  order: List<u16> = [],         // The template number of each line.
  leftovers: List<u8> = [],      // The lines that have no template.
  slots: List<List<Span>> = [],  // The values in the first template's slots, then the second's…
}

// A set of a line's tokens, with a bit for each.
type TokenSet = u64

inline fn each_in(set: TokenSet, visit: fn(Int)) {
  var left = set
  while left != 0 {
    visit(left.trailing_zeros())
    left &= left - 1
  }
}

// `first_token` is an index into the block's tokens.
type Line { span: Span, first_token: u32, cluster: u16? }

// `words` are the plain words of the first line, and `fixed` are the tokens that all lines share.
type Cluster { first: Line, tokens: TokenSet, words: TokenSet, fixed: TokenSet, line_count: Size }

pub type Learner {
  log: [u8],
  spans: List<Span> = [],
  lines: List<Line> = [],
  clusters: List<Cluster> = [],
  by_pattern: Map<List<u8>, u16> = Map(),
  key: List<u8> = [],  // Scratch space for a pattern or a shape.
  by_shape: Map<List<u8>, List<u16>> = Map(),
}

pub fn learn(log: [u8]) -> Learned {
  require log.size <= frame.max_block_size

  var learner = Learner { log }, start = 0
  while start < log.size { start = learner.add_line(start) }
  learner.gather()
}

// These are for a caller that shows the learner only some of a block's lines.

pub fn Learner.new(log: [u8]) -> Learner { Learner { log } }

// Returns the index of the cluster that the line which starts here has joined.
pub fn Learner.place(edit self, start: Int) -> u16? {
  (line, words) = @split_line(start)
  @join(line, @place_shape(line, words))
}

pub fn Learner.cluster_count(self) -> Size { @clusters.size }
pub fn Learner.token_count(self, index: Size) -> u8 { u8(@clusters[index].tokens.count_ones()) }

// Whether a token that's expected to change has been the same in all of the cluster's lines.
pub fn Learner.has_fixed_values(self, index: Size) -> Bool {
  @clusters[index].fixed & ~@clusters[index].words != 0
}

pub fn Learner.template(self, index: Size) -> Template {
  cluster = @clusters[index]
  Template { pieces: @pieces(cluster.first, cluster.tokens & ~cluster.fixed) }
}

// Puts the line that starts here in a cluster, and returns where it ends.
fn Learner.add_line(edit self, start: Int) -> Int {
  (line, words) = @split_line(start)
  @set_key(line, @every_token(line) & ~words)
  var cluster = @by_pattern.get(@key)
  if cluster is none {
    pattern = copy @key
    cluster = @place_shape(line, words)
    if cluster is some(found) and @by_pattern.size < max_patterns { @by_pattern[pattern] = found }
  }

  @lines.push(Line { ..line, cluster: @join(line, cluster) })
  line.span.end
}

// Adds the tokens of the line that starts here. Returns the line, and which are plain words.
inline fn Learner.split_line(edit self, start: Int) -> (Line, TokenSet) {
  log = @log
  newline = start + log[start..].find_or_end('\n')
  first_token = @spans.size
  var words: TokenSet = 0
  tokens.split(log[start..newline], (from, to, is_word) => {
    words |= u64(Int(is_word)) << (@spans.size - first_token)
    @spans.push(Span { start: u32(start + from), end: u32(start + to) })
  })

  span = Span { start: u32(start), end: u32(min(newline + 1, log.size)) }
  (Line { span, first_token: u32(first_token), cluster: none }, words)
}

// These next four are about the latest line.

inline fn Learner.every_token(self, line: Line) -> TokenSet {
  u64.wrap((i128(1) << (@spans.size - Int(line.first_token))) - 1)
}

// Makes the key the line with a 0 for each of the given tokens.
inline fn Learner.set_key(edit self, line: Line, hidden: TokenSet) {
  log = @log
  var from = line.span.start
  @key.clear()
  each_in(hidden, i => {
    token = @token(line, i)
    if token.start == from + 1 { @key.push(log[from]) } else { @key.extend(log[from..token.start]) }
    @key.push('0')
    from = token.end
  })

  @key.extend(log[from..line.span.end])
}

// Chooses a cluster among those of the line's shape, or starts one.
fn Learner.place_shape(edit self, line: Line, words: TokenSet) -> u16? {
  all = @every_token(line)
  @set_key(line, all)
  if @closest_cluster(@key, line, words) is some(index) { return index }
  if @clusters.size == max_clusters { return none }
  @by_shape.get_or_insert(@key, []).push(u16(@clusters.size))
  @clusters.push(Cluster { first: line, tokens: all, words, fixed: all, line_count: 0 })
  u16(@clusters.size - 1)
}

// Returns the cluster that it's given.
inline fn Learner.join(edit self, line: Line, cluster: u16?) -> u16? {
  index = try cluster
  still_fixed = @shared_tokens(@clusters[index], line, @clusters[index].fixed)
  @clusters[index].fixed = still_fixed
  @clusters[index].line_count += 1
  index
}

fn Learner.closest_cluster(self, shape: [u8], line: Line, words: TokenSet) -> u16? {
  var best: u16? = none, best_count = -1
  for index in (try @by_shape.get(shape)).last_items(max_candidates) {
    cluster = @clusters[index]
    count = @shared_tokens(cluster, line, cluster.fixed & cluster.words & words).count_ones()
    if count > best_count and is_similar(count, (cluster.words | words).count_ones()) {
      (best, best_count) = (index, count)
    }
  }

  best
}

fn is_similar(shared_words: Int, all_words: Int) -> Bool {
  2 * shared_words > all_words or all_words == 0
}

// Returns those of the given tokens that the line has in common with the cluster's first line.
inline fn Learner.shared_tokens(self, cluster: Cluster, line: Line, among: TokenSet) -> TokenSet {
  var same = among
  each_in(among, i => {
    if @token(line, i).of(@log) != @token(cluster.first, i).of(@log) { same ^= u64(1) << i }
  })

  same
}

inline fn Learner.token(self, line: Line, i: Int) -> Span { @spans[Int(line.first_token) + i] }

// Returns the parts of a line that are left when the given tokens are cut out.
fn Learner.pieces(self, line: Line, cut: TokenSet) -> List<List<u8>> {
  var pieces = List<List<u8>>(), from = line.span.start
  each_in(cut, i => {
    pieces.push(@log[from..@token(line, i).start])
    from = @token(line, i).end
  })

  pieces.push(@log[from..line.span.end])
  pieces
}

// Where a cluster's lines go.
type Destination { number: u16 = leftover, first_slot: Size = 0, slots: TokenSet = 0 }

// Makes templates of the largest clusters, and deals each line's values out to its slots.
fn Learner.gather(self) -> Learned {
  var learned = Learned {}, destinations = List.filled(@clusters.size, Destination {})
  largest_first = List.filled_by(@clusters.size, i => i).sorted_by(i => -@clusters[i].line_count)
  for index in largest_first.first_items(max_templates) {
    cluster = @clusters[index]
    if cluster.line_count < min_lines { break }
    slots = cluster.tokens & ~cluster.fixed
    learned.templates.push(@template(index))
    destinations[index] = Destination {
      number: u16(learned.templates.size),
      first_slot: learned.slots.size,
      slots,
    }

    learned.slots.grow_by(slots.count_ones(), [])
  }

  for line in @lines {
    destination = if line.cluster is some(index) { destinations[index] } else { Destination {} }
    learned.order.push(destination.number)
    if destination.number == leftover { learned.leftovers.extend(line.span.of(@log)) }
    var slot = destination.first_slot
    each_in(destination.slots, i => {
      learned.slots[slot].push(@token(line, i))
      slot += 1
    })
  }

  learned
}
