// A simulated render farm, which gives the compressor a night's log to work on.
//
// Each line of chatter.txt is a weight and a message. `{name}` is a field, and `<a|b>` makes one
// message for each choice. A message with + for its weight always follows the one above it.
import random
import time

const chatter_text: Str = embed "chatter.txt"
const chatter = parse_chatter(chatter_text)

const node_count = 160
const active_job_count = 24
const dusk_ms = 1_799_172_000_000  // 2027-01-05 at 18:00 UTC

const shows: [Str] = ["aurora", "kraken", "tin_fox"]
const artists: [Str] = ["amara", "bo", "chen", "dagny", "emeka", "farah", "goran", "hana", "zoë"]

const assets: [Str] = [
  "airship", "anchor", "barnacle", "bridge", "cliff", "dragon", "fern", "fox", "glacier", "harbor",
  "hero_cape", "kelp", "lantern", "lighthouse", "market", "moss", "pine", "rigging", "tentacle",
]

type Field =
  | artist
  | asset
  | bucket
  | deadline
  | digit
  | drift
  | elapsed
  | frame
  | hash
  | heat
  | job
  | large
  | load
  | megabytes
  | ms
  | new_job
  | next_frame
  | percent
  | ratio
  | seconds
  | shot
  | small
  | traffic
  | version
  | waiting

type Part = words(Text) | field(Field)
type Message { parts: List<Part> }

// Messages that a node says one after another. Each has a list of wordings to choose from.
type Topic { messages: List<List<Message>> }

// A topic has as many places in `lottery` as its weight.
type Chatter { topics: List<Topic>, lottery: List<u16> }

fn parse_chatter(text: Str) -> Chatter {
  var topics = List<Topic>(), lottery = List<u16>()
  for line in text.lines() {
    (weight, some(message)) = line.cut(' ') else panic("a line of chatter has a weight")
    if weight != "+" {
      lottery.grow_by(weight.to_int() else panic("a weight is a number"), u16(topics.size))
      topics.push(Topic { messages: [] })
    }

    topics[topics.size - 1].messages.push(wordings(message).map(parse_message))
  }

  Chatter { topics, lottery }
}

fn wordings(message: Str) -> List<Text> {
  (before, some(rest)) = message.cut('<') else return [message]
  (choices, some(after)) = rest.cut('>') else return [message]
  endings = wordings(after)
  choices.split('|').list().flat_map(choice => endings.map(ending => "{before}{choice}{ending}"))
}

fn parse_message(text: Text) -> Message {
  var parts = List<Part>()
  for i, piece in text.split_in(ascii_set(`{}`)) {
    parts.push(
      if i % 2 == 0 {
        :words(piece)
      } else {
        :field(Field.from_name(piece) else panic("there's no field named {piece}"))
      }
    )
  }

  Message { parts }
}

type Job { id: Int, shot: Text, artist: Text, version: Int, last_frame: Int }
type Node { job_index: Int, frame: Int = 1001, bucket: Int = 0, traffic: Int = 0 }

pub type Farm {
  rng: random.Rng,
  now_ms: Int = dusk_ms,
  line_number: Int = 0,
  last_job_id: Int = 48_000,
  waiting: Int = 5000,
  jobs: List<Job> = [],
  nodes: List<Node>,
}

// Farms with the same seed write the same log.
pub fn Farm.new(seed: Int) -> Farm {
  nodes = List.filled_by(node_count, i => Node { job_index: i % active_job_count })
  var farm = Farm { rng: random.new(seed), nodes }
  for _ in 0..active_job_count { farm.jobs.push(farm.new_job()) }
  farm
}

// Passes exactly `size` bytes to `add`, so the log usually stops partway through a line.
pub fn write_log<E>(size: Size, seed: Int, add: fn([u8]) fails E) fails E {
  var farm = Farm(seed), buffer = List<u8>(), left = size
  while left > 0 {
    buffer.clear()
    while buffer.size < min(left, 1 << 16) { farm.write_topic(edit buffer) }
    buffer.truncate(left)
    add(buffer)
    left -= buffer.size
  }
}

fn Farm.new_job(edit self) -> Job {
  @last_job_id += 1
  show = shows[@rng.below(shows.size)]
  sequence = (10 * @rng.between(1, 12)).zero_pad(3)
  shot = (10 * @rng.between(1, 40)).zero_pad(4)
  Job {
    id: @last_job_id,
    shot: "/shows/{show}/sq{sequence}/sh{shot}",
    artist: artists[@rng.below(artists.size)],
    version: @rng.between(1, 40),
    last_frame: 1000,
  }
}

fn Farm.write_topic(edit self, edit out: List<u8>) {
  node = @rng.below(node_count)
  topic = chatter.topics[chatter.lottery[@rng.below(chatter.lottery.size)]]
  for choices in topic.messages {
    @now_ms += @rng.below(1 << @rng.between(3, 9))
    @line_number += 1
    start = out.size
    out.extend(time.format_ms(Moment.from_ms(@now_ms)))
    out.extend(" #{@line_number} node-{(node + 1).zero_pad(3)} ")
    for part in choices[@rng.below(choices.size)].parts {
      match part {
        :words(words) => out.extend(words)
        :field(field) => @write_field(field, node, edit out)
      }
    }

    if @rng.below(2000) == 0 { @make_a_mess(start, edit out) }
    out.push('\n')
  }
}

fn Farm.write_field(edit self, field: Field, node_index: Int, edit out: List<u8>) {
  if field is :new_job {
    submitted = @new_job()
    @jobs[@nodes[node_index].job_index] = submitted
  }

  edit node = @nodes[node_index]
  edit job = @jobs[node.job_index]
  edit rng = @rng
  match field {
    :artist => out.extend(job.artist)
    :asset => out.extend(assets[rng.below(assets.size)])
    :bucket => {
      node.bucket = node.bucket % 240 + 1
      out.extend("{node.bucket}")
    }
    :deadline => out.extend(time.format_ms(Moment.from_ms(@now_ms) + 30m))
    :digit => out.extend("{rng.between(1, 6)}")
    :drift => out.extend("{rng.between(-40, 40)}")
    :elapsed =>
      out.extend("0{rng.below(3)}:{rng.below(60).zero_pad(2)}:{rng.below(60).zero_pad(2)}")
    :frame => out.extend("{node.frame}")
    :hash => out.extend(rng.below(1 << 48).hex(12))
    :heat => out.extend("{rng.between(55, 70) + rng.below(20)}")
    :job | :new_job => out.extend("{job.id}")
    :large => out.extend("{rng.below(1 << rng.between(16, 27))}")
    :load => out.extend("{rng.below(64)}.{rng.below(10)}")
    :megabytes => out.extend("{rng.between(2000, 9000) + rng.below(7000)}")
    :ms => out.extend("{rng.below(1 << rng.between(4, 11))}")
    :next_frame => {
      job.last_frame += 1
      (node.frame, node.bucket) = (job.last_frame, 0)
      out.extend("{node.frame}")
    }
    :percent => out.extend("{rng.between(1, 100)}")
    :ratio => out.extend("0.{rng.below(1000).zero_pad(3)}")
    :seconds => out.extend("{rng.below(1 << rng.below(5))}.{rng.below(100).zero_pad(2)}")
    :shot => out.extend(job.shot)
    :small => out.extend("{1 + rng.below(1 << rng.between(2, 6))}")
    :traffic => {
      node.traffic += rng.below(1 << 20)
      out.extend("{node.traffic}")
    }
    :version => out.extend(job.version.zero_pad(3))
    :waiting => {
      @waiting = (@waiting + rng.between(-5, 5)).abs()
      out.extend("{@waiting}")
    }
  }
}

type Mess = odd_spacing | leading_zeros | oversized_number | carriage_return | junk | traceback

// Spoils the line that begins at `start`, in one of the ways that real logs get spoiled.
fn Farm.make_a_mess(edit self, start: Size, edit out: List<u8>) {
  last_digit = start + (out[start..].find_last_where(c => c.is_digit()) else panic("it's dated"))
  match Mess.all[@rng.below(Mess.all.size)] {
    :odd_spacing => out.replace_range(start, out.size, out[start..].replace(": ", ": \t "))
    :leading_zeros => out.replace_range(start, out.size, out[start..].replace("#", "#000"))
    :oversized_number => out.replace_range(last_digit, last_digit, "18446744073709551616".bytes)
    :carriage_return => out.push('\r')
    :junk => out.extend(@rng.bytes(@rng.between(1, 120)))
    :traceback => {
      out.extend("\nTraceback (most recent call last):")
      for _ in 0..@rng.between(1, 4) {
        asset = assets[@rng.below(assets.size)]
        out.extend("\n  File \"/pipeline/hooks/{asset}.py\", line {@rng.between(1, 900)}, in run")
      }

      out.extend("\nKeyError: 'frame_range'")
    }
  }
}
