// Shows plain words in round brackets, and other tokens in square ones.
fn marked(line: Str) -> Text {
  var text = "", done = 0
  split(line, (start, end, is_word) => {
    token = line[start..end]
    text.add(line[done..start] + if is_word { "({token})" } else { "[{token}]" })
    done = end
  })

  text + line[done..]
}

test "words, names and paths" {
  expect marked("") == "" and marked(" :\t") == " :\t"
  expect marked("zoë  on node-07:") == "(zoë)  (on) [node-07]:"
  expect marked("/shows/sq010/beauty.1001.exr") == "[/shows/sq010/beauty].[1001].(exr)"
  expect marked("12ab 12x34 12_old 12frames - -x") == "[12ab] [12x34] [12_old] [12frames] (-) (-x)"
}

test "numbers and their units" {
  expect marked("t=-0.25s, 007 3/240.") == "(t)=[-0.25](s), [007] [3]/[240]."
  expect marked("76C 9.5MB/s 40%") == "[76](C) [9.5](MB/s) [40]%"
}

test "timestamps" {
  expect marked("2027-01-05T18:00:00.250Z") == "[2027-01-05T18:00:00.250](Z)"
  expect marked("2027-01-05 18:00:00 in 01:02:03.5") == "[2027-01-05 18:00:00] (in) [01:02:03.5]"
  expect marked("2027-01-05 18:00") == "[2027-01-05] [18]:[00]"
}

test "the last token of a long line is the rest of it" {
  expect marked("a ".repeat(66)) == "(a) ".repeat(63) + "[a a a ]"
}

table Scrap | text: Str {
  word      | "ms"
  number    | "12"
  date      | "2027-01-05"
  clock     | "18:00:00"
  space     | " "
  dot       | "."
  dash      | "-"
  slash     | "/"
}

test "tokens are in order, and none is empty" (scraps: List<Scrap>, tail: List<u8>) {
  line = concat([scraps.map(scrap => scrap.text).join(""), tail])
  var done = 0, count = 0
  split(line, (start, end, _) => {
    expect done <= start < end <= line.size
    done = end
    count += 1
  })

  expect count <= max_tokens
}
