// Each template has a * for each slot.
fn fields_of(texts: [Str]) -> List<Field> {
  assign(texts.map(text => Template { pieces: text.bytes.split('*').map(piece => copy piece) }))
}

test "slots after the same word are one field" {
  expect fields_of(["wrote frame * of job *\n", "job * lost frame *\n", "job=*\n"])
    == [0, 1, 1, 0, 2]
}

test "slots with no word between them are told apart by their places" {
  expect fields_of(["* * * up\n", "* * down\n", "at * *\n"]) == [0, 1, 2, 0, 1, 3, 4]
}

test "the last field takes the labels that are beyond the limit" {
  texts = List.filled_by(max_fields + 2, i => "key{i}=*\n")
  expect fields_of(texts.map(text => text[..])).last_items(4) == [1022, 1023, 1023, 1023]
}

test "only the end of a long label counts" {
  gap = " ".repeat(max_label_size)
  expect fields_of(["a{gap}*\n", "b{gap}*\n"]) == [0, 0]
}
