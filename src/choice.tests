test "most doubts are borne out by any saving, and a tie stays in bulk" {
  expect Doubt.cheap_items.is_borne_out(1001, 1000)
  expect not Doubt.cheap_items.is_borne_out(1000, 1000)
}

test "the others need bulk to be over a quarter and 200 bytes larger" {
  doubt = each(Doubt.costly_order, :counter_as_text)
  expect doubt.is_borne_out(1454, 1003) and not doubt.is_borne_out(1453, 1003)
}

fn entries(entry: fn(Int) -> Text) -> Lines {
  List.filled_by(1000, i => "{entry(i)}\n").join("").into_bytes()
}

test "a counter is noticed if its steps are small, even in a part of a dictionary" {
  expect counts_up(entries(i => "{64 * i}")) and not counts_up(entries(i => "{65 * i}"))
  expect not counts_up(entries(i => "{5000 - i}"))
  expect counts_up(entries(i => if i < 300 { "{1000 + i}" } else { "n{i}" }))
  expect not counts_up(entries(i => if i < 200 { "{1000 + i}" } else { "n{i}" }))
}
