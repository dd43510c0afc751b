test "costs add up by part and by template" {
  var one = Costs {}, both = Costs {}
  one.charge(:names, Cost { count: 2, bytes: 5 })
  one.charge_template("on *", Cost { count: 2, bytes: 5 })
  both.add(one)
  both.add(one)
  expect both.total_bytes() == 10
  expect both.costliest_templates(5) == [(copy "on *".bytes, Cost { count: 4, bytes: 10 })]
}

test "when there are too many templates, the cheap ones are forgotten" {
  var costs = Costs {}
  costs.charge_template("dear", Cost { count: 1, bytes: 9 })
  for i in 0..2 * max_templates { costs.charge_template("{i}", Cost { count: 1, bytes: 1 }) }
  expect costs.templates.size <= max_templates
  expect costs.costliest_templates(1)[0].0 == "dear".bytes
}
