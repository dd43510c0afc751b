test "the codes, worked by hand" {
  earlier = Earlier { in_slot: 10, in_field: 20 }
  expect [10, 9, 11, 8].map(value => Prediction.last_in_slot.code(value, earlier)) == [1, 2, 3, 4]
  expect Prediction.last_in_field.code(21, earlier) == 3
  expect Prediction.lowest(-5).code(-3, earlier) == 3
}

test "the largest differences come back" {
  value = each(1 - (1 << 61), (1 << 61) - 1)
  earlier = Earlier { in_slot: -value, in_field: -value }
  prediction = each(Prediction.last_in_slot, :last_in_field, :lowest(1 - (1 << 61)))
  expect prediction.value(prediction.code(value, earlier), earlier) == value
}

test "a code that leads out of range has no value" (earlier: Earlier, prediction: Prediction) {
  expect prediction.value(Int.max_value(), earlier) is none
}
