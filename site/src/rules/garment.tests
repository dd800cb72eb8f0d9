import ./examples { piece }

test "a garment is owned from the day it's bought until the day before it's removed" {
  var shirt = piece(0, :shirt)
  shirt.details.owned_since = 10
  shirt.removed_on = 16
  shirt.absences = [Absence { from: 12, until: 14 }]
  expect [9, 10, 11, 12, 13, 14, 15, 16].filter(day => shirt.is_owned(day)) == [10, 11, 14, 15]
}

test "cost per wear needs a price and a wear" {
  var coat = piece(0, :coat)
  expect coat.cost_per_wear(3) is none
  coat.details.price = 200.00
  expect coat.cost_per_wear(0) is none
  expect coat.cost_per_wear(3) == 66.67
}

test "jeans are dirty after their fifth wear, and boots never are" {
  expect not piece(0, :jeans).is_dirty_after(4, 0) and piece(0, :jeans).is_dirty_after(5, 0)
  expect not piece(0, :boots).is_dirty_after(1000, 0)
}
