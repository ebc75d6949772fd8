test "the percentage is of the amount that's nearer to zero" {
  sign = each(1, -1)
  expect are_close(sign * 800, sign * 1000, 25) and are_close(sign * 1000, sign * 800, 25)
  expect not are_close(sign * 800, sign * 1001, 25) and not are_close(sign * 1001, sign * 800, 25)
  expect not are_close(sign * 799, sign * 1000, 25)
}

test "no percentage makes zero or the other sign close" {
  expect are_close(0, 0, 0) and are_close(-7, -7, 0) and not are_close(7, 8, 0)
  expect not are_close(each(0, -1, Int.min_value()), each(1, Int.max_value()), Int.max_value())
  expect not are_close(0, -1, Int.max_value())
}

test "the largest amounts and percentages are exact" {
  (most, least) = (Int.max_value(), Int.min_value())
  expect are_close(100, most, most - 100) and not are_close(100, most, most - 101)
  expect are_close(least, -100, most - 99) and not are_close(least, -100, most - 100)
  expect are_close(least, least + 1, most) and not are_close(most, most - 1, 0)
}
