test "lists that are nearly the same look alike, however short they are" {
  expect look_alike(1, 1, common: 1)
  expect look_alike(5, 4, common: 4)
  expect not look_alike(4, 3, common: 3)
  expect not look_alike(0, 0, common: 0)
}

test "padding a copy, or trimming it, doesn't hide it" {
  expect look_alike(100, 5_000, common: 80)
  expect look_alike(5_000, 10, common: 10)
  expect not look_alike(100, 5_000, common: 79)
  expect not look_alike(5_000, 9, common: 9)
}
