test "the lock takes the highest free number from 8 down, or else the lowest above" {
  expect lock_number(Set.of([3, 9])) == 8
  expect lock_number(Set.of([8, 7, 5])) == 6
  expect lock_number(Set.of([3, 4, 5, 6, 7, 8, 9, 11])) == 10
}
