expect spread(600, [1, 2, 3]) == [100, 200, 300]
expect spread(10, [1, 1, 1]) == [3, 3, 4]
expect spread(0, [5, 7]) == [0, 0]

test "a weight of zero gets nothing, even when it comes last" {
  expect spread(7, [0, 1, 1, 0]) == [0, 3, 4, 0]
}

test "fewer units than shares leaves none negative" {
  expect spread(2, [1, 1, 1, 1]) == [0, 1, 0, 1]
}

test "a product that's too large for an Int is still exact" {
  expect spread(999_999_999_999, [1 << 60, 1 << 61]) == [333_333_333_333, 666_666_666_666]
}
