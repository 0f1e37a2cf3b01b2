test "labels with room stay where they are" {
  expect spread([], 100, top_level).is_empty()
  expect spread([0, 100, 5000], 100, top_level) == [0, 100, 5000]
}

test "a crowd opens out around its middle, and leaves the others alone" {
  expect spread([200, 5000, 5000, 5000, 9000], 100, top_level) == [200, 4900, 5000, 5100, 9000]
  expect spread([5000, 5020], 100, top_level) == [4960, 5060]
}

test "a crowd stays on the board" {
  expect spread([0, 0, 10], 100, top_level) == [0, 100, 200]
  expect spread([top_level, top_level], 100, top_level) == [top_level - 100, top_level]
  expect spread([480, 500], 100, 500) == [400, 500]
  expect spread([7, 7, 7], top_level / 2, top_level) == [0, top_level / 2, top_level]
}

test "each crowd moves only as far as it needs to" {
  expect spread([1000, 1090, 3000, 5000, 5000, 5000], 100, top_level)
    == [995, 1095, 3000, 4900, 5000, 5100]
}
