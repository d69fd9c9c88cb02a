fn three_rows() -> IndexTable {
  [
    IndexRow { nm: 400.0, n: 2.5, k: 0.5 },
    IndexRow { nm: 500.0, n: 2.0, k: 0.25 },
    IndexRow { nm: 700.0, n: 1.5 },
  ]
}

test "a row's own wavelength gives that row" {
  expect index_at(three_rows(), 400.0) == Index { n: 2.5, k: 0.5 }
  expect index_at(three_rows(), 700.0) == Index { n: 1.5, k: 0.0 }
}

test "a wavelength between rows is interpolated" {
  expect index_at(three_rows(), 425.0) == Index { n: 2.375, k: 0.4375 }
  expect index_at(three_rows(), 600.0) == Index { n: 1.75, k: 0.125 }
}

test "a table isn't extrapolated" {
  expect index_at(three_rows(), each(399.9, 700.1)) is none
  expect index_at([IndexRow { nm: 550.0, n: 1.38 }], each(549.0, 551.0)) is none
}

test "a row with no wavelength holds for every color" (wavelength_nm: Positive) {
  expect index_at([IndexRow { n: 1.38 }], wavelength_nm) == Index { n: 1.38, k: 0.0 }
}

test "a table's rows have to rise" {
  blue = IndexRow { nm: 450.0, n: 1.5 }
  red = IndexRow { nm: 650.0, n: 1.4 }
  expect is_index_table([blue, red])
  expect not is_index_table([red, blue]) and not is_index_table([blue, blue])
  expect not is_index_table([]) and not is_index_table([IndexRow { n: 1.5 }, red])
}
