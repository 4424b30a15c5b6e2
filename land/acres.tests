test "acreage is in lowest terms" {
  expect of_cells(0) == Acres { numerator: 0, denominator: 1 }
  expect of_cells(cells_per_section) == Acres { numerator: 640, denominator: 1 }
  expect of_cells(cells_per_section / 256) == Acres { numerator: 5, denominator: 2 }
  expect of_cells(1) == Acres { numerator: 5, denominator: 33_554_432 }
}

fn written(numerator: Int, denominator: Int) -> Text { Acres { numerator, denominator }.text() }

test written {
  0, 1  => "0"
  80, 1 => "80"
  5, 2  => "2 1/2"
  5, 8  => "5/8"
}
