test "a figure may have thousands and decimals" {
  expect parse("160") == Figure { whole: [1, 6, 0], decimals: [] }
  expect parse("0.625") == Figure { whole: [0], decimals: [6, 2, 5] }
  expect parse("1,280.05") == Figure { whole: [1, 2, 8, 0], decimals: [0, 5] }
  expect parse("12,345,678") == Figure { whole: [1, 2, 3, 4, 5, 6, 7, 8], decimals: [] }
}

test "a stray comma, period or space isn't guessed at" {
  expect parse(each("156,32", "0,625", "1,2800", "1280,000", ",280", "1,", "1, 280")) is none
  expect parse(each("", ".5", "160.", "1.2.3", "1.280,5", "156. 32", "+160")) is none
}

fn agrees(text: Str, cells: Int) -> Bool {
  (parse(text) else panic("not a figure")).agrees_with(cells)
}

fn fits_a_quarter(text: Str) -> Bool { agrees(text, acres.cells_per_section / 4) }

test fits_a_quarter {
  "152"    => true
  "168"    => true
  "151.99" => false
  "168.01" => false
  "0"      => false
  "168.0000000000000000000000000000000000000000" => true
  "168.0000000000000000000000000000000000000001" => false
  "151.9999999999999999999999999999999999999999" => false
  "16000000000000000000000000000000000000000000" => false
}

fn fits_one_cell(text: Str) -> Bool { agrees(text, 1) }

test fits_one_cell {
  "0.000000141561031341552734374" => false
  "0.000000141561031341552734375" => true
  "0.000000156462192535400390625" => true
  "0.000000156462192535400390626" => false
}

test "each thousandth of an acre agrees just when it's within 5 percent" {
  for thousandths in 0..4_000 {
    text = "{thousandths / 1_000}.{(thousandths % 1_000).zero_pad(3)}"
    expect agrees(text, acres.cells_per_section / 256) == (2_375 <= thousandths <= 2_625)
  }
}
