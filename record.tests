test encode {
  0             => [0xBA61, 0, 0, 0]
  125_123_456   => [0xBA61, 0, 0x0775, 0x3B80]
  9_999_999_999 => [0xBA61, 2, 0x540B, 0xE3FF]
}

test "a chip names no bag if it's blank, unsealed or past ten digits" {
  expect decode(blank) is none
  expect decode([0, 0, 0x0775, 0x3B80]) is none
  expect decode([0xBA61, 2, 0x540B, 0xE400]) is none
}

test "only ten digits make a bag number" {
  expect parse("0125123456") == 125_123_456
  expect parse(each("", "125123456", "01251234567", "+125123456", "012512345x")) is none
}

test "a printed number reads back the same" (bag: BagNumber) { expect parse(digits(bag)) == bag }
