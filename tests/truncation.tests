import priorities { Width, truncate }

test truncate {
  0xff, 8 => 0xff
  0xff, 4 => 0xf0
  0x5a, 3 => 0x40
  0x80, 1 => 0x80
  0x7f, 1 => 0x00
  0xff, 0 => 0x00
}

test "a width is from zero to eight bits" {
  expect Width.of(each(0, 8)) is not none
  expect Width.of(each(-1, 9)) is none
}
