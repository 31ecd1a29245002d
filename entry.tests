import codec
import ./tests/fixtures { usual_spot }

// Desks have these bytes in their memories. They were worked out by another program.
test "the layout stays as it is" {
  expect codec.hex(encode(:calibration(usual_spot, :no_cross), 0))
    == "4241473103000000ffffffffffffffe10000002c004c0d13ac3db1be3e99edef"
  expect codec.hex(encode(:calibration(usual_spot, :maybe_crossed), 0))
    == "4241473103010000ffffffffffffffe10000002c004c0d13e15ffa004d2224a3"
  expect codec.hex(encode(:bag(125_000_001, :issued), 2))
    == "424147310100000000000000077359410000000000000000089bfbc31ad5ab94"
  expect codec.hex(encode(:bag(9_999_999_999, :in_doubt), 3))
    == "424147310200000000000002540be3ff00000000000000000d490ebbef7fdcf0"
  expect codec.hex(encode(:empty, 4_095))
    == "424147310000000000000000000000000000000000000000081d1d2476c01e15"
}

test "an entry reads back only from its own block" (entry: Entry, block: u16) {
  expect decode(encode(entry, block), block) == entry
  expect decode(encode(entry, block), Int(block) + 1) is none
}

test "a block that was never written holds no entry" {
  fill: u8 = each(0, 0xFF)
  expect decode([fill; block_size], each(0..2)) is none
}

test "a flipped bit is noticed" (entry: Entry) {
  for bit in 0..8 * block_size {
    var bytes = encode(entry, 2)
    bytes[bit / 8] ^= u8(1 << (bit % 8))
    expect decode(bytes, 2) is none
  }
}

test "a write that stops partway never makes a third entry" (before: Entry, after: Entry) {
  for written in 0..=block_size {
    var bytes = encode(before, 2)
    bytes[..written].copy_from(encode(after, 2)[..written])
    if decode(bytes, 2) is some(entry) { expect entry == before or entry == after }
  }
}
