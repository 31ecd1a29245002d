fn band(low: Power, high: Power) -> Band? { Band { low, high } }

test "the widest region wins over a taller one" {
  columns = [band(0, 30), band(0, 30), none, band(5, 9), band(4, 12), band(6, 10)]
  expect widest_region(columns, 1) == Region { start: 3, end: 6, band: Band { low: 6, high: 9 } }
}

test "a wide region with no power to spare loses" {
  columns = [band(0, 30), band(0, 30), none, band(5, 9), band(4, 12), band(6, 10)]
  expect widest_region(columns, 2) is some(region) and (region.start, region.end) == (0, 2)
  expect widest_region(columns, 16) is none
}

test "of two regions as wide, the one that needs less power wins" {
  expect widest_region([band(9, 20), none, band(2, 8)], 3)?.start == 2
  expect widest_region([band(2, 8), none, band(2, 8)], 3)?.start == 0
}

test "a region may reach either end of the range of powers" {
  expect widest_region([band(57, 63)], 3)?.band == band(57, 63)
  expect widest_region([band(0, 63)], 31)?.band == band(0, 63)
  expect widest_region([band(0, 63)], each(32, 63)) is none
  expect widest_region([], 0) is none
}

test "the picture marks the region and its middle" {
  columns = [band(1, 1), band(0, 2), band(0, 3), band(0, 2), none]
  region = widest_region(columns, 1) else panic("the map has a region")
  expect draw(columns, region, 3) == " 3 ..+..\n 2 .###.\n 1 +#@#.\n 0 .###.\n"
}

// The plain version tries every rectangle, a cell at a time.
fn plain_widest(columns: [Band?], margin: Int) -> Int {
  var widest = 0
  for start in 0..columns.size {
    for end in start + 1..=columns.size {
      for middle in 0..8 {
        if is_all_safe(columns[start..end], middle - margin, middle + margin) {
          widest = max(widest, end - start)
        }
      }
    }
  }

  widest
}

fn is_all_safe(columns: [Band?], low: Int, high: Int) -> Bool {
  for power in low..=high {
    if not columns.all(column => column is some(b) and b.low <= power <= b.high) { return false }
  }

  true
}

// With few powers, bands often overlap.
type Low = Int where 0 <= it <= 3
type Height = Int where -1 <= it <= 4
type Shapes = List<(Low, Height)> where it.size <= 16

test "no rectangle is wider than the one that's found" (shapes: Shapes, margin: Low) {
  columns = shapes.map(((low, height)) => if height < 0 { none } else { band(low, low + height) })
  region = widest_region(columns, margin) else {
    expect plain_widest(columns, margin) == 0
    return
  }

  inside = columns[region.start..region.end]
  Band { low, high } = region.band
  expect inside.size == plain_widest(columns, margin)
  expect is_all_safe(inside, low, high) and high - low >= 2 * margin
  expect not is_all_safe(inside, low - 1, high) and not is_all_safe(inside, low, high + 1)
}
