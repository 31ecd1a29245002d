// A map of the paper positions and radio powers at which only a label's own chip answers.
//
// It has a column for each position that was tried. More power only ever wakes more chips, so a
// column's safe powers are one unbroken band, or none.

pub module

must only panic explicitly

import ./printer { Power }

// The powers from `low` to `high`, including both.
pub data Band { low: Power, high: Power } where low <= high

// A rectangle on the map, from column `start` up to but not including `end`.
pub data Region { start: Size, end: Size, band: Band } where start < end

pub fn Band.middle(self) -> Power uses nothing { (@low + @high) / 2 }

pub fn Region.middle_column(self) -> Size uses nothing { @start + (@end - 1 - @start) / 2 }

// Returns the powers that are in both bands.
pub fn Band.overlap(self, other: Band) -> Band? uses nothing {
  low = max(@low, other.low)
  high = min(@high, other.high)
  if low <= high { Band { low, high } } else { none }
}

// Returns the widest safe region that has `margin` decibels to spare above and below its middle.
// Of several, it takes the one that needs the least power, and then the first.
pub fn widest_region(columns: [Band?], margin: Power) -> Region? uses nothing {
  var widest: Region? = none
  for low in 0..64 - 2 * margin {
    found = longest_run(columns, Band { low, high: low + 2 * margin }) else continue
    if widest is some(best) and best.end - best.start >= found.end - found.start { continue }
    widest = found
  }

  heighten(columns, try widest)
}

fn is_safe(column: Band?, powers: Band) -> Bool {
  column is some(band) and band.low <= powers.low and powers.high <= band.high
}

// Returns the first of the longest runs of columns in which all these powers are safe.
fn longest_run(columns: [Band?], powers: Band) -> Region? {
  var start = 0, best_start = 0, best_end = 0
  for at, column in columns {
    if not is_safe(column, powers) {
      start = at + 1
    } else if at + 1 - start > best_end - best_start {
      (best_start, best_end) = (start, at + 1)
    }
  }

  if best_start == best_end { return none }
  Region { start: best_start, end: best_end, band: powers }
}

// Grows a safe region to all the powers that its columns share.
fn heighten(columns: [Band?], region: Region) -> Region {
  var low: Power = 0, high: Power = 63
  for at in region.start..region.end {
    band = columns[at] else panic("each column of a safe region has a band")
    (low, high) = (max(low, band.low), min(high, band.high))
  }

  Region { ..region, band: Band { low, high } }
}

// Draws the map with its highest power on top. A safe cell is `+`, or `#` inside the region, whose
// middle is `@`.
pub fn draw(columns: [Band?], region: Region, max_power: Power) -> Text uses nothing {
  var picture = ""
  for power in reverse 0..=max_power {
    picture.add("{power}".pad_start(2) + " ")
    for at, column in columns { picture.add(symbol(column, at, power, region)) }
    picture.add("\n")
  }

  picture
}

fn symbol(column: Band?, at: Size, power: Power, region: Region) -> Str {
  cell = Band { low: power, high: power }
  if at == region.middle_column() and power == region.band.middle() { return "@" }
  if region.start <= at < region.end and is_safe(region.band, cell) { return "#" }
  if is_safe(column, cell) { "+" } else { "." }
}
