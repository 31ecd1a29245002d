// A map of the paper positions and radio powers at which only a label's own chip answers.
//
// It has a column for each position that was tried. More power only ever wakes more chips, so a
// column's safe powers are one unbroken band, or none.

pub module

must only panic explicitly

import ./printer { Power }

// The powers from `low` to `high`, including both.
pub data Band { low: Power, high: Power } where low <= high

// A rectangle on the map, from column `start` up to but not including `end`.
pub data Region { start: Size, end: Size, band: Band } where start < end

pub fn Band.middle(self) -> Power uses nothing {
  claim 0 <= (@high - result) - (result - @low) <= 1

  (@low + @high) / 2
}

pub fn Region.middle_column(self) -> Size uses nothing {
  claim 0 <= (@end - 1 - result) - (result - @start) <= 1

  @start + (@end - 1 - @start) / 2
}

// Returns the powers that are in both bands.
pub fn Band.overlap(self, other: Band) -> Band? uses nothing {
  low = max(@low, other.low)
  high = min(@high, other.high)
  if low <= high { Band { low, high } } else { none }
}

// Returns the widest safe region that has `margin` decibels to spare above and below its middle.
// Of several, it takes the one that needs the least power, and then the first.
pub fn widest_region(columns: [Band?], margin: Power) -> Region? uses nothing {
  claim if result is some(region) {
    is_safe_run(columns, region.start, region.end, region.band.low, region.band.high)
      and region.band.low + margin <= region.band.middle() <= region.band.high - margin
  }

  // No safe rectangle with that margin is wider, so there's a result whenever there's any.
  claim every low in 0..64 - 2 * margin {
    has_no_run_over(columns, low, low + 2 * margin, width(result))
  }

  claim if result is none {
    every column in columns {
      if column is some(band) { band.high - band.low < 2 * margin }
    }
  }

  var widest: Region? = none
  for low in 0..64 - 2 * margin {
    invariant widest is none
      or widest is some(region)
        and is_safe_run(columns, region.start, region.end, region.band.low, region.band.high)
        and region.band.high - region.band.low == 2 * margin
    invariant every tried in 0..low {
      has_no_run_over(columns, tried, tried + 2 * margin, width(widest))
    }

    found = longest_run(columns, Band { low, high: low + 2 * margin }) else continue
    if widest is some(best) and best.end - best.start >= found.end - found.start { continue }
    widest = found
  }

  prove every at, column in columns {
    if column is some(band) and band.high - band.low >= 2 * margin {
      is_safe_run(columns, at, at + 1, band.low, band.low + 2 * margin) and widest is not none
    }
  }

  heighten(columns, try widest)
}

// Every cell of this rectangle is on the map, and is safe.
spec fn is_safe_run(columns: [Band?], start: Int, end: Int, low: Int, high: Int) -> Bool {
  0 <= start <= end <= columns.size and every at in start..end {
    columns[at] is some(band) and band.low <= low and high <= band.high
  }
}

spec fn has_no_run_over(columns: [Band?], low: Int, high: Int, most: Int) -> Bool {
  every start in 0..columns.size {
    every end in start..=columns.size {
      if is_safe_run(columns, start, end, low, high) { end - start <= most }
    }
  }
}

spec fn width(found: Region?) -> Int {
  if found is some(region) { region.end - region.start } else { 0 }
}

fn is_safe(column: Band?, powers: Band) -> Bool {
  column is some(band) and band.low <= powers.low and powers.high <= band.high
}

// Returns the first of the longest runs of columns in which all these powers are safe.
fn longest_run(columns: [Band?], powers: Band) -> Region? {
  claim if result is some(run) {
    run.band == powers and is_safe_run(columns, run.start, run.end, powers.low, powers.high)
  }

  claim has_no_run_over(columns, powers.low, powers.high, width(result))

  var start = 0, best_start = 0, best_end = 0
  for at, column in columns {
    // The current run reaches back as far as it can.
    invariant start == 0 or not is_safe(columns[start - 1], powers)

    if not is_safe(column, powers) {
      start = at + 1
    } else if at + 1 - start > best_end - best_start {
      (best_start, best_end) = (start, at + 1)
    }
  }

  if best_start == best_end { return none }
  Region { start: best_start, end: best_end, band: powers }
}

// Grows a safe region to all the powers that its columns share.
fn heighten(columns: [Band?], region: Region) -> Region {
  proved require is_safe_run(columns, region.start, region.end, region.band.low, region.band.high)
  claim result.start == region.start and result.end == region.end
  claim result.band.low <= region.band.low and region.band.high <= result.band.high
  claim is_safe_run(columns, result.start, result.end, result.band.low, result.band.high)

  var low: Power = 0, high: Power = 63
  for at in region.start..region.end {
    invariant low <= region.band.low and region.band.high <= high
    invariant is_safe_run(columns, region.start, at, low, high)

    band = columns[at] else panic("each column of a safe region has a band")
    (low, high) = (max(low, band.low), min(high, band.high))
  }

  Region { ..region, band: Band { low, high } }
}

// Draws the map with its highest power on top. A safe cell is `+`, or `#` inside the region, whose
// middle is `@`.
pub fn draw(columns: [Band?], region: Region, max_power: Power) -> Text uses nothing {
  var picture = ""
  for power in reverse 0..=max_power {
    picture.add("{power}".pad_start(2) + " ")
    for at, column in columns { picture.add(symbol(column, at, power, region)) }
    picture.add("\n")
  }

  picture
}

fn symbol(column: Band?, at: Size, power: Power, region: Region) -> Str {
  cell = Band { low: power, high: power }
  if at == region.middle_column() and power == region.band.middle() { return "@" }
  if region.start <= at < region.end and is_safe(region.band, cell) { return "#" }
  if is_safe(column, cell) { "+" } else { "." }
}
