// Works out which chip belongs to each label of a sample.

part of calibration

// How far a chip's proper place is from either end of its label, at the least.
const min_chip_percent = 30

// The loudest reply along a label, and the column where it was heard.
data Peak { reply: Reply, column: Size }

// Returns each label's own chip, or none if that's dead. It's the one that passes right by the
// antenna, so it's about as loud as the sample's loudest, and at about the same place in its label.
fn find_owners(sample: Sample, tolerance: Int) -> List<ChipId?> {
  require 0 <= tolerance <= 255
  claim if succeeds { result.size == sample.sweeps.size }

  // At least two labels have a chip of their own, which was the loudest to answer along that label.
  claim if succeeds { result.count(owner => owner is not none) >= 2 }
  claim if succeeds {
    every label, owner in result {
      if owner is some(chip) {
        peak_of(sample.sweeps[label]) is some(peak) and peak.reply.chip == chip
      }
    }
  }

  peaks = sample.sweeps.map(columns => peak_of(columns))
  found = peaks.filter_map(peak => peak)
  top = found.max_by(peak => peak.reply.strength) else fail UnusableRoll.too_few_chips
  var owners = List<ChipId?>()
  for label, columns in sample.sweeps {
    if peaks[label] is some(peak)
        and is_loud_near(columns, top.column, peak.reply.chip, top.reply.strength - tolerance) {
      if is_loud_at_an_end(columns, peak.reply.strength - tolerance) {
        fail UnusableRoll.chip_at_edge
      }

      owners.push(peak.reply.chip)
    } else {
      owners.push(none)
    }
  }

  if owners.count(owner => owner is not none) < 2 { fail UnusableRoll.too_few_chips }
  owners
}

fn peak_of(columns: [Column]) -> Peak? {
  claim if result is some(peak) {
    peak.column < columns.size and columns[peak.column].lone?.reply == peak.reply
  }

  claim every column in columns {
    if column.lone is some(lone) {
      result is some(peak) and lone.reply.strength <= peak.reply.strength
    }
  }

  var peak: Peak? = none
  for at, column in columns {
    reply = column.lone?.reply else continue
    if peak is some(best) and best.reply.strength >= reply.strength { continue }
    peak = Peak { reply, column: at }
  }

  peak
}

// Looks within an eighth of a label, which allows for chips that are out of place. A neighbor may
// be loud elsewhere along the label, but there it's most of a label away.
fn is_loud_near(columns: [Column], middle: Size, chip: ChipId, strength: Int) -> Bool {
  for at, column in columns {
    if (at - middle).abs() > columns.size.ceil_div(8) { continue }
    reply = column.lone?.reply else continue
    if reply.chip == chip and reply.strength >= strength { return true }
  }

  false
}

fn is_loud_at_an_end(columns: [Column], strength: Int) -> Bool {
  columns.first()?.lone is some(first) and first.reply.strength >= strength
    or columns.last()?.lone is some(last) and last.reply.strength >= strength
}

// Returns the owners, without any that could be a neighbor's chip. Loudness alone can't rule that
// out, since a dead zone may hide a neighbor just where it comes closest.
fn certain_owners(sample: Sample, owners: [ChipId?], leeway: Leeway) -> List<ChipId?> {
  proved require owners.size == sample.sweeps.size
  claim result.size == owners.size
    and every label, owner in result { owner is none or owner == owners[label] }

  (pitch, allowance, max_shift) = (sample.setup.pitch, leeway.allowance, leeway.max_shift)

  // A neighbor's chip is at least this far past the label's end.
  clearance = Int(pitch) * min_chip_percent / 100 - max_shift
  passing: List<ChipId?> = List.filled_by(owners.size, label => {
    chip = try owners[label]
    start = (try sample.sweeps[label].first()).position
    around = sample.columns.filter(
      column => start - clearance <= column.position <= start + pitch + clearance
    )
    if passes_antenna(chip, around, allowance, _ => true) { chip } else { none }
  })

  // A chip may be too near the sample's end to show its own fade, so another's can stand in for it.
  reach = pitch - 2 * Int(max_shift)
  List.filled_by(owners.size, label => {
    if passing[label] is not none { return passing[label] }
    peak = try peak_of(sample.sweeps[label])
    is_certain = peak.reply.chip == owners[label]
      and is_louder_than_neighbors(peak, sample, passing, reach, allowance)
    if is_certain { owners[label] } else { none }
  })
}

// Some chip that's known to be in its label fades to less than this peak, both ways from the same
// column, within the least distance from one chip to the next.
fn is_louder_than_neighbors(
  peak: Peak,
  sample: Sample,
  known: [ChipId?],
  reach: Int,
  allowance: Power,
) -> Bool {
  proved require known.size == sample.sweeps.size

  for label, owner in known {
    chip = owner else continue
    middle = sample.sweeps[label].get(peak.column)?.position else continue
    around = sample.columns.filter(column => (column.position - middle).abs() <= reach)
    if passes_antenna(chip, around, allowance, column => column.is_weaker(chip, peak.reply)) {
      return true
    }
  }

  false
}

// A chip that lies beyond these columns only gets louder toward one end of them, except in a dead
// zone. So this looks for a fade toward both ends, over more steps than a dead zone could cover.
fn passes_antenna(
  chip: ChipId,
  columns: [Column],
  allowance: Power,
  is_faint_enough: pure fn(Column) -> Bool,
) -> Bool {
  heard = columns.filter_map(column => {
    if column.lone is some(lone) and lone.reply.chip == chip {
      (column.position, lone)
    } else {
      none
    }
  })

  (middle, nearest) = heard.min_by(((_, lone)) => lone.powers.low) else return false
  faded = columns.filter(column => column.has_faded(nearest, allowance) and is_faint_enough(column))
  outspans_dead_zone(faded.filter(column => column.position < middle))
    and outspans_dead_zone(faded.filter(column => column.position > middle))
}

// Here the chip took more power to wake than it did there, or its reply was weaker.
fn Column.has_faded(self, there: Lone, allowance: Power) -> Bool {
  chip = there.reply.chip
  @most_power_asleep(chip) is some(power) and power - allowance >= there.powers.low
    or @is_weaker(chip, there.reply)
}

// This chip answered here, and more weakly than the meter's error could explain.
fn Column.is_weaker(self, chip: ChipId, than: Reply) -> Bool {
  reply = @lone?.reply else return false
  reply.chip == chip and reply.strength < Int(than.strength) - 2 * meter_error
}

fn outspans_dead_zone(columns: [Column]) -> Bool {
  columns.first() is some(first)
    and columns.last() is some(last)
    and last.position - first.position >= max_dead_zone
}
