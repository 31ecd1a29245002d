// Works out which chip belongs to each label of a sample.

part of calibration

// The loudest reply along a label, and the column where it was heard.
data Peak { reply: Reply, column: Size }

// Returns the chip that's taken for each label's own, or none if that's dead. It passes right by
// the antenna, so it's about as loud as the sample's loudest, and at about the same place in its
// label.
fn find_owners(sample: Sample, tolerance: Int) -> List<ChipId?> {
  require 0 <= tolerance <= 255
  claim if succeeds { result.size == sample.sweeps.size }

  // At least two labels have a chip of their own, which was the loudest to answer along that label.
  claim if succeeds { result.count(owner => owner is not none) >= 2 }
  claim if succeeds {
    every label, owner in result {
      if owner is some(chip) {
        peak_of(sample.sweeps[label]) is some(peak) and peak.reply.chip == chip
      }
    }
  }

  peaks = sample.sweeps.map(columns => peak_of(columns))
  found = peaks.filter_map(peak => peak)
  top = found.max_by(peak => peak.reply.strength) else fail UnusableRoll.too_few_chips
  var owners = List<ChipId?>()
  for label, columns in sample.sweeps {
    if peaks[label] is some(peak)
        and is_loud_near(columns, top.column, peak.reply.chip, top.reply.strength - tolerance) {
      if is_loud_at_an_end(columns, peak.reply.strength - tolerance) {
        fail UnusableRoll.chip_at_edge
      }

      owners.push(peak.reply.chip)
    } else {
      owners.push(none)
    }
  }

  if owners.count(owner => owner is not none) < 2 { fail UnusableRoll.too_few_chips }
  owners
}

fn peak_of(columns: [Column]) -> Peak? {
  claim if result is some(peak) {
    peak.column < columns.size and columns[peak.column].lone?.reply == peak.reply
  }

  claim every column in columns {
    if column.lone is some(lone) {
      result is some(peak) and lone.reply.strength <= peak.reply.strength
    }
  }

  var peak: Peak? = none
  for at, column in columns {
    reply = column.lone?.reply else continue
    if peak is some(best) and best.reply.strength >= reply.strength { continue }
    peak = Peak { reply, column: at }
  }

  peak
}

// Looks within an eighth of a label, which allows for chips that are out of place. A neighbor may
// be loud elsewhere along the label, but there it's most of a label away.
fn is_loud_near(columns: [Column], middle: Size, chip: ChipId, strength: Int) -> Bool {
  for at, column in columns {
    if (at - middle).abs() > columns.size.ceil_div(8) { continue }
    reply = column.lone?.reply else continue
    if reply.chip == chip and reply.strength >= strength { return true }
  }

  false
}

fn is_loud_at_an_end(columns: [Column], strength: Int) -> Bool {
  columns.first()?.lone is some(first) and first.reply.strength >= strength
    or columns.last()?.lone is some(last) and last.reply.strength >= strength
}
