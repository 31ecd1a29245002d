// Works out how loud a reply has to be for no neighbor to pass as the label's own chip.

part of calibration

// How many decibels a reply's measured strength may be out by, either way.
const meter_error = 1

// A reply makes the trip twice. So where a chip takes 1 dB more to wake, it sounds this much
// fainter.
const fade_per_decibel = 2

// The most steps that a dead zone may cover.
const max_dead_zone = 5

// How far a chip may be from what the sample showed of it, or of others.
data Leeway {
  allowance: Power,  // How many decibels sooner it may wake than it seemed to.
  max_shift: u8,
  strength_tolerance: u8,
}

// Returns a strength that a label's own chip reaches in this safe column, and no neighbor can.
// Returns none if they're too close to tell apart.
//
// It isn't enough that the sample's neighbors were quiet here. A dead zone may have hidden them,
// which a chip that's slightly out of place would miss.
fn min_strength_at(at: Size, sample: Sample, owners: [ChipId?], leeway: Leeway) -> Int? {
  proved require owners.size == sample.sweeps.size and sample.has_column(at)

  spec both_ways = [i32(sample.setup.pitch), -i32(sample.setup.pitch)]
  spec witnesses = certain_chips(sample, owners, leeway)

  // Neither neighbor can reach it, and each of the sample's own chips did.
  claim if result is some(least) {
    every offset in both_ways {
      loudest_neighbor(at, sample, witnesses, offset, leeway.max_shift) is some(most)
        and most + 2 * leeway.allowance < least
    }
  }

  claim if result is some(least) {
    every strength in own_strengths(at, sample, owners) {
      least <= strength - min(leeway.strength_tolerance, 2)
    }
  }

  // So would a chip that's out of place, unless a neighbor could be as loud as that.
  claim if result is some(least) {
    (every strength in nearby_strengths(at, sample, owners, leeway.max_shift) { least < strength })
      or any offset in both_ways {
        loudest_neighbor(at, sample, witnesses, offset, leeway.max_shift) is some(most)
          and least == most + 2 * leeway.allowance + 1
      }
  }

  // It's never so low that a reply from much further away would pass.
  claim if result is some(least) {
    (any strength in own_strengths(at, sample, owners) {
      least >= strength - leeway.strength_tolerance
    })
      or any strength in nearby_strengths(at, sample, owners, leeway.max_shift) {
        least >= strength - 1
      }
  }

  // There's a result whenever the sample's own chips are over 2 dB louder than both those limits.
  claim if result is none {
    any offset in both_ways {
      if loudest_neighbor(at, sample, witnesses, offset, leeway.max_shift) is some(most) {
        any strength in own_strengths(at, sample, owners) {
          strength <= most + 2 * leeway.allowance + 2
        }
      }
    }
  }

  // With the paper a pitch either way, a label's chip is the neighbor of the one being written.
  pitch = sample.setup.pitch
  certain = certain_chips(sample, owners, leeway)
  next = try loudest_neighbor(at, sample, certain, -i32(pitch), leeway.max_shift)
  previous = try loudest_neighbor(at, sample, certain, pitch, leeway.max_shift)
  neighbor = max(next, previous) + fade_per_decibel * leeway.allowance

  own = own_strengths(at, sample, owners)
  faintest = Int(own.min() else panic("each label's own chip answers in a safe cell"))
  if neighbor >= faintest - 2 * meter_error { return none }

  // Where the field fades fast, a chip that's out of place is fainter than the tolerance allows.
  var least = faintest - leeway.strength_tolerance
  if nearby_strengths(at, sample, owners, leeway.max_shift).min() is some(misplaced) {
    least = min(least, Int(misplaced) - meter_error)
  }

  max(least, neighbor + 1)
}

// Returns the strength of each label's own chip in this safe column.
fn own_strengths(at: Size, sample: Sample, owners: [ChipId?]) -> List<Strength> {
  proved require owners.size == sample.sweeps.size and sample.has_column(at)
  claim every label, owner in owners {
    if owner is not none and sample.sweeps[label][at].lone is some(lone) {
      result.has(lone.reply.strength)
    }
  }

  claim every strength in result {
    any label, owner in owners {
      owner is not none and sample.sweeps[label][at].lone?.reply.strength == strength
    }
  }

  var strengths = List<Strength>()
  for label, owner in owners {
    if owner is not none and sample.sweeps[label][at].lone is some(lone) {
      strengths.push(lone.reply.strength)
    }
  }

  strengths
}

// Returns the strengths of each label's own chip in the columns that span twice `max_shift` steps
// either side of this one. A later label's chip may sound like any of them.
fn nearby_strengths(at: Size, sample: Sample, owners: [ChipId?], max_shift: u8) -> List<Strength> {
  proved require owners.size == sample.sweeps.size and sample.has_column(at)
  claim every strength in result {
    any label, columns in sample.sweeps {
      any column in columns {
        (column.position - columns[at].position).abs() < 2 * max_shift + sample.stride
          and column.lone is some(lone)
          and lone.reply.chip == owners[label]
          and lone.reply.strength == strength
      }
    }
  }

  var strengths = List<Strength>()
  for label, columns in sample.sweeps {
    for column in columns {
      if (column.position - columns[at].position).abs() >= 2 * Int(max_shift) + sample.stride {
        continue
      }

      reply = column.lone?.reply else continue
      if reply.chip == owners[label] { strengths.push(reply.strength) }
    }
  }

  strengths
}

// Returns a strength that a label's chip can't exceed when the paper is `offset` steps on from this
// column, or none if the sample doesn't show that. Strength doesn't depend on how easily a chip
// wakes, so any chip's limit holds for them all.
fn loudest_neighbor(
  at: Size,
  sample: Sample,
  certain: [CertainChip],
  offset: i32,
  max_shift: u8,
) -> i16? {
  proved require sample.has_column(at) and every own in certain { own.label < sample.sweeps.size }
  claim if result is some(most) {
    is_neighbor_limit(most, at, sample, certain, offset, max_shift)
  }

  // The sample's chip and a later label's may be out of place in opposite directions.
  var reach = 2 * Int(max_shift)

  // The column at either end of that range may be in a dead zone, and the one before it far off. So
  // unless they're close together, the range has to take in a column past any dead zone.
  if sample.stride > 2 { reach += sample.stride - 1 + max_dead_zone }

  var limit: i16? = none
  for CertainChip { label, chip } in certain {
    middle = sample.sweeps[label][at].position + offset
    most = loudest(chip, middle - reach, middle + reach, sample.columns) else continue
    limit = min(limit else most, most)
  }

  limit
}

// One of these chips is no louder than `most` when the paper is `offset` steps on from this
// column, give or take twice `max_shift`.
spec fn is_neighbor_limit(
  most: Int,
  at: Int,
  sample: Sample,
  certain: [CertainChip],
  offset: Int,
  max_shift: Int,
) -> Bool {
  any own in certain {
    own.label < sample.sweeps.size
      and 0 <= at < sample.sweeps[own.label].size
      and is_limit_between(
        most,
        own.chip,
        sample.sweeps[own.label][at].position + offset - 2 * max_shift,
        sample.sweeps[own.label][at].position + offset + 2 * max_shift,
        sample.sweeps.flat_map(columns => columns),
      )
  }
}

// This is the port's rule for `Strength`, written out again. The chip was heard at one place, and
// sleeps through some power between these positions. So it takes more than that to wake there, if
// only by a fraction. For each decibel more than where it was heard, it's 2 dB fainter, and each of
// the two measurements may be 1 dB out. A reading is a whole number that's below that bound.
spec fn is_limit_between(most: Int, chip: ChipId, from: Int, to: Int, columns: [Column]) -> Bool {
  any power in 0..=63 {
    sleeps_between(chip, power, from, to, columns) and any column in columns {
      column.lone is some(lone)
        and lone.reply.chip == chip
        and (lone.reply.strength + 1) - 2 * (power - lone.powers.low) + 1 <= most + 1
    }
  }
}

// A run of columns spans these positions, and the chip slept through this power in each of them.
spec fn sleeps_between(chip: ChipId, power: Int, from: Int, to: Int, columns: [Column]) -> Bool {
  any first in 0..columns.size {
    columns[first].position <= from and any last in 0..columns.size {
      columns[last].position >= to
        and every at in first..=last { sleeps_in(chip, power, columns[at]) }
    }
  }
}

spec fn sleeps_in(chip: ChipId, power: Int, column: Column) -> Bool {
  column.silent is some(band) and power <= band.high
    or column.lone is some(lone) and lone.reply.chip != chip and power <= lone.powers.high
}

// Returns a strength that this chip's reply can't exceed between two positions, or none if the
// sample doesn't show that. A neighbor is drowned out by the label's own chip, so this is worked
// out from how much power it sleeps through.
fn loudest(chip: ChipId, from: Int, to: Int, columns: [Column]) -> i16? {
  claim if result is some(most) { is_limit_between(most, chip, from, to, columns) }

  first = try columns.find_last_where(column => column.position <= from)
  last = try columns.find_where(column => column.position >= to)
  var asleep: Power = 63
  for at in first..last + 1 {
    invariant every done in first..at { sleeps_in(chip, asleep, columns[done]) }

    asleep = min(asleep, try columns[at].most_power_asleep(chip))
  }

  prove sleeps_between(chip, asleep, from, to, columns)

  baseline = try columns.filter_map(column => column.baseline(chip)).min()

  // The chip may need only a fraction of a decibel more than it slept through. The meter may have
  // read the baseline low, and may read a neighbor high, but any reading is below this.
  too_loud = baseline - fade_per_decibel * asleep + 2 * meter_error
  i16(too_loud - 1)
}

// Returns the most power that's known to leave this chip asleep.
fn Column.most_power_asleep(self, chip: ChipId) -> Power? {
  if @lone is some(lone) and lone.reply.chip != chip { lone.powers.high } else { @silent?.high }
}

// If this chip woke first, returns how loud it would be from where the weakest power just wakes it.
fn Column.baseline(self, chip: ChipId) -> Int? {
  lone = try @lone
  if lone.reply.chip != chip { return none }
  Int(lone.reply.strength) + fade_per_decibel * lone.powers.low
}
