// Works out which of a sample's chips are safe to judge a neighbor from.
//
// `find_owners` goes by loudness, and could take a neighbor's chip for a label's own, since a dead
// zone may hide a neighbor just where it comes closest. That chip would be further off than it
// seemed, and so would give too low a limit on how loud a neighbor can be.

part of calibration

// How far a chip's proper place is from either end of its label, at the least.
const min_chip_percent = 30

// A chip that has been shown to lie in this label of the sample.
data CertainChip { label: Size, chip: ChipId }

// Returns the owners that can't be a neighbor's chip. Most show that by their own fade. One that's
// too near the sample's end for that can show it by being loud enough.
fn certain_chips(sample: Sample, owners: [ChipId?], leeway: Leeway) -> List<CertainChip> {
  proved require owners.size == sample.sweeps.size
  claim every certain in result {
    owners.get(certain.label) is some(owner) and owner == certain.chip
  }

  var by_fade = List<CertainChip>()
  for label, owner in owners {
    chip = owner else continue
    if fades_toward_both_ends(chip, label, sample, leeway) {
      by_fade.push(CertainChip { label, chip })
    }
  }

  var by_loudness = List<CertainChip>()
  for label, owner in owners {
    chip = owner else continue
    if by_fade.any(certain => certain.label == label) { continue }
    peak = peak_of(sample.sweeps[label]) else continue
    if peak.reply.chip != chip { continue }
    if by_fade.any(witness => witness.rules_out_neighbor(peak, sample, leeway)) {
      by_loudness.push(CertainChip { label, chip })
    }
  }

  by_fade + by_loudness
}

// The chip passes the antenna nearer to this label than a neighbor's could.
fn fades_toward_both_ends(chip: ChipId, label: Size, sample: Sample, leeway: Leeway) -> Bool {
  proved require label < sample.sweeps.size

  // A neighbor's chip is at least this far past the label's end.
  pitch = Int(sample.setup.pitch)
  clearance = pitch * min_chip_percent / 100 - leeway.max_shift
  start = sample.sweeps[label].first()?.position else return false
  around = sample.columns_between(start - clearance, start + pitch + clearance)
  fading_of(chip, around, leeway.allowance) is some(fading) and fading.is_on_both_sides()
}

// This chip fades to less than the peak, both ways from the same column of its own label, within
// the least distance from one chip to the next. So no neighbor could have made that peak.
fn CertainChip.rules_out_neighbor(self, peak: Peak, sample: Sample, leeway: Leeway) -> Bool {
  proved require @label < sample.sweeps.size

  reach = sample.setup.pitch - 2 * Int(leeway.max_shift)
  middle = sample.sweeps[@label].get(peak.column)?.position else return false
  around = sample.columns_between(middle - reach, middle + reach)
  var fading = fading_of(@chip, around, leeway.allowance) else return false
  fading.columns.retain(column => column.is_weaker(@chip, peak.reply))
  fading.is_on_both_sides()
}

fn Sample.columns_between(self, from: Int, to: Int) -> List<Column> {
  @columns.filter(column => from <= column.position <= to)
}

// The position where a chip woke most easily, and the columns where it was fainter than there.
data Fading { middle: Steps, columns: List<Column> }

// Returns none if the chip never answered alone in these columns.
fn fading_of(chip: ChipId, columns: [Column], allowance: Power) -> Fading? {
  heard = columns.filter_map(column => {
    if column.lone is some(lone) and lone.reply.chip == chip {
      (column.position, lone)
    } else {
      none
    }
  })

  (middle, nearest) = try heard.min_by(((_, lone)) => lone.powers.low)
  Fading { middle, columns: columns.filter(column => column.has_faded(nearest, allowance)) }
}

// A chip that never passes the antenna only gets louder toward one side, except in a dead zone. So
// each side's fade has to cover more steps than a dead zone could.
fn Fading.is_on_both_sides(self) -> Bool {
  outspans_dead_zone(@columns.filter(column => column.position < @middle))
    and outspans_dead_zone(@columns.filter(column => column.position > @middle))
}

// Here the chip took more power to wake than it did there, or its reply was weaker.
fn Column.has_faded(self, there: Lone, allowance: Power) -> Bool {
  chip = there.reply.chip
  @most_power_asleep(chip) is some(power) and power - allowance >= there.powers.low
    or @is_weaker(chip, there.reply)
}

// This chip answered here, and more weakly than the meter's error could explain.
fn Column.is_weaker(self, chip: ChipId, than: Reply) -> Bool {
  reply = @lone?.reply else return false
  reply.chip == chip and reply.strength < Int(than.strength) - 2 * meter_error
}

fn outspans_dead_zone(columns: [Column]) -> Bool {
  columns.first() is some(first)
    and columns.last() is some(last)
    and last.position - first.position >= max_dead_zone
}
