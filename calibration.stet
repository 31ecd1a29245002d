// Finds where on a roll's labels to write, by stepping the paper and varying the radio's power.
// It only listens, and winds the paper back, so it uses up no labels.

pub module

must only panic explicitly

part calibration/sweeps, calibration/owners, calibration/certain, calibration/neighbors

import ./printer {
  ChipId, Heard, LabelId, Power, Printer, PrinterFault, Reply, Setup, Steps, Strength, ask_setup,
  listen, move_paper,
}
import ./safe_map { Band, Region }

pub data Options {
  // The most positions to try along one label.
  positions: u16 = 64,

  // The decibels of safe power to keep above and below the chosen one, since chips vary.
  power_margin: Power = 3,

  // How many decibels apart two replies may be, and still count as coming from the same distance.
  strength_tolerance: u8 = 6,

  // A sample is three labels. If one gives no answer, the next three are tried, up to this many
  // times in all. The printer has to be able to wind that much paper back.
  max_samples: u8 = 3,

  // How many steps a chip may be from its proper place in its label, either way.
  max_shift: u8 = 2,
} where positions >= 1 and max_samples >= 1

// Where and how to write every label of one stock.
pub data Spot {
  pitch: u16,  // The length of the labels that were calibrated.
  position: Steps,
  powers: Band,       // All of these are safe at that position, and the middle one is tried first.
  min_strength: Int,  // No neighbor's reply is this loud, so only the label's own chip passes.
}

pub data Calibration {
  spot: Spot,
  setup: Setup,
  stride: Steps,  // From one of the map's columns to the next.
  map: List<Band?>,
  region: Region,
}

pub type UnusableRoll =
  | too_few_chips  // Fewer than two of a sample's labels have a chip that answers alone.
  | chip_at_edge   // The chips are so near the labels' ends that either label could own one.
  | no_safe_region

// Draws the map, with positions from left to right.
pub fn Calibration.picture(self) -> Text uses nothing {
  safe_map.draw(@map, @region, @setup.max_power)
}

// The middle label of three has both its neighbors, and one dead chip leaves two that agree.
const sample_size = 3

// Fails with `UnusableRoll` or `PrinterFault`.
pub fn calibrate(options: Options = Options {}) -> Calibration fails PrinterFault | UnusableRoll
    uses Printer {
  claim never uses Printer except [Printer.setup, Printer.move_to, Printer.listen]
  claim before Printer.listen(power) {
    last Printer.setup returned :ok(asked) and power <= asked.max_power
  }

  // The spot is the middle of the widest safe region on the map that was measured.
  claim if succeeds {
    safe_map.widest_region(result.map, options.power_margin) == result.region
      and result.spot.position == result.region.middle_column() * result.stride
      and result.spot.powers == result.region.band
  }

  claim if succeeds {
    last Printer.setup returned :ok(asked) and result.spot.pitch == asked.pitch
  }

  // The result is chosen from three labels in a row, each of which was measured along its length.
  claim if succeeds { last choose_checked_spot returned result }
  claim before choose_spot(_, given) { given == options }
  claim before choose_spot(sample) {
    last sweep_sample returned measured
      and (sample == measured or recheck_sample(measured) returned sample)
  }

  // A roll is only judged if it kept its place from the first move to the last.
  claim if succeeds or fails UnusableRoll(_) { not has_label_moved() }
  claim if fails PrinterFault.label_moved { has_label_moved() }

  // The paper is wound back, whether the roll is accepted, is refused, has moved or runs out.
  claim if succeeds or fails UnusableRoll(_) or fails PrinterFault.label_moved {
    last Printer.move_to(position) returned :at(_) and position == 0
  }

  claim if fails PrinterFault.out_of_paper {
    last Printer.move_to(position) returned _ and position == 0
  }

  var paper = Paper {}
  calibration = try_samples(ask_setup(), options, edit paper) catch e {
    if e is UnusableRoll(_) | PrinterFault(:out_of_paper | :label_moved) { paper.move_to(0) }
    fail e
  }

  paper.move_to(0)
  calibration
}

spec fn has_label_moved() -> Bool {
  any Printer.move_to returned :at(one) {
    any Printer.move_to returned :at(other) { one != other }
  }
}

// Returns the calibration from the first sample that gives one.
fn try_samples(setup: Setup, options: Options, edit paper: Paper) -> Calibration {
  claim paper.has_kept_track(old paper, fails PrinterFault.label_moved)

  stride = Int(setup.pitch).ceil_div(options.positions)
  var problem = UnusableRoll.too_few_chips
  for number in 0..options.max_samples {
    sample = sweep_sample(number, setup, stride, edit paper)

    // So the check for missed replies stays within the printer's power too.
    prove every columns in sample.sweeps {
      every column in columns { column.is_within(setup.max_power) }
    }

    return choose_checked_spot(sample, options, edit paper) catch UnusableRoll(e) {
      problem = e
      continue
    }
  }

  fail problem
}

// Each missed reply makes a chip seem to need a decibel more than it does, and may leave no other
// sign. Looking for them takes time, so that's only done if allowing for them would change the
// spot.
fn choose_checked_spot(sample: Sample, options: Options, edit paper: Paper) -> Calibration {
  // The spot allows for seven missed replies in a row, unless the sample was checked for them.
  claim if succeeds { choose_spot returned result }
  claim if succeeds {
    last recheck_sample(sample) returned checked and choose_spot(checked) returned result
      or choose_spot(sample, options, 7) returns cautious and cautious.spot == result.spot
  }

  as_heard = choose_spot(sample, options, misses: 0)
  misses = tries_in_silence - 1
  cautious: Calibration? = choose_spot(sample, options, misses) catch _ { none }
  if cautious?.spot == as_heard.spot { return as_heard }
  choose_spot(recheck_sample(sample, edit paper), options, misses: 0)
}

// Draws the sample's map, and takes the middle of its widest region that no neighbor can pass in.
fn choose_spot(
  sample: Sample,
  options: Options,
  misses: Int,  // How many of a neighbor's replies in a row may have been missed.
) -> Calibration {
  proved require 0 <= misses < tries_in_silence

  claim if succeeds {
    safe_map.widest_region(result.map, options.power_margin) == result.region
      and result.spot.position == result.region.middle_column() * sample.stride
      and result.spot.powers == result.region.band
      and result.spot.pitch == sample.setup.pitch
      and result.stride == sample.stride
  }

  // The map has every cell that's safe and no other, except for whole columns where a neighbor
  // could pass.
  claim if succeeds {
    find_owners(sample, options.strength_tolerance) returns owners
      and every at, powers in result.map {
        (every power in 0..=63 {
          has_power(powers, power) == is_safe_cell(at, power, sample, owners)
        }) or powers is none and min_strength_at(at) returned none
      }
  }

  // The least strength is the one for the spot's own column, with both allowances.
  claim if succeeds {
    find_owners(sample, options.strength_tolerance) returns owners
      and min_strength_at(result.region.middle_column(), sample, owners, Leeway {
        allowance: (if sample.stride > 1 { 1 } else { 0 }) + misses,
        max_shift: options.max_shift,
        strength_tolerance: options.strength_tolerance,
      }) == result.spot.min_strength
  }

  // The sample has no safe region only if a neighbor could pass in each column that has the margin.
  claim if fails UnusableRoll.no_safe_region {
    last find_owners returned owners
      and every at in 0..Int(sample.setup.pitch).ceil_div(sample.stride) {
        if shared_powers(at, sample, owners) is some(band)
            and band.high - band.low >= 2 * options.power_margin {
          min_strength_at(at) returned none
        }
      }
  }

  (setup, stride) = (sample.setup, sample.stride)
  owners = find_owners(sample, options.strength_tolerance)
  var map =
    List.filled_by(Int(setup.pitch).ceil_div(stride), at => shared_powers(at, sample, owners))

  // A chip may wake a decibel sooner between two columns, and another for each missed reply.
  leeway = Leeway {
    allowance: (if stride > 1 { 1 } else { 0 }) + misses,
    max_shift: options.max_shift,
    strength_tolerance: options.strength_tolerance,
  }

  // A position where a neighbor could pass for the label's own chip comes off the map, and the
  // widest region that's left is tried.
  loop {
    decreases map.count(band => band is not none)
    invariant every at, powers in map {
      powers == shared_powers(at, sample, owners)
        or powers is none and min_strength_at(at) returned none
    }

    region = safe_map.widest_region(map, options.power_margin) else fail UnusableRoll.no_safe_region
    middle = region.middle_column()
    if min_strength_at(middle, sample, owners, leeway) is some(min_strength) {
      spot = Spot {
        pitch: setup.pitch,
        position: middle * stride,
        powers: region.band,
        min_strength,
      }

      return Calibration { spot, setup, stride, map, region }
    }

    map[middle] = none
  }
}

// Returns the powers that are safe in this column on every label of the sample.
fn shared_powers(at: Size, sample: Sample, owners: [ChipId?]) -> Band? {
  proved require owners.size == sample.sweeps.size and sample.has_column(at)
  claim every power in 0..=63 {
    has_power(result, power) == is_safe_cell(at, power, sample, owners)
  }

  var powers: Band? = Band { low: 0, high: 63 }
  for label, columns in sample.sweeps {
    powers = overlap(powers, columns[at].safe_powers(owners[label]))
  }

  powers
}

// On each label of the sample, its own chip answered alone here, or it has none and nothing did.
spec fn is_safe_cell(at: Int, power: Int, sample: Sample, owners: [ChipId?]) -> Bool {
  every label, columns in sample.sweeps {
    label < owners.size
      and 0 <= at < columns.size
      and if owners[label] is some(chip) {
        columns[at].lone is some(lone) and lone.reply.chip == chip and has_power(lone.powers, power)
      } else {
        has_power(columns[at].silent, power)
      }
  }
}

fn overlap(a: Band?, b: Band?) -> Band? { (try a).overlap(try b) }

// It isn't enough that one chip answers, since near a label's ends that may be its neighbor's. If
// the label's own chip is dead, only silence is safe.
fn Column.safe_powers(self, owner: ChipId?) -> Band? {
  chip = owner else return @silent
  lone = try @lone
  if lone.reply.chip == chip { lone.powers } else { none }
}
