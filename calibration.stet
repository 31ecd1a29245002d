// Finds where on a roll's labels to write, by stepping the paper and varying the radio's power.
// It only listens, and winds the paper back, so it uses up no labels.

pub module

must only panic explicitly

import ./printer {
  ChipId, Heard, Power, Printer, PrinterFault, Reply, Setup, Steps, listen, move_paper,
}
import ./safe_map { Band, Region }

pub data Options {
  // The most positions to try along one label.
  positions: u16 = 64,

  // The decibels of safe power to keep above and below the chosen one, since chips vary.
  power_margin: Power = 3,

  // How many decibels apart two replies may be, and still count as coming from the same distance.
  strength_tolerance: u8 = 6,

  // A sample is three labels. If one gives no answer, the next three are tried, up to this many
  // times in all. The printer has to be able to wind that much paper back.
  max_samples: u8 = 3,
} where positions >= 1 and max_samples >= 1

// Where and how to write every label on a roll.
pub data Spot {
  position: Steps,
  powers: Band,       // All of these are safe at that position, and the middle one is tried first.
  min_strength: Int,  // A fainter reply comes from too far away to be the label's own chip.
}

pub data Calibration {
  spot: Spot,
  setup: Setup,
  stride: Steps,  // From one of the map's columns to the next.
  map: List<Band?>,
  region: Region,
}

pub type UnusableRoll =
  | too_few_chips  // Fewer than two of a sample's labels have a chip that answers alone.
  | chip_at_edge   // The chips are so near the labels' ends that either label could own one.
  | no_safe_region

// Draws the map, with positions from left to right.
pub fn Calibration.picture(self) -> Text uses nothing {
  safe_map.draw(@map, @region, @setup.max_power)
}

// The middle label of three has both its neighbors, and one dead chip leaves two that agree.
const sample_size = 3

// A reply is sometimes missed, and one hole in the map would cut a region in two. A sample has over
// a thousand cells, so a chip that has been answering gets many tries before it counts as silent.
const tries_in_silence = 8

// What was heard at one position, from the lowest power up. `silent` has the powers at which
// nothing answered, and `lone` is the first chip to wake, unless several woke at once.
data Column { silent: Band?, lone: Lone? }
data Lone { reply: Reply, powers: Band }

// Fails with `UnusableRoll` or `PrinterFault`.
pub fn calibrate(options: Options = Options {}) -> Calibration fails PrinterFault | UnusableRoll
    uses Printer {
  claim never uses Printer except [Printer.setup, Printer.move_to, Printer.listen]

  // The spot is the middle of the widest safe region on the map that was measured.
  claim if succeeds {
    safe_map.widest_region(result.map, options.power_margin) == result.region
      and result.spot.position == result.region.middle_column() * result.stride
      and result.spot.powers == result.region.band
  }

  :ok(setup) = Printer.setup() else fail PrinterFault.no_answer
  stride = Int(setup.pitch).ceil_div(options.positions)

  var problem = UnusableRoll.too_few_chips
  for sample in 0..Int(options.max_samples) {
    var sweeps = List<List<Column>>()
    for label in sample * sample_size..(sample + 1) * sample_size {
      sweeps.push(sweep(label * setup.pitch, setup, stride))
    }

    calibration = choose_spot(sweeps, setup, stride, options) catch e {
      problem = e
      continue
    }

    _ = move_paper(0)
    return calibration
  }

  _ = move_paper(0)
  fail problem
}

// Measures the length of one label.
fn sweep(start: Steps, setup: Setup, stride: Steps) -> List<Column> {
  require start <= 0xFFFF_0000 and stride >= 1
  claim if succeeds { result.size == Int(setup.pitch).ceil_div(stride) }

  var columns = List<Column>()
  for at in 0..Int(setup.pitch).ceil_div(stride) {
    _ = move_paper(start + at * stride)
    columns.push(measure(setup.max_power))
  }

  columns
}

// Raises the power until a second chip wakes.
fn measure(max_power: Power) -> Column {
  var silent: Band? = none, lone: Lone? = none
  for power in 0..=max_power {
    heard = if lone is none { listen(power) } else { listen_patiently(power) }
    match heard {
      :nothing if lone is none => silent = Band { low: 0, high: power }
      :one(reply) => {
        first = lone else Lone { reply, powers: Band { low: power, high: power } }
        if reply.chip != first.reply.chip { break }
        lone = Lone { ..first, powers: Band { low: first.powers.low, high: power } }
      }
      :nothing | :several => break
    }
  }

  Column { silent, lone }
}

fn listen_patiently(power: Power) -> Heard {
  for _ in 0..tries_in_silence {
    heard = listen(power)
    if heard is not :nothing { return heard }
  }

  :nothing
}

// A cell is safe if it's safe on every label of the sample.
fn choose_spot(
  sweeps: [List<Column>],
  setup: Setup,
  stride: Steps,
  options: Options,
) -> Calibration {
  proved require stride >= 1
  proved require every columns in sweeps { columns.size == Int(setup.pitch).ceil_div(stride) }

  owners = find_owners(sweeps, options.strength_tolerance)
  var map: List<Band?> =
    List.filled(Int(setup.pitch).ceil_div(stride), Band { low: 0, high: setup.max_power })
  for label, columns in sweeps {
    for at, column in columns {
      map[at] = overlap(map[at], column.safe_powers(owners[label]))
    }
  }

  region = safe_map.widest_region(map, options.power_margin) else fail UnusableRoll.no_safe_region
  middle = region.middle_column()
  var strengths = List<Int>()
  for label, columns in sweeps {
    if owners[label] is not none and columns[middle].lone is some(lone) {
      strengths.push(lone.reply.strength)
    }
  }

  faintest = strengths.min() else panic("each label's own chip answers in a safe cell")
  spot = Spot {
    position: middle * stride,
    powers: region.band,
    min_strength: faintest - options.strength_tolerance,
  }

  Calibration { spot, setup, stride, map, region }
}

fn overlap(a: Band?, b: Band?) -> Band? { (try a).overlap(try b) }

// It isn't enough that one chip answers, since near a label's ends that may be its neighbor's. If
// the label's own chip is dead, only silence is safe.
fn Column.safe_powers(self, owner: ChipId?) -> Band? {
  chip = owner else return @silent
  lone = try @lone
  if lone.reply.chip == chip { lone.powers } else { none }
}

// The loudest reply along a label, and the column where it was heard.
data Peak { reply: Reply, column: Size }

// Returns each label's own chip, or none if that's dead. It's the one that passes right by the
// antenna, so it's about as loud as the sample's loudest, and at about the same place in its label.
fn find_owners(sweeps: [List<Column>], tolerance: Int) -> List<ChipId?> {
  require 0 <= tolerance <= 255
  claim if succeeds { result.size == sweeps.size }

  peaks = sweeps.map(columns => peak_of(columns))
  found = peaks.filter_map(peak => peak)
  top = found.max_by(peak => peak.reply.strength) else fail UnusableRoll.too_few_chips
  var owners = List<ChipId?>()
  for label, columns in sweeps {
    if peaks[label] is some(peak)
        and peak.reply.strength >= top.reply.strength - tolerance
        and 2 * (peak.column - top.column).abs() < columns.size {
      if is_loud_at_an_end(columns, peak.reply.strength - tolerance) {
        fail UnusableRoll.chip_at_edge
      }

      owners.push(peak.reply.chip)
    } else {
      owners.push(none)
    }
  }

  if owners.count(owner => owner is not none) < 2 { fail UnusableRoll.too_few_chips }
  owners
}

fn peak_of(columns: [Column]) -> Peak? {
  var peak: Peak? = none
  for at, column in columns {
    reply = column.lone?.reply else continue
    if peak is some(best) and best.reply.strength >= reply.strength { continue }
    peak = Peak { reply, column: at }
  }

  peak
}

fn is_loud_at_an_end(columns: [Column], strength: Int) -> Bool {
  columns.first()?.lone is some(first) and first.reply.strength >= strength
    or columns.last()?.lone is some(last) and last.reply.strength >= strength
}
