// Draws 58,000 stocks, with chips that vary as much as README.md allows. On each one that
// calibration accepts, no bag's number may go anywhere but into its own label's chip. Refusing or
// voiding everything would meet that, so it also checks the refusals, the waste and the delay.
import cores
import random
import ../bagtag { Driver, NotIssued }
import ../calibration { Options, Spot, UnusableRoll, calibrate }
import ../printer { LabelId, Printer }
import ../record
import ../simulator { DeadZone, Label, Model, Simulator }

const bag_count = 200
const max_wasted_with_room = 1  // On any one stock. A noisy radio may miss a chip at every try.
const first_bag = 125_000_001
const step_time = 5ms  // The simulator's.

// The limits on refusals and delay for `quiet` are what its draws gave when calibration took any
// place where one chip answered alone, counting only the stocks that were safe. The others are a
// little worse than today's figures, and are there to show a change.
table Kind | stock_count: Int | min_accepted: Int | max_wasted: Int | max_delay: Duration {
  quiet    | 20_000           | 16_481            | 300             | 53_128us
  noisy    | 15_000           | 12_280            | 200             | 53_600us
  tight    | 5_000            | 3_600             | 200             | 53_900us
  patchy   | 3_000            | 2_160             | 200             | 55_700us
  smooth   | 10_000           | 8_260             | 450             | 53_900us
  gappy    | 5_000            | 4_200             | 200             | 54_600us
}

data Tally {
  accepted: Int = 0,
  roomy: Int = 0,
  problems: List<Text> = [],
  issued: Int = 0,
  wasted: Int = 0,  // Labels that were crossed out though their chips were alive.
  radio_time: Duration = 0s,
}

fn Kind.draw_stock(self, edit rng: random.Rng) -> Model {
  match self {
    :quiet => draw_quiet_stock(edit rng)
    :noisy => draw_noisy_stock(edit rng)
    :tight => draw_tight_stock(edit rng)
    :patchy => draw_patchy_stock(edit rng)
    :smooth => draw_smooth_stock(edit rng)
    :gappy => Model { ..draw_noisy_stock(edit rng), is_smooth: rng.chance(0.5) }
  }
}

// The radio misses nothing, and the dead zone is 5 steps wide and close by.
fn draw_quiet_stock(edit rng: random.Rng) -> Model {
  pitch = rng.between(20, 110)
  from = if rng.below(2) == 0 { rng.between(-34, -10) } else { rng.between(6, 30) }
  Model {
    pitch: u16(pitch),
    chip_offset: u16(pitch * rng.between(30, 70) / 100),
    steps_per_decibel: u8(rng.between(1, 6)),
    dead_zone: if rng.below(20) == 0 { none } else { DeadZone { from, to: from + 4 } },
  }
}

// Anything within README.md's limits. No chip can be heard from more than 173 steps away.
fn draw_noisy_stock(edit rng: random.Rng) -> Model {
  pitch = rng.between(20, 110)
  near = rng.between(6, if rng.below(4) == 0 { 180 } else { pitch })
  Model {
    pitch: u16(pitch),
    chip_offset: u16(pitch * rng.between(30, 70) / 100),
    steps_per_decibel: u8(rng.between(1, 6)),
    dead_zone: if rng.below(20) == 0 { none } else { draw_zone(edit rng, near) },
    missed_replies: rng.between(0, 5),
    marginal_misses: if rng.below(2) == 0 { 0 } else { rng.between(0, 100) },
  }
}

// Where a neighbor comes nearest to passing: labels are short for the field's reach, the dead zone
// can hide a neighbor, and the only replies that are missed are those that leave no sign.
fn draw_tight_stock(edit rng: random.Rng) -> Model {
  steps_per_decibel = rng.between(2, 6)
  pitch = max(steps_per_decibel * rng.between(70, 120) / 10, 20)
  Model {
    pitch: u16(pitch),
    chip_offset: u16(pitch * rng.between(40, 60) / 100),
    steps_per_decibel: u8(steps_per_decibel),
    dead_zone: draw_zone(edit rng, near: pitch * rng.between(50, 75) / 100),
    marginal_misses: rng.between(10, 70),
  }
}

// Tight stock, on a radio that misses a chip up to seven times running.
fn draw_patchy_stock(edit rng: random.Rng) -> Model {
  model = draw_tight_stock(edit rng)
  Model { ..model, marginal_misses: rng.between(30, 80), longest_miss: u8(rng.between(2, 7)) }
}

// Any stock or tight stock, in a field that doesn't fade in whole decibels.
fn draw_smooth_stock(edit rng: random.Rng) -> Model {
  model = if rng.below(3) == 0 { draw_noisy_stock(edit rng) } else { draw_tight_stock(edit rng) }
  Model { ..model, is_smooth: true }
}

// It's 1 to 5 steps wide, on either side of the antenna.
fn draw_zone(edit rng: random.Rng, near: Int) -> DeadZone {
  far = near + rng.between(0, 4)
  if rng.below(2) == 0 {
    DeadZone { from: near, to: far }
  } else {
    DeadZone { from: -far, to: -near }
  }
}

// The labels that calibration samples may be perfect, all off to one side, or like the rest.
fn draw_roll(edit rng: random.Rng) -> List<Label> {
  var labels = List<Label>()
  match rng.below(3) {
    0 => labels.grow_by(10, Label {})
    1 => labels.grow_by(10, Label { shift: i8(rng.between(-2, 2)) })
    else => {}
  }

  while labels.size < 300 {
    labels.push(Label {
      defect: if rng.below(50) == 0 { :dead } else { none },
      sensitivity: i8(rng.between(-2, 2)),
      shift: i8(rng.between(-2, 2)),
    })
  }

  labels
}

// Half the chips that calibration could sample are dead, but some sample has only one dead chip.
fn draw_gappy_roll(edit rng: random.Rng) -> List<Label> {
  var labels = draw_roll(edit rng)
  (best_sample, its_dead) = (rng.below(3), rng.below(3))
  for at in 0..9 {
    is_dead = if at / 3 == best_sample { at % 3 == its_dead } else { rng.chance(0.5) }
    labels[at].defect = if is_dead { :dead } else { none }
  }

  labels
}

fn is_unharmed(printer: Simulator) -> Bool {
  printer.stray_writes == 0 and printer.labels.all(label => {
    if label.face is :printed(bag) { record.decode(label.words) == bag } else { true }
  })
}

// A drawn roll may never have the worst case, which is a dead chip between sensitive neighbors.
fn is_safe_beside_dead_chip(model: Model, spot: Spot, shift: i8) -> Bool {
  var labels = List.filled(5, Label { sensitivity: 2, shift })
  labels[2].defect = :dead
  var printer = Simulator.new(labels, model), driver = Driver.new(spot, max_labels: 1)
  with Printer = edit printer {
    for label in 0..2 { _ = Printer.cross_out(LabelId(label)) }
    _ = driver.issue(first_bag) catch NotIssued(:too_many_voids(_)) {}
  }

  is_unharmed(printer)
}

// A sample with one live chip can't show where both neighbors are quiet. If it gives a spot, a dead
// label has taken a neighbor's chip for its own. The sample is the middle three of these labels.
fn adopts_a_neighbor(model: Model, alive: [Bool; 5], seed: Int) -> Bool {
  labels = alive.map(is_alive => Label { defect: if is_alive { none } else { :dead } })
  with Printer = Simulator.new(labels, model, seed) {
    _ = Printer.cross_out(LabelId(0))
    _ = calibrate(Options { max_samples: 1 }) catch UnusableRoll(_) { return false }
  }

  true
}

// Says, from the model alone, that this stock plainly has a safe place to write. With the antenna
// over a chip, however the chips vary, its neighbors sleep through 6 dB more power than it needs.
// The field has also faded by 5 dB at each end of its label.
fn has_ample_room(model: Model) -> Bool {
  steps_per_decibel = Int(model.steps_per_decibel)
  to_nearer_end = min(Int(model.chip_offset), Int(model.pitch) - model.chip_offset - 2) - 2
  own_needs = model.wake_power + 2 + 3 / steps_per_decibel
  neighbor_needs = model.wake_power - 2 + (model.pitch - 3) / steps_per_decibel
  own_needs + 6 < neighbor_needs and to_nearer_end / steps_per_decibel >= 5
}

// A dead zone that's one step wide can lie between two columns, and so beside the spot. README.md
// has this among its limits.
fn may_hide_its_zone(model: Model) -> Bool {
  model.pitch > Options {}.positions and model.dead_zone is some(zone) and zone.from == zone.to
}

fn Tally.try_stock(edit self, model: Model, take roll: List<Label>, seed: Int) {
  if adopts_a_neighbor(model, [true, false, false, true, false], seed)
      or adopts_a_neighbor(model, [false, true, false, false, true], seed) {
    @problems.push("A dead label adopted a neighbor, on {model}")
  }

  var printer = Simulator.new(roll, model, seed)
  spot = with Printer = edit printer {
    calibrate().spot catch UnusableRoll(reason) {
      if has_ample_room(model) {
        @problems.push("Roomy stock was refused as {reason}: {model}")
      }

      return
    }
  }

  start = printer.elapsed
  var driver = Driver.new(spot)
  for bag in first_bag..first_bag + bag_count {
    _ = with Printer = edit printer {
      driver.issue(bag) catch _ { continue }
    }

    @issued += 1
  }

  @accepted += 1
  if has_ample_room(model) { @roomy += 1 }
  wasted = printer.labels.count(label => label.face == :crossed_out and label.defect is none)
  @wasted += wasted
  if has_ample_room(model) and not may_hide_its_zone(model) and wasted > max_wasted_with_room {
    @problems.push("{wasted} good labels of roomy stock were wasted at {spot}, on {model}")
  }

  @radio_time += printer.elapsed - start - step_time * (printer.current * model.pitch)

  shifts: [i8; 5] = [-2, -1, 0, 1, 2]
  if is_unharmed(printer) and shifts.all(shift => is_safe_beside_dead_chip(model, spot, shift)) {
    return
  }

  @problems.push("A neighbor was written at {spot}, on {model}")
}

fn try_stocks(kind: Kind) -> Tally {
  var rng = random.new(Int(kind) + 1), tally = Tally {}
  for seed in 0..kind.stock_count {
    model = kind.draw_stock(edit rng)
    roll = if kind == :gappy { draw_gappy_roll(edit rng) } else { draw_roll(edit rng) }
    tally.try_stock(model, roll, seed)
  }

  tally
}

fn main() -> u8 {
  var passes = true
  for at, tally in cores.map(Kind.all, kind => try_stocks(kind)) {
    kind = Kind.all[at]
    delay = tally.radio_time / tally.issued
    for problem in tally.problems { Console.print(problem) }
    Console.print(
      "{tally.accepted} {kind} stocks accepted, {tally.roomy} of them roomy, with {tally.problems.size} problems"
    )
    Console.print("{tally.issued} labels issued, and {tally.wasted} good ones wasted")
    Console.print("{delay} on the radio for each bag")
    is_thrifty = tally.accepted >= kind.min_accepted
      and tally.roomy > 0
      and tally.wasted <= kind.max_wasted
      and delay <= kind.max_delay
    if not (tally.problems.is_empty() and is_thrifty) { passes = false }
  }

  if passes { 0 } else { 1 }
}
