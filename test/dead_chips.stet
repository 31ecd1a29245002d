// Calibrates rolls on which half the chips are dead, with a used label behind the antenna. Wherever
// the dead chips are, a roll has to be refused, or get a spot where no neighbor is loud enough.
import cores
import random
import ../calibration { Options, Spot, UnusableRoll, calibrate }
import ../printer { LabelId, Printer }
import ../simulator { DeadZone, Label, Model, Simulator }

const batch_count = 4
const rolls_per_batch = 75_000

// Where a neighbor is most like a label's own chip: labels are short for the field's reach, and the
// dead zone hides the neighbor as it comes up to the label's end.
fn draw_stock(edit rng: random.Rng) -> Model {
  steps_per_decibel = rng.between(3, 4)
  pitch = max(steps_per_decibel * rng.between(62, 72) / 10, 20)
  to_end = rng.between((pitch * 3).ceil_div(10), pitch * 4 / 10)
  is_behind = rng.chance(0.5)
  from = if is_behind { 6 } else { -10 }
  Model {
    pitch: u16(pitch),
    chip_offset: u16(if is_behind { pitch - to_end } else { to_end }),
    steps_per_decibel: u8(steps_per_decibel),
    is_smooth: rng.chance(0.3),
    dead_zone: DeadZone { from, to: from + 4 },
    marginal_misses: if rng.chance(0.8) { 0 } else { rng.between(0, 100) },
  }
}

// The sample is the middle three of these labels. Each chip is as far out of place as it may be.
fn draw_roll(edit rng: random.Rng) -> List<Label> {
  spread = rng.between(0, 2)
  List.filled_by(5, _ => Label {
    defect: if rng.chance(0.5) { :dead } else { none },
    sensitivity: i8(rng.between(-spread, spread)),
    shift: if rng.chance(0.5) { -2 } else { 2 },
  })
}

// Listens to each neighbor by itself, at each shift that's allowed.
fn can_neighbor_pass(model: Model, spot: Spot) -> Bool {
  for alive in [0, 2] {
    for shift in -2..=2 {
      var labels = List.filled(3, Label { defect: :dead })
      labels[alive] = Label { sensitivity: 30, shift: i8(shift) }
      with Printer = Simulator.new(labels, model) {
        _ = Printer.move_to(spot.position + model.pitch)
        for _ in 0..12 {
          if Printer.listen(model.max_power) is :one(reply)
              and reply.strength >= spot.min_strength {
            return true
          }
        }
      }
    }
  }

  false
}

data Tally { accepted: Int = 0, problems: List<Text> = [] }

fn try_rolls(batch: Int) -> Tally {
  var rng = random.new(batch), tally = Tally {}
  for seed in 0..rolls_per_batch {
    (model, labels) = (draw_stock(edit rng), draw_roll(edit rng))
    spot = with Printer = Simulator.new(labels, model, seed) {
      _ = Printer.cross_out(LabelId(0))
      calibrate(Options { max_samples: 1 }).spot catch UnusableRoll(_) { continue }
    }

    tally.accepted += 1
    if labels[1..4].count(label => label.defect is none) < 2 {
      tally.problems.push("A dead label adopted a neighbor, on {model} with {labels}")
    } else if can_neighbor_pass(model, spot) {
      tally.problems.push("A neighbor could pass at {spot}, on {model} with {labels}")
    }
  }

  tally
}

fn main() -> u8 {
  tallies = cores.map(List.filled_by(batch_count, batch => batch), batch => try_rolls(batch))
  problems = tallies.flat_map(tally => tally.problems)
  accepted = tallies.sum(tally => tally.accepted)
  for problem in problems { Console.print(problem) }
  Console.print("{accepted} rolls accepted, with {problems.size} problems")
  if problems.is_empty() and accepted > 0 { 0 } else { 1 }
}
