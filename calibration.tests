import ./printer { LabelId }
import ./simulator { DeadZone, Label, Model, Simulator, chip_in }
import ./tests/fixtures { usual_spot }

fn roll(count: Size) -> List<Label> { List.filled(count, Label {}) }

fn calibrate_on(labels: [Label], model: Model = Model {}, seed: Int = 0) -> Calibration {
  with Printer = Simulator.new(copy labels, model, seed) { calibrate() }
}

fn first_sample(stride: Steps) -> Sample {
  var paper = Paper {}
  sweep_sample(0, ask_setup(), stride, edit paper)
}

test "in an even field, the spot is where the chip meets the antenna" {
  chip_offset: u16 = each(34, 38, 42)
  spot = calibrate_on(roll(3), Model { chip_offset, dead_zone: none, max_power: 13 }).spot
  expect spot.position == chip_offset and spot.powers == Band { low: 7, high: 13 }
}

test "a dead zone splits the map, and the middle of the wider side is chosen" {
  calibration = calibrate_on(roll(3))
  expect calibration.map[4] is not none and calibration.map[9] is none
  expect calibration.region == Region { start: 11, end: 34, band: Band { low: 13, high: 19 } }
  expect calibration.spot.position == 44 and calibration.spot.powers.middle() == 16
  expect calibration.picture().lines()[14] == "16 .+++++++...###########@###########++++"
}

test "the usual stock gives the spot that other tests begin with" {
  expect calibrate_on(roll(each(3, 9))).spot == usual_spot
}

test "calibrating changes no label, and leaves the paper where it was" {
  with Printer = Simulator.new(roll(9)) {
    _ = calibrate()
    expect Printer.labels == roll(9) and Printer.current == 0 and Printer.position == 0
  }
}

test "a roll that's refused is wound back unchanged" {
  (label, model, reason) = each(
    (Label {}, Model { steps_per_decibel: 12 }, UnusableRoll.no_safe_region),
    (Label {}, Model { chip_offset: 0 }, UnusableRoll.chip_at_edge),
    (Label { defect: :dead }, Model {}, UnusableRoll.too_few_chips),
  )

  labels = List.filled(9, label)
  with Printer = Simulator.new(labels, model) {
    expect calibrate() fails UnusableRoll(given) and given == reason
    expect Printer.labels == labels and Printer.current == 0 and Printer.position == 0
  }
}

test "a roll that runs out is wound back" {
  // Two labels are too few for a sample, and the five dead ones run out in the second.
  with Printer = Simulator.new(each(roll(2), List.filled(5, Label { defect: :dead }))) {
    expect calibrate() fails PrinterFault.out_of_paper
    expect Printer.position == 0
  }
}

test "one dead chip in the sample doesn't move the spot" {
  var labels = roll(4)
  labels[each(0..3)].defect = :dead
  spot = calibrate_on(labels).spot
  expect spot.position == 44 and spot.powers == Band { low: 13, high: 19 }
}

test "a bad sample is passed over" {
  var labels = roll(6)
  if each(true, false) {
    labels[1].sensitivity = 25
  } else {
    for at in 0..2 { labels[at].defect = :dead }
  }

  expect calibrate_on(labels + roll(3)).spot.position == 44
}

test "a roll with two dead chips in each sample is refused, unless more samples are allowed" {
  var labels = roll(21)
  for at in [0, 1, 3, 4, 6, 7] { labels[at].defect = :dead }
  with Printer = Simulator.new(labels) {
    expect calibrate() fails UnusableRoll.too_few_chips
    expect Printer.current == 0 and Printer.position == 0
    expect calibrate(Options { max_samples: 4 }).spot.position == 44
    expect Printer.current == 0 and Printer.position == 0
  }
}

test "missed replies don't cut the region in two" (seed: Int) {
  region = calibrate_on(roll(9), Model { missed_replies: 3 }, seed).region
  expect region.end - region.start >= 20
}

test "three missed replies in a row don't cut the region in two" {
  region = calibrate_on(roll(9), Model { missed_replies: 3 }, seed: 3_800_043_871).region
  expect region.end - region.start >= 20
}

test "a roll that can't be written safely is refused, and the reason is given" {
  dead = List.filled(9, Label { defect: :dead })
  expect calibrate_on(dead) fails UnusableRoll.too_few_chips
  expect calibrate_on(roll(9), Model {
    chip_offset: each(0, 3, 73),
  }) fails UnusableRoll.chip_at_edge

  expect calibrate_on(roll(9), Model { max_power: 9 }) fails UnusableRoll.no_safe_region
  expect calibrate_on(roll(each(0, 2))) fails PrinterFault.out_of_paper
}

test "calibration stops if the printer doesn't answer" with Printer = Simulator.new(roll(3)) {
  match each(0..3) {
    0 => Printer.setup.answer_next(:timed_out)
    1 => Printer.move_to.answer_next(:malformed)
    else => Printer.listen.answer_next(:timed_out)
  }

  expect calibrate() fails PrinterFault.no_answer
}

test "the longest label and the shortest are both measured" {
  long = Model { pitch: 65_535, chip_offset: 32_768, steps_per_decibel: 255, dead_zone: none }
  expect calibrate_on(roll(3), long).spot.position == 32_768
  expect calibrate_on(roll(9), Model { pitch: 1, chip_offset: 0 }) fails UnusableRoll.too_few_chips
}

type Pitch = u16 where 25 <= it <= 150
type Fade = u8 where 1 <= it <= 5
type Distance = Int where 6 <= it <= 70
type Position = Int where 0 <= it <= 99
type Deaths = List<Bool> where it.size <= 6

data Stock {
  pitch: Pitch,
  chip_percent: Position,
  fade: Fade,
  zone: Distance,
  is_zone_behind: Bool,
}

fn Stock.model(self) -> Model {
  from = if @is_zone_behind { @zone } else { -@zone - 4 }
  Model {
    pitch: @pitch,
    chip_offset: u16(@chip_percent * @pitch / 100),
    steps_per_decibel: @fade,
    dead_zone: DeadZone { from, to: from + 4 },
  }
}

// Returns false if calibration refuses the roll.
fn check_spot(stock: Stock, deaths: [Bool]) -> Bool {
  var labels = roll(9)
  for at, is_dead in deaths {
    if is_dead { labels[at].defect = :dead }
  }

  spot = calibrate_on(labels, stock.model()).spot catch UnusableRoll(_) { return false }

  // The second label of a good roll has both its neighbors.
  with Printer = Simulator.new(roll(3), stock.model()) {
    expect Printer.cross_out(LabelId(0)) == :done
    _ = Printer.move_to(spot.position)
    for power in spot.powers.low..=spot.powers.high {
      expect Printer.listen(power) is :one(reply)
        and reply.chip == chip_in(1)
        and reply.strength >= spot.min_strength
    }
  }

  true
}

test "on any stock, only a label's own chip answers at the spot" (stock: Stock, deaths: Deaths) {
  _ = check_spot(stock, deaths)
}

test "a dead label doesn't adopt the chip that's just past its end" {
  stock = Stock { pitch: 100, chip_percent: 6, fade: 4, zone: 6, is_zone_behind: false }
  expect check_spot(stock, [false, true, true])
}

// Listens to each neighbor of a dead label by itself, at each shift that's allowed.
fn expect_neighbors_are_too_faint(spot: Spot, model: Model) {
  var labels = List.filled(3, Label { sensitivity: 30, shift: i8(each(-2..=2)) })
  labels[1].defect = :dead
  labels[each(0, 2)].defect = :dead
  with Printer = Simulator.new(labels, model) {
    expect Printer.cross_out(LabelId(0)) == :done
    _ = Printer.move_to(spot.position)
    for _ in 0..20 {
      if Printer.listen(model.max_power) is :one(reply) {
        expect reply.strength < spot.min_strength
      }
    }
  }
}

test "no neighbor reaches the least strength, wherever the columns and the dead zone fall" {
  (pitch, fade): (u16, u8) = each((20, 1), (27, 1), (31, 2), (44, 5))
  (stride, is_smooth) = (each(1..=9), each(false, true))
  for near in 6..=Int(pitch) {
    for from in [near, -near - 4] {
      model = Model { ..tight_stock(pitch, pitch / 2, fade, from), is_smooth }
      expect_columns_exclude_neighbors(model, stride)
    }
  }
}

// The spot itself seldom comes close to a limit, so this tries every column that could be chosen.
fn expect_columns_exclude_neighbors(model: Model, stride: Steps) {
  sample = with Printer = Simulator.new(roll(3), model) { first_sample(stride) }
  owners = find_owners(sample, 6) catch _ { return }
  leeway = Leeway {
    allowance: if stride > 1 { 1 } else { 0 },
    max_shift: 2,
    strength_tolerance: 255,
  }

  for at in 0..sample.sweeps[0].size {
    if shared_powers(at, sample, owners) is none { continue }
    least = min_strength_at(at, sample, owners, leeway) else continue
    expect loudest_heard_beside(at * stride, model) < least
  }
}

// Listens to each neighbor by itself, up to 4 steps from where the sample's chips were.
fn loudest_heard_beside(position: Steps, model: Model) -> Int {
  var most = -128
  for alive in [0, 2] {
    for shift in -4..=4 {
      var labels = List.filled(3, Label { defect: :dead })
      labels[alive] = Label { sensitivity: 100, shift: i8(shift) }
      with Printer = Simulator.new(labels, model, seed: shift) {
        _ = Printer.move_to(position + model.pitch)
        if Printer.listen(0) is :one(reply) { most = max(most, reply.strength) }
      }
    }
  }

  most
}

fn tight_stock(pitch: u16, chip_offset: u16, steps_per_decibel: u8, from: Int) -> Model {
  Model { pitch, chip_offset, steps_per_decibel, dead_zone: DeadZone { from, to: from + 4 } }
}

test "if a neighbor could pass in the widest region, a narrower one is used" {
  model = tight_stock(36, 18, 5, 19)
  spot = calibrate_on(roll(10), model).spot
  expect spot.position == 18
  expect_neighbors_are_too_faint(spot, model)
}

test "if a neighbor could come within the tolerance, a louder reply is asked for" {
  model = tight_stock(39, 19, 6, 26)
  spot = calibrate_on(roll(10), model).spot
  expect spot.position == 9 and spot.min_strength == -25
  expect_neighbors_are_too_faint(spot, model)
}

test "the usual stock can be calibrated with few positions" {
  with Printer = Simulator.new(roll(3)) {
    spot = calibrate(Options { positions: each(8, 16, 24) }).spot
    expect_neighbors_are_too_faint(spot, Model {})
  }
}

test "a neighbor that's loudest between two columns is allowed for" {
  expect calibrate_on(roll(10), tight_stock(76, 39, 11, 49)) fails UnusableRoll.no_safe_region
}

test "a neighbor whose reply was missed isn't taken to be fainter" {
  model = tight_stock(28, 15, 4, -18)
  noisy = Model { ..model, missed_replies: 3 }
  expect_neighbors_are_too_faint(calibrate_on(roll(10), noisy, seed: 30).spot, model)
}

test "a dead label doesn't adopt a neighbor that the dead zone hides at the label's end" {
  var labels = roll(5)
  for at in [1, 2, 4] { labels[at].defect = :dead }
  with Printer = Simulator.new(labels, tight_stock(44, 26, 6, 17)) {
    expect Printer.cross_out(LabelId(0)) == :done
    expect calibrate(Options { max_samples: 1 }) fails UnusableRoll.too_few_chips
  }
}

test "if chips may be further out of place, a louder reply is asked for" {
  // Two steps closer, the previous chip could be 2 dB louder.
  (max_shift, min_strength): (u8, Int) = each((2, -27), (3, -25))
  with Printer = Simulator.new(roll(10), tight_stock(41, 19, 6, 26)) {
    spot = calibrate(Options { max_shift }).spot
    expect spot.position == 8 and spot.min_strength == min_strength
  }
}

test "where a missed reply wouldn't change the spot, no time is spent looking for one" {
  with Printer = Simulator.new(roll(3)) {
    _ = calibrate()
    expect Printer.move_to.calls.size == 3 * 38 + 1
  }
}

test "the check for missed replies puts them right anywhere in the sample" {
  with Printer = Simulator.new(roll(3), tight_stock(39, 19, 6, 26)) {
    sample = first_sample(1)
    var paper = Paper {}
    expect recheck_sample(sample, edit paper) == sample

    // These make it look as if the first chip to wake, or the second, had been missed.
    var misheard = copy sample.sweeps
    edit column = misheard[each(0..3)][each(10, 19)]
    lone = column.lone else panic("the label's own chip wakes first here")
    low = lone.powers.low + each(0, 1, 2)
    column.silent = Band { low: 0, high: low - 1 }
    column.lone = Lone { ..lone, powers: Band { low, high: lone.powers.high + each(0, 1, 7) } }
    expect recheck_sample(Sample.new(misheard, sample.setup, 1), edit paper) == sample
  }
}

test "a chip is heard even if seven tries miss it" with Printer = Simulator.new(roll(3)) {
  _ = Printer.move_to(38)
  for _ in 0..7 { Printer.listen.answer_next(:nothing) }
  expect hears_other_than(each(none, chip_in(1)), 4)
  expect not hears_other_than(chip_in(0), 4)
}

test "a chip's band ends only once it has been silent eight times running" {
  silences = each(7, 8)
  with Printer = Simulator.new(roll(3)) {
    for _ in 0..4 { Printer.listen.answer_next(:nothing) }
    Printer.listen.answer_next(:one(Reply { chip: chip_in(0), strength: -20 }))
    for _ in 0..silences { Printer.listen.answer_next(:nothing) }

    var paper = Paper {}
    column = measure(38, 30, edit paper)
    expect column.silent == Band { low: 0, high: 3 }
    expect column.lone?.powers == Band { low: 4, high: if silences == 8 { 4 } else { 28 } }
  }
}

test "of several bad samples, the last one's reason is given" {
  dead = List.filled(3, Label { defect: :dead })
  feeble = Model { max_power: 9 }
  expect calibrate_on(dead + dead + roll(3), feeble) fails UnusableRoll.no_safe_region
  expect calibrate_on(roll(6) + dead, feeble) fails UnusableRoll.too_few_chips
}

test "stock with no decibel to spare gets the same spot when a reply has been missed" {
  with Printer = Simulator.new(roll(3), tight_stock(39, 19, 6, 26)) {
    (sample, options) = (first_sample(1), Options { max_shift: 3 })
    var paper = Paper {}
    spot = choose_checked_spot(sample, options, edit paper).spot
    expect spot.position == 10

    // The chip wakes at power 4 here, so this is how a miss would look.
    var sweeps = copy sample.sweeps
    sweeps[1][19].silent = Band { low: 0, high: 4 }
    misheard = Sample.new(sweeps, sample.setup, 1)
    expect choose_spot(misheard, options, misses: 1) fails UnusableRoll.no_safe_region
    expect choose_checked_spot(misheard, options, edit paper).spot == spot
  }
}

test "chips that are out of place are still their labels' own" {
  shifts: [i8; 3] = [-4, 4, 4]
  model = Model { pitch: 64, chip_offset: 32, steps_per_decibel: 1, dead_zone: none }
  with Printer = Simulator.new(shifts.map(shift => Label { shift }), model) {
    sample = first_sample(1)
    expect find_owners(sample, 6) == [some(chip_in(0)), chip_in(1), chip_in(2)]

    // Another chip's being loud in the right place says nothing for this one.
    expect is_loud_near(sample.sweeps[1], 36, chip_in(1), -26)
    expect not is_loud_near(sample.sweeps[1], 36, chip_in(2), -26)
  }
}

test "the tightest limit on a neighbor is used, whichever chip gives it" {
  // A chip that's 6 steps early is 2 dB nearer than the others are, when it's the next label's.
  labels = [Label {}, Label { shift: -6 }, Label {}]
  with Printer = Simulator.new(labels, Model { pitch: 60, chip_offset: 30, dead_zone: none }) {
    sample = first_sample(1)
    all = List.filled_by(3, label => CertainChip { label, chip: chip_in(label) })
    only_middle = all[1..2]
    tightest = loudest_neighbor(30, sample, all, -60, 2) else panic("the sample shows a limit")
    expect loudest_neighbor(30, sample, only_middle, -60, 2) is some(most) and most > tightest
  }
}

type Variation = i8 where -2 <= it <= 2
type ShortPitch = u16 where 20 <= it <= 44
type ChipPercent = Int where 30 <= it <= 70
type SlowFade = u8 where 1 <= it <= 6
type Near = Int where 6 <= it <= 16

data Chip { is_dead: Bool, sensitivity: Variation, shift: Variation }

test "whichever chip is taken for a label's own, only the right one is certain" (
  pitch: ShortPitch,
  chip_percent: ChipPercent,
  fade: SlowFade,
  near: Near,
  chips: [Chip; 5],
) {
  stock = tight_stock(pitch, u16(pitch * chip_percent / 100), fade, each(near, -near - 4))
  labels = chips.map((Chip { is_dead, sensitivity, shift }) => Label {
    defect: if is_dead { :dead } else { none },
    sensitivity,
    shift,
  })

  // The sample is the middle three labels.
  with Printer = Simulator.new(labels, Model { ..stock, is_smooth: each(false, true) }) {
    _ = Printer.cross_out(LabelId(0))
    sample = first_sample(1)
    leeway = Leeway { allowance: 0, max_shift: 2, strength_tolerance: 6 }
    for choice in 0..5 * 5 * 5 {
      taken: List<ChipId?> = [chip_in(choice % 5), chip_in(choice / 5 % 5), chip_in(choice / 25)]
      for certain in certain_chips(sample, taken, leeway) {
        expect certain.chip == chip_in(certain.label + 1)
      }
    }
  }
}

test "a label that's fed out stops calibration, where it would have spoiled the spot" {
  labels = [Label {}, Label { defect: :dead }, Label { sensitivity: 2, shift: -2 }] + roll(20)
  with Printer = Simulator.new(labels, tight_stock(84, 57, 6, 44), seed: each(0..20)) {
    Printer.press_feed(after: 21)
    expect calibrate() fails PrinterFault.label_moved
    expect Printer.current == 1 and Printer.position == 0 and Printer.labels == labels
  }
}

test "a feed before any move but the first stops calibration, however it would have ended" {
  dead = List.filled(3, Label { defect: :dead })
  (labels, model) = each(
    (roll(12), Model {}),
    (roll(12), tight_stock(39, 19, 6, 26)),  // Its sample is checked for missed replies.
    (dead + roll(9), Model {}),
    (roll(12), Model { max_power: 9 }),  // It's refused.
    (roll(2), Model {}),                 // It runs out.
  )

  moves = with Printer = Simulator.new(labels, model) {
    _ = calibrate() catch _ {}
    Printer.move_to.calls.size
  }

  for after in 1..moves {
    with Printer = Simulator.new(labels, model) {
      Printer.press_feed(after)
      expect calibrate() fails PrinterFault.label_moved
      expect Printer.current == 1 and Printer.position == 0 and Printer.labels == labels
    }
  }
}

test "a chip too near the sample's end to show its fade is judged by another's" {
  (chip_offset, shift): (u16, i8) = each((7, -2), (14, 2))
  three = [Label { shift }, Label { defect: :dead }, Label { shift }]
  model = Model { pitch: 23, chip_offset, steps_per_decibel: 1, is_smooth: each(false, true) }
  noisy = Model { ..model, marginal_misses: each(0, 80) }
  expect_neighbors_are_too_faint(calibrate_on(three, noisy, seed: each(0..4)).spot, model)
}
