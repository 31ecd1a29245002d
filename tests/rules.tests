// Runs the whole driver on bad rolls and over a bad link, and judges it only by what the simulator
// finds on the paper and in the chips.

import ../bagtag { Driver, NotIssued }
import ../calibration { Options, Spot, UnusableRoll, calibrate }
import ../printer { LabelId, Printer, PrinterFault }
import ../record { BagNumber }
import ../simulator { DeadZone, Defect, Face, Label, Model, Simulator }
import ./fixtures { bag_1, bag_2, bag_3, bag_4, dead, faces, good, usual_spot }
import ./link { Link }

// This is written out again, so that a slip in the package's own decoder can't hide itself.
fn holds(label: Label, bag: Int) -> Bool {
  [seal, high, middle, low] = label.words
  seal == 0xBA61 and (Int(high) << 32 | Int(middle) << 16 | Int(low)) == bag
}

// `issued` has the bags for which the driver reported success.
fn expect_rules_hold(labels: [Label], current: Size, issued: [Int]) {
  var printed = List<Int>()
  for at, label in labels {
    if label.face is :printed(bag) {
      expect holds(label, bag)
      expect not printed.has(bag)
      printed.push(bag)
    }

    // Each label that has left the printer is marked, and those still to come are untouched.
    expect (label.face != :blank) == (at < current)
    if at > current { expect label.writes == 0 }
  }

  expect issued.all(bag => printed.has(bag)) and Set.of(issued).size == issued.size
}

type Sensitivity = i8 where -20 <= it <= 40
type Shift = i8 where -12 <= it <= 12
type Noise = Int where 0 <= it <= 40

data Draw { defect: Defect?, sensitivity: Sensitivity, shift: Shift, jams: Bool }

fn Draw.label(self) -> Label {
  Label { defect: @defect, sensitivity: @sensitivity, shift: @shift, jams: @jams }
}

// With few bags, the same one is often asked for again.
type Bag = Int where 0 <= it <= 7

fn number_of(bag: Bag) -> Int { bag * 1_428_571_428 }

test "the rules hold on any roll" (
  roll: List<Draw?>,
  bags: List<Bag>,
  missed_replies: Noise,
  torn_writes: Noise,
  seed: Int,
) {
  labels = roll.map(draw => draw.map(odd => odd.label()) else Label {})
  var driver = Driver.new(usual_spot, max_labels: 3), issued = List<Int>()
  with Printer = Simulator.new(labels, Model { missed_replies, torn_writes }, seed) {
    for bag in bags {
      before = Printer.current
      _ = driver.issue(number_of(bag)) catch _ {
        expect Printer.current - before <= 3
        continue
      }

      issued.push(number_of(bag))
      expect Printer.current - before <= 3
    }

    expect Printer.stray_writes == 0
    expect_rules_hold(Printer.labels, Printer.current, issued)
  }
}

type Slight = i8 where -3 <= it <= 3
type GoodRoll = List<(Slight, Slight)> where 3 <= it.size <= 40

test "no good label is wasted, even when the radio is noisy" (roll: GoodRoll, seed: Int) {
  labels = roll.map(((sensitivity, shift)) => Label { sensitivity, shift })
  with Printer = Simulator.new(labels, Model { missed_replies: 1, torn_writes: 1 }, seed) {
    var driver = Driver.new(calibrate().spot)
    for bag in 0..labels.size { expect driver.issue(7_125_123_456 + bag).voided == [] }
  }
}

test "the rules hold when commands and answers are lost or late" {
  labels = [Label {}, Label { defect: :stuck_word(2) }] + List.filled(10, Label {})
  var driver = Driver.new(usual_spot), issued = List<Int>()
  with Printer = Simulator.new(labels) {
    simulate(() => {
      for bag in [1, 1, 2, 2, 3] {
        _ = driver.issue(number_of(bag)) catch _ { continue }
        issued.push(number_of(bag))
      }
    })

    // Once the link is back, each bag that isn't in doubt gets its label.
    for bag in 1..=4 {
      if driver.status(number_of(bag)) is none {
        _ = driver.issue(number_of(bag))
        issued.push(number_of(bag))
      }

      expect issued.has(number_of(bag)) or driver.status(number_of(bag)) == :in_doubt
    }

    expect Printer.stray_writes == 0
    expect_rules_hold(Printer.labels, Printer.current, issued)
  }
}

// These types have README.md's limits, within which the rules have to hold on any stock.
type Pitch = u16 where 20 <= it <= 110
type ChipPercent = Int where 30 <= it <= 70
type Fade = u8 where 1 <= it <= 6
type ZoneDistance = Int where 6 <= it <= 110
type ZoneWidth = Int where 0 <= it <= 5
type Variation = i8 where -2 <= it <= 2
type RareNoise = Int where 0 <= it <= 5

data Stock {
  pitch: Pitch,
  chip_percent: ChipPercent,
  fade: Fade,
  is_smooth: Bool,
  zone_distance: ZoneDistance,
  zone_width: ZoneWidth,
  is_zone_behind: Bool,
  missed_replies: RareNoise,
  marginal_misses: Noise,
  torn_writes: Noise,
}

fn Stock.model(self) -> Model {
  from = if @is_zone_behind { @zone_distance } else { 1 - @zone_distance - @zone_width }
  Model {
    pitch: @pitch,
    chip_offset: u16(@pitch * @chip_percent / 100),
    steps_per_decibel: @fade,
    is_smooth: @is_smooth,
    dead_zone: if @zone_width == 0 { none } else { DeadZone { from, to: from + @zone_width - 1 } },
    missed_replies: @missed_replies,
    marginal_misses: @marginal_misses,
    torn_writes: @torn_writes,
  }
}

data StockLabel { defect: Defect?, sensitivity: Variation, shift: Variation, jams: Bool }
type StockRoll = List<StockLabel> where it.size <= 12

// Good labels follow the drawn ones, so that there's always a good sample and enough for each bag.
fn load(stock: Stock, roll: StockRoll, seed: Int) -> Simulator {
  drawn = roll.map((StockLabel { defect, sensitivity, shift, jams }) => Label {
    defect,
    sensitivity,
    shift,
    jams,
  })

  Simulator.new(drawn + List.filled(40, Label {}), stock.model(), seed)
}

// Asks for each bag in turn, and adds those that were issued to the list.
fn check_in(edit driver: Driver, bags: [Bag], edit issued: List<Int>) {
  for bag in bags {
    _ = driver.issue(number_of(bag)) catch _ { continue }
    issued.push(number_of(bag))
  }
}

type FewBags = List<Bag> where it.size <= 12

test "the rules hold on any stock, with defects, jams and torn writes" (
  stock: Stock,
  roll: StockRoll,
  bags: FewBags,
  seed: Int,
) {
  with Printer = load(stock, roll, seed) {
    spot = calibrate().spot catch UnusableRoll(_) { return }
    var driver = Driver.new(spot, max_labels: 3), issued = List<Int>()
    check_in(edit driver, bags, edit issued)
    expect Printer.stray_writes == 0
    expect_rules_hold(Printer.labels, Printer.current, issued)
  }
}

test "the rules hold on any stock over a bad link" (stock: Stock, roll: StockRoll, seed: Int) {
  with Printer = load(stock, roll, seed) {
    spot = calibrate().spot catch UnusableRoll(_) { return }
    var driver = Driver.new(spot, max_labels: 3), issued = List<Int>()
    bags = List.filled_by(24, at => Bag(at / 3))
    with Printer = Link.at_random(seed, percent: each(3, 10)) {
      check_in(edit driver, bags, edit issued)
    }

    // Once the link is back, asking again never gives a bag a second label.
    check_in(edit driver, bags, edit issued)
    expect Printer.stray_writes == 0
    expect_rules_hold(Printer.labels, Printer.current, issued)
  }
}

test "a desk that asks again whenever it sees no label never gets two" (
  stock: Stock,
  roll: StockRoll,
  seed: Int,
) {
  with Printer = load(stock, roll, seed) {
    spot = calibrate().spot catch UnusableRoll(_) { return }
    var driver = Driver.new(spot, max_labels: 3)
    var link = Link.at_random(seed, percent: each(0, 3), extra_for_prints: 60)
    for at in 0..32 {
      bag = number_of(Bag(at / 4))
      if Printer.labels.any(label => label.face == :printed(bag)) { continue }
      with Printer = edit link {
        ask_again(edit driver, bag) catch _ {}
      }
    }

    expect Printer.stray_writes == 0
    expect_rules_hold(Printer.labels, Printer.current, [])
  }
}

test "a desk that forgets all its bags with no label in one call never gets two" (seed: Int) {
  with Printer = Simulator.new(List.filled(100, Label {})) {
    var driver = Driver.new(usual_spot)
    var link = Link.at_random(seed, percent: each(0, 3), extra_for_prints: 60)
    bags = List.filled_by(8, at => BagNumber(bag_1 + at))
    for _ in 0..8 {
      missing = bags.filter(bag => not Printer.labels.any(label => label.face == :printed(bag)))
      with Printer = edit link {
        _ = driver.forget_many(missing)
        for bag in missing {
          _ = driver.issue(bag) catch _ {}
        }
      }
    }

    expect_rules_hold(Printer.labels, Printer.current, [])
  }
}

fn ask_again(edit driver: Driver, bag: BagNumber) {
  if driver.status(bag) == :in_doubt { driver.forget(bag) }
  _ = driver.issue(bag)
}

// Calibrates a roll that starts with these labels, and issues this many bags. Returns the faces of
// the labels that came out, or none if calibration refuses the roll.
fn issue_safely(count: Size, first: [Label], model: Model, seed: Int = 0) -> List<Face>? {
  with Printer = Simulator.new(first + List.filled(40, Label {}), model, seed) {
    var driver = Driver.new(calibrate().spot catch UnusableRoll(_) { return none })
    var issued = List<Int>()
    for bag in bag_1..bag_1 + count {
      _ = driver.issue(bag) catch NotIssued(:too_many_voids(_)) { continue }
      issued.push(bag)
    }

    expect Printer.stray_writes == 0
    expect_rules_hold(Printer.labels, Printer.current, issued)
    faces(Printer.labels[..Printer.current])
  }
}

const fourth_is_dead: List<Label> = [good, good, good, dead, Label { shift: -1 }]

const fourth_is_voided: List<Face> = [
  :printed(bag_1),
  :printed(bag_2),
  :printed(bag_3),
  :crossed_out,
  :printed(bag_4),
]

test "a neighbor that slips out of the dead zone doesn't pass for a dead chip" {
  dead_zone = DeadZone { from: -34, to: -30 }
  model = Model { pitch: 51, chip_offset: 25, steps_per_decibel: 8, dead_zone }
  came_out = issue_safely(4, fourth_is_dead, model)
  expect came_out is none or came_out == fourth_is_voided
}

test "a neighbor that slips out of the dead zone doesn't pass for a weak chip" {
  model = Model { pitch: 32, chip_offset: 16, steps_per_decibel: 5 }
  first = [good, good, good, Label { sensitivity: -2 }, Label { sensitivity: 2, shift: -2 }]
  came_out = issue_safely(4, first, model)
  expect came_out is none
    or came_out is some(labels) and labels.count(face => face is :printed(_)) == 4
}

test "where neighbors are faint, a dead label beside a misplaced chip is all that's voided" {
  model = each(Model {}, Model { pitch: 51, chip_offset: 25 })
  expect issue_safely(4, fourth_is_dead, model) == fourth_is_voided
}

// Calibrates on the sample, and loads a roll whose second chip is dead. The first chip is out of
// place by `shift`, which takes it out of the dead zone.
fn expect_dead_label_is_voided(model: Model, take sample: List<Label>, seed: Int, shift: i8) {
  spot = with Printer = Simulator.new(sample + List.filled(7, Label {}), model, seed) {
    calibrate().spot
  }

  labels = [Label { sensitivity: 2, shift }, Label { defect: :dead }, Label {}]
  with Printer = Simulator.new(labels, model, seed: each(0..4)) {
    var driver = Driver.new(spot)
    expect Printer.cross_out(LabelId(0)) == :done
    _ = driver.issue(bag_1)
    expect Printer.stray_writes == 0
    expect Printer.labels[1].face == :crossed_out and holds(Printer.labels[2], bag_1)
  }
}

test "a neighbor that calibration missed just once doesn't pass for a dead chip" {
  dead_zone = DeadZone { from: 30, to: 33 }
  model = Model { pitch: 46, chip_offset: 21, steps_per_decibel: 6, dead_zone, marginal_misses: 20 }
  expect_dead_label_is_voided(model, List.filled(3, Label {}), seed: 515, shift: 2)
}

test "a missed neighbor that's loudest between two columns doesn't pass for a dead chip" {
  dead_zone = DeadZone { from: 36, to: 40 }
  model = Model { pitch: 65, chip_offset: 33, steps_per_decibel: 6, dead_zone, marginal_misses: 50 }
  sample = [
    Label { sensitivity: -2, shift: 2 },
    Label { sensitivity: 2 },
    Label { sensitivity: -2, shift: -1 },
    Label { sensitivity: -2, shift: -1 },
  ]

  expect_dead_label_is_voided(model, sample, seed: 69, shift: -1)
}

test "a neighbor that calibration missed twice running doesn't pass for a dead chip" {
  dead_zone = DeadZone { from: -23, to: -19 }
  model = Model { pitch: 28, chip_offset: 11, steps_per_decibel: 4, dead_zone, missed_replies: 5 }
  spot = with Printer = Simulator.new(List.filled(10, Label { shift: 2 }), model, seed: 38_376) {
    calibrate().spot
  }

  // Here it's the next label's chip that comes out of the dead zone.
  labels = [Label { defect: :dead }, Label { sensitivity: 2, shift: -2 }, Label {}]
  with Printer = Simulator.new(labels, model, seed: each(0..4)) {
    var driver = Driver.new(spot)
    _ = driver.issue(bag_1)
    expect_rules_hold(Printer.labels, Printer.current, [bag_1])
    expect Printer.stray_writes == 0
  }
}

test "a neighbor that's loud only between two distant columns doesn't pass for a dead chip" {
  dead_zone = DeadZone { from: 6, to: 9 }
  model = Model { pitch: 20, chip_offset: 8, steps_per_decibel: 1, dead_zone }
  sample = List.filled(10, Label { shift: -2 })
  with Printer = Simulator.new(sample, model, seed: 28_113) {
    expect calibrate(Options { positions: 3 }) fails UnusableRoll(_)
  }

  // With the usual number of positions, the stock has a safe spot.
  expect_dead_label_is_voided(model, sample, seed: 28_113, shift: 2)
}

test "where the field fades fast, a chip that's out of place the other way isn't voided" {
  labels = List.filled(3, Label { shift: 2 }) + List.filled(20, Label { shift: -2 })
  with Printer = Simulator.new(labels, Model { steps_per_decibel: 1 }, seed: each(0..8)) {
    var driver = Driver.new(calibrate().spot)
    for at in 0..labels.size { expect driver.issue(bag_1 + at).voided == [] }
  }
}

const sixth_is_dead: List<Label> = [good, good, good, good, good, dead, Label { shift: 1 }]

test "where the field fades smoothly, a neighbor doesn't pass for a dead chip" {
  dead_zone = DeadZone { from: -25, to: -21 }
  model = Model { pitch: 36, chip_offset: 18, steps_per_decibel: 5, is_smooth: true, dead_zone }
  for seed in 0..1_000 { expect issue_safely(7, sixth_is_dead, model, seed) succeeds }
}

test "on the usual stock, a smooth field costs only the dead label" {
  printed = List.filled_by(7, at => Face.printed(bag_1 + at))
  expect issue_safely(7, sixth_is_dead, Model { is_smooth: true }, seed: each(0..20))
    == printed[..5] + [Face.crossed_out] + printed[5..]
}

test "the chip before two dead ones doesn't pass for a label's own" {
  dead_zone = DeadZone { from: 6, to: 10 }
  model = Model { pitch: 26, chip_offset: 18, steps_per_decibel: 4, dead_zone }
  first = [good, good, Label { shift: 2 }, dead, dead, Label { shift: -2 }]
  for seed in 0..1_000 { expect issue_safely(4, first, model, seed) succeeds }
}

test "the chip after two dead ones doesn't pass for a label's own" {
  model = Model { pitch: 20, chip_offset: 7, dead_zone: DeadZone { from: -10, to: -6 } }
  first = [Label { sensitivity: -2, shift: 2 }, dead, dead, Label { sensitivity: 2, shift: -2 }]
  for seed in 0..1_000 { expect issue_safely(4, first, model, seed) succeeds }
}

test "on the usual stock, two dead chips in a row cost only their own labels" {
  expected: List<Face> = [:printed(bag_1), :crossed_out, :crossed_out, :printed(bag_2)]
  expect issue_safely(2, [good, dead, dead], Model {}, seed: each(0..20)) == expected
}

test "after a feed has stopped calibration, it can be done again" {
  with Printer = Simulator.new(List.filled(12, good)) {
    Printer.press_feed(after: each(1..=114))
    expect calibrate() fails PrinterFault.label_moved

    var driver = Driver.new(calibrate().spot)
    expect driver.spot.position == 44 and driver.issue(bag_1).voided == []
    expect Printer.labels[1].face == :printed(bag_1) and holds(Printer.labels[1], bag_1)
  }
}
