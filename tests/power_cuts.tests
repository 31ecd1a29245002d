// Cuts the power to a whole desk, and judges the record by what the simulator finds on the paper.

import random
import ../bagtag { Issued, NotIssued, Status }
import ../calibration { calibrate }
import ../memory { Memory, MemoryFault }
import ../printer { Printer }
import ../record { BagNumber, encode }
import ../saving { RecordFull, SavingDriver }
import ../simulated_memory { Leftover, SimulatedMemory, WriteFailure }
import ../simulator { Defect, Label, Model, Simulator, chip_in }
import ./fixtures { bag_1, bag_2, bag_3, marks, usual_spot }
import ./link { Link, Mishap, Operation }

with Printer = Simulator.new(List.filled(12, Label {})), Memory = SimulatedMemory.new()

fn issue_until_cut(edit driver: SavingDriver, bag: BagNumber, take mains: Link) {
  with Printer, Memory = take mains {
    _ = driver.issue(bag) catch _ {}
  }
}

test "a bag whose chip was being written comes back with no status" {
  var driver = SavingDriver.start(usual_spot)
  issue_until_cut(edit driver, bag_1, Link.cut_during(:write))
  expect Printer.labels[0].writes == 1 and Printer.labels[0].words == [0, 0, 0x0773, 0]

  driver = SavingDriver.open()
  expect driver.list() == []
  expect driver.issue(bag_1) == Issued { chip: chip_in(1), voided: [:not_blank] }
  expect marks(Printer.labels) == [:crossed_out, :printed(bag_1)]
}

test "a bag whose print wasn't answered comes back in doubt, and is settled as usual" {
  var driver = SavingDriver.start(usual_spot)
  issue_until_cut(edit driver, bag_1, Link.cut_during(:print))
  expect marks(Printer.labels) == [:printed(bag_1)]

  driver = SavingDriver.open()
  expect driver.list() == [(bag_1, :in_doubt)]
  expect driver.issue(bag_1) fails NotIssued.in_doubt
  expect Printer.labels[1] == Label {}

  // The desk is told to look again, and destroys the label that it finds.
  expect driver.forget(bag_1) fails NotIssued.in_doubt
  driver.forget(bag_1)
  expect driver.issue(bag_1) == Issued { chip: chip_in(1), voided: [] }
}

// Issues three bags and forgets the second. Returns how many of those calls succeeded, and how many
// were begun.
fn issue_three_and_forget_one(edit driver: SavingDriver, edit mains: Link) -> (Int, Int) {
  for at, bag in [bag_1, bag_2, bag_3, bag_2] {
    if mains.is_cut() { return (at, at) }
    with Printer, Memory = edit mains {
      (if at < 3 { _ = driver.issue(bag) } else { driver.forget(bag) }) catch _ {
        return (at, at + 1)
      }
    }
  }

  (4, 4)
}

test "wherever the power is cut, each bag that has a label is on record" {
  // A bag takes 10 commands and 4 writes, and forgetting one takes 2 writes.
  left = each(0..=44)
  leaves = each(Leftover.all)
  var driver = SavingDriver.start(usual_spot), mains = Link.cut_after(left, leaves)
  (succeeded, begun) = issue_three_and_forget_one(edit driver, edit mains)
  expect (succeeded == 4) == (left == 44)

  if each(false, true) {
    Memory.cut_power(leaves: each(Leftover.all))
    _ = SavingDriver.open()
    Memory.restore()
  }

  writes = Memory.writes
  driver = SavingDriver.open()
  expect Memory.writes - writes <= 1  // So there was no other write for the second cut to stop.

  for at, bag in [bag_1, bag_2, bag_3] {
    is_printed = marks(Printer.labels).has(:printed(bag))
    if bag == bag_2 and begun == 4 {
      expect driver.status(bag) is none or driver.status(bag) == :issued and succeeded < 4
    } else if left >= 14 * (at + 1) {
      expect is_printed and driver.status(bag) == :issued
    } else if is_printed {
      expect driver.status(bag) is not none
    } else if left < 14 * at + 9 {
      expect driver.status(bag) is none  // Its chip wasn't finished.
    } else {
      expect driver.status(bag) != :issued
    }
  }
}

test "a cut during a change of calibration leaves the old one or the new" {
  before = usual_spot
  short_stock = Simulator.new(List.filled(9, Label {}), Model { pitch: 38, chip_offset: 19 })
  after = with Printer = take short_stock { calibrate().spot }
  var driver = SavingDriver.start(before)
  Memory.cut_power(after: each(0..2), leaves: each(Leftover.all))
  expect driver.set_spot(after) fails MemoryFault.no_answer
  expect driver.spot() == before
  Memory.restore()
  expect [before, after].has(SavingDriver.open().spot())
}

// The record has room for only three of these. Bag 0's chip is blank but for its seal.
const few_bags: List<BagNumber> = [0, 7, bag_1, 9_999_999_999]

data Draw { defect: Defect?, jams: Bool }
type Roll = List<Draw> where it.size <= 40

test "no bag is lost or gets two labels, however cuts, faults and bad labels are mixed" (
  roll: Roll,
  seed: Int,
) {
  drawn = roll.map(draw => Label { defect: draw.defect, jams: draw.jams })
  model = Model { missed_replies: 5, torn_writes: 5 }
  printer = Simulator.new(drawn + List.filled(200, Label {}), model, seed)
  with Printer = take printer, Memory = SimulatedMemory.new(8, seed) {
    var rng = random.new(seed), driver = SavingDriver.start(usual_spot)
    var destroyed = Set<Int>()  // The labels that the desk has torn up, by their place on the roll.
    var unsure = Set<BagNumber>()  // The bags whose latest change may not be what was saved.
    var has_failed = false  // Some call has, since a bag was last issued.
    for _ in 0..120 {
      bag = few_bags[rng.below(4)]
      is_forgetting = rng.below(3) == 0
      if is_forgetting {
        for at, label in Printer.labels[..Printer.current] {
          if label.face == :printed(bag) { destroyed.add(at) }
        }
      }

      is_failing = rng.below(4) == 0
      if is_failing {
        count: Size? = if rng.chance(0.5) { none } else { 1 }
        Memory.fail_writes(WriteFailure.all[rng.below(3)], after: rng.below(4), count: count)
      }

      var mains = Link.cut_after(rng.below(40), leaves: Leftover.all[rng.below(3)])
      (before, first_label) = (driver.list(), Printer.current)
      outcome = with Printer, Memory = edit mains { ask(edit driver, bag, is_forgetting) }
      Memory.restore()

      if outcome == :not_saved {
        expect driver.list() == before
        expect marks(Printer.labels[first_label..]).all(face => face == :crossed_out)
      }

      has_failed = outcome != :succeeded or has_failed and is_forgetting
      if is_failing or mains.is_cut() {
        unsure.add(bag)
      } else if outcome == :succeeded {
        unsure.clear()
      }

      if mains.is_cut() or rng.below(8) == 0 {
        if not mains.is_cut() { Memory.scramble(rng.below(8)) }
        reopened = SavingDriver.open()
        for other in few_bags {
          expect reopened.status(other) == driver.status(other) or unsure.has(other)
        }

        driver = reopened
        unsure.clear()
      }

      var labeled = Set<BagNumber>()
      for at, label in Printer.labels[..Printer.current] {
        if label.face is :printed(number) and not destroyed.has(at) {
          expect driver.status(number) is not none and not labeled.has(number)
          expect label.words == encode(number)
          labeled.add(number)
        }
      }
    }

    // Once the faults have stopped and the roll is good, the record holds up no bag.
    expect Printer.stray_writes == 0
    with Printer = Simulator.new(List.filled(4, Label {})) {
      driver = SavingDriver.open()
      for bag in few_bags {
        driver.forget(bag) catch NotIssued(:in_doubt) { driver.forget(bag) }
      }

      voided = driver.issue(few_bags[0]).voided
      expect voided == [] or has_failed and voided == [:interrupted]
      for bag in few_bags[1..3] { expect driver.issue(bag).voided == [] }
    }
  }
}

type Outcome = succeeded | not_saved | other_failure

fn ask(edit driver: SavingDriver, bag: BagNumber, is_forgetting: Bool) -> Outcome {
  (if is_forgetting { driver.forget(bag) } else { _ = driver.issue(bag) }) catch e {
    return if e is MemoryFault(_) | RecordFull(_) { :not_saved } else { :other_failure }
  }

  :succeeded
}

test "a call that forgets several bags tells the truth, however cuts and faults are mixed" (
  seed: Int,
) {
  with Printer = Simulator.new(List.filled(200, Label {})), Memory = SimulatedMemory.new(8, seed) {
    var rng = random.new(seed), driver = SavingDriver.start(usual_spot)
    var unanswered = Set<BagNumber>()  // The bags whose forgetting may yet show after a restart.
    for _ in 0..40 {
      // This leaves bags issued and in doubt, and some in the memory that the driver doesn't have.
      for _ in 0..2 {
        issue_until_cut(edit driver, few_bags[rng.below(4)], Link.cut_after(rng.below(20)))
      }

      named = List.filled_by(rng.below(6), _ => few_bags[rng.below(4)])
      if rng.below(3) == 0 {
        count: Size? = if rng.chance(0.5) { none } else { 1 }
        Memory.fail_writes(WriteFailure.all[rng.below(3)], after: rng.below(6), count: count)
      }

      before = driver.list()
      mains = Link.cut_after(rng.below(16), leaves: Leftover.all[rng.below(3)])
      kept = with Printer, Memory = take mains { driver.forget_many(named) }
      Memory.restore()

      given_back = kept.map(((bag, _)) => bag)
      gone = named.filter(bag => not given_back.has(bag))
      expect given_back == few_bags.filter(bag => named.has(bag) and given_back.has(bag))
      expect driver.list() == before.filter(((bag, _)) => not gone.has(bag))
      if not gone.is_empty() { unanswered.clear() }
      if kept.find_where(((_, reason)) => reason is :memory(_)) is some(at) {
        expect kept[at..].all(((_, reason)) => reason == kept[at].1)
        expect gone.all(bag => bag < given_back[at])
        if kept[at].1 == :memory(:no_answer) { unanswered.add(given_back[at]) }
      }

      // Refusing the repairs that opening would make leaves the memory as the driver left it.
      Memory.fail_writes()
      reopened = SavingDriver.open()
      Memory.restore()
      expect gone.all(bag => reopened.status(bag) is none)
      for (bag, _) in driver.list() {
        expect reopened.status(bag) is not none or unanswered.has(bag)
      }

      if rng.below(4) == 0 {
        driver = SavingDriver.open()
        unanswered.clear()
      }
    }
  }
}

const shaky_mishaps: List<(Operation, Mishap)> = [
  (:listen, :silent),
  (:write, :command_lost),
  (:print, :command_lost),
  (:cross_out, :jammed),
  (:cross_out, :answer_lost),
]

test "no crossed-out label is issued, and a restart costs a label only after a failure" (
  seed: Int,
) {
  with Printer = Simulator.new(List.filled(400, Label {})), Memory = SimulatedMemory.new(10, seed) {
    var rng = random.new(seed), driver = SavingDriver.start(usual_spot, max_labels: 2)
    var printer = Link.spoiling([])
    var has_failed = false  // Some call has, since a bag was last issued.
    for _ in 0..120 {
      (bag, is_forgetting) = (few_bags[rng.below(4)], rng.chance(0.4))
      is_calm = rng.chance(0.3)
      printer.spoil(shaky_mishaps.filter(_ => not is_calm and rng.chance(0.35)))
      commands = if is_calm { 99 } else { rng.below(60) }
      var mains = Link.cut_after(commands, leaves: Leftover.all[rng.below(3)])
      if not is_calm and rng.chance(0.2) {
        count: Size? = if rng.chance(0.5) { none } else { 1 }
        Memory.fail_writes(WriteFailure.all[rng.below(3)], after: rng.below(6), count: count)
      }

      first_label = Printer.current
      outcome = with Printer, Memory = edit mains {
        with Printer = edit printer { ask(edit driver, bag, is_forgetting) }
      }

      Memory.restore()
      expect printer.prints_over_crosses == 0
      if outcome == :succeeded and not is_forgetting {
        if is_calm {
          expect Printer.current - first_label <= if has_failed { 2 } else { 1 }
        }

        has_failed = false
      }

      if outcome != :succeeded { has_failed = true }
      if mains.is_cut() or rng.chance(0.3) { driver = SavingDriver.open(max_labels: 2) }
    }
  }
}
