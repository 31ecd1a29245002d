// A print that isn't confirmed may come out after the desk has looked. These tests run with both
// kinds of driver, and forget bags singly and together.

import random
import ../bagtag { Issued, NotIssued }
import ../memory { Memory }
import ../printer { LabelId, Printer }
import ../record { BagNumber }
import ../simulated_memory { SimulatedMemory }
import ../simulator { Label, Simulator, chip_in }
import ./drivers { AnyDriver, any_driver }
import ./fixtures { bag_1, bag_2, commands_sent, jams, marks, roll_starting }
import ./link { Link }

with Printer = roll_starting([]), Memory = SimulatedMemory.new(8)

type Answer = forgotten | look_again

fn forget(edit driver: AnyDriver, bag: BagNumber) -> Answer {
  if each(false, true) {
    kept = driver.forget_many([bag])
    expect kept == [] or kept == [(bag, :in_doubt)]
  } else {
    driver.forget(bag) catch NotIssued(:in_doubt) {}
  }

  status = driver.status(bag) else return :forgotten
  expect status == :in_doubt
  :look_again
}

fn hold_up_print(edit driver: AnyDriver, bag: BagNumber) {
  Printer.print.answer_next(:timed_out)
  expect driver.issue(bag) fails NotIssued.in_doubt
}

test "issuing another bag doesn't count as looking again" {
  var driver = any_driver()
  hold_up_print(edit driver, bag_1)
  expect Printer.print(LabelId(0), bag_1) == :done

  restarts_at = each(0..3)
  if restarts_at == 1 { driver.restart() }
  expect driver.issue(bag_2) == Issued { chip: chip_in(1), voided: [] }
  if restarts_at == 2 { driver.restart() }

  labels = Printer.labels
  expect forget(edit driver, bag_1) == :look_again
  expect forget(edit driver, bag_1) == :forgotten
  expect Printer.labels == labels
}

test "a bag whose label another has crossed out is forgotten at once" {
  with Printer = roll_starting([jams]) {
    var driver = any_driver()
    expect driver.issue(bag_1) fails NotIssued.in_doubt
    expect driver.issue(bag_2).voided == [:interrupted]
    expect forget(edit driver, bag_1) == :forgotten
  }
}

test "trying to forget another bag doesn't count as looking again"
    with Printer = roll_starting([jams]) {
  var driver = any_driver()
  expect driver.issue(bag_1) fails NotIssued.in_doubt
  hold_up_print(edit driver, bag_2)
  expect Printer.print(LabelId(1), bag_2) == :done

  _ = forget(edit driver, bag_1)
  expect forget(edit driver, bag_2) == :look_again
  expect forget(edit driver, bag_2) == :forgotten
}

test "crossing out another bag's label doesn't count as looking again" {
  var driver = any_driver()
  hold_up_print(edit driver, bag_1)
  expect Printer.print(LabelId(0), bag_1) == :done
  hold_up_print(edit driver, bag_2)

  expect driver.forget_many([bag_1, bag_2]) == [(bag_1, :in_doubt)]
  expect Printer.labels[1].face == :crossed_out
  expect forget(edit driver, bag_1) == :forgotten
}

test "each remembered bag needs a look of its own" {
  var driver = any_driver()
  for bag in [bag_1, bag_2] { driver.remember(bag, :in_doubt) }
  for bag in [bag_1, bag_2] {
    expect forget(edit driver, bag) == :look_again
    expect forget(edit driver, bag) == :forgotten
  }
}

test "a change of calibration doesn't lose track of a print that's held up" {
  var driver = any_driver()
  hold_up_print(edit driver, bag_1)
  driver.set_same_spot()
  if each(false, true) {
    expect forget(edit driver, bag_1) == :forgotten
    expect Printer.labels[0].face == :crossed_out
    expect Printer.print(LabelId(0), bag_1) == :not_current
  } else {
    expect Printer.print(LabelId(0), bag_1) == :done
    expect forget(edit driver, bag_1) == :look_again
  }
}

// The first bag's print jams. Issuing the second crosses that label out, and its print is held up.
fn jam_one_and_hold_up_another(edit driver: AnyDriver) {
  expect driver.issue(bag_1) fails NotIssued.in_doubt
  hold_up_print(edit driver, bag_2)
  expect marks(Printer.labels) == [:crossed_out]
}

test "forgetting one bag crosses out another's held-up label, and that bag then needs no look" {
  with Printer = roll_starting([jams]) {
    var driver = any_driver()
    jam_one_and_hold_up_another(edit driver)
    expect forget(edit driver, bag_1) == :forgotten
    expect marks(Printer.labels) == [:crossed_out, :crossed_out]
    expect driver.list() == [(bag_2, :in_doubt)]

    commands = commands_sent()
    expect forget(edit driver, bag_2) == :forgotten
    expect commands_sent() == commands
  }
}

test "a bag that needed no look gets one if it's too late to cross out another's label" {
  with Printer = roll_starting([jams]) {
    var driver = any_driver()
    jam_one_and_hold_up_another(edit driver)
    expect Printer.print(LabelId(1), bag_2) == :done
    expect forget(edit driver, bag_1) == :look_again
    expect forget(edit driver, bag_1) == :forgotten
  }
}

test "a look doesn't count after a restart, or once the bag has been remembered again" {
  var driver = any_driver()
  hold_up_print(edit driver, bag_1)
  expect Printer.print(LabelId(0), bag_1) == :done
  labels = Printer.labels
  expect forget(edit driver, bag_1) == :look_again

  if each(false, true) { driver.restart() } else { driver.remember(bag_1, :in_doubt) }
  expect forget(edit driver, bag_1) == :look_again
  expect forget(edit driver, bag_1) == :forgotten
  expect Printer.labels == labels
}

test "after a restart, forgetting leaves a label that jammed for the next bag to cross out" {
  with Printer = roll_starting([jams]) {
    var driver = any_driver()
    expect driver.issue(bag_1) fails NotIssued.in_doubt
    driver.restart()
    expect forget(edit driver, bag_1) == :look_again
    expect forget(edit driver, bag_1) == :forgotten
    expect Printer.current == 0

    expect driver.issue(bag_1) == Issued { chip: chip_in(1), voided: [:not_blank] }
    expect marks(Printer.labels) == [:crossed_out, :printed(bag_1)]
  }
}

// It looks for a bag's label only when it's told to, and destroys any that it finds.
type Desk {
  driver: AnyDriver,
  destroyed: Set<Size> = Set(),  // By their places on the roll.
  held_up: HeldUp? = none,
}

// The port lets this print happen until the printer has answered a later command.
data HeldUp { label: LabelId, bag: BagNumber, moves: Size }

type Step = issue | issue_late | lose_write | come_out | forget | forget_many | set_spot | restart

const few_bags: List<BagNumber> = [0, bag_1, bag_2]

fn Desk.labels_for(self, bag: BagNumber) -> List<Size> {
  List
    .filled_by(Printer.current, at => Size(at))
    .filter(at => Printer.labels[at].face == :printed(bag) and not @destroyed.has(at))
}

fn Desk.look(edit self, bag: BagNumber) { @destroyed.extend(@labels_for(bag)) }

// Its label is destroyed even if it's confirmed, since the bag may be forgotten at any time.
fn Desk.issue(edit self, bag: BagNumber, step: Step) {
  var link = Link.spoiling([])
  if step == :issue_late { link.spoil([(:print, :command_lost)]) }
  if step == :lose_write { link.spoil([(:write, :command_lost)]) }
  with Printer = edit link {
    _ = @driver.issue(bag) catch _ {}
  }

  if step == :issue_late and link.last_printed is some(label) {
    @held_up = HeldUp { label, bag, moves: Printer.move_to.calls.size }
  }

  expect @labels_for(bag).size <= 1
  if @driver.status(bag) is not none { @look(bag) }
}

fn Desk.take_step(edit self, step: Step, bag: BagNumber, other: BagNumber) {
  match step {
    :issue | :issue_late | :lose_write => @issue(bag, step)
    :come_out => if @held_up is some(held) and held.moves == Printer.move_to.calls.size {
      _ = Printer.print(held.label, held.bag)
    }
    :forget => @driver.forget(bag) catch e {
      if e is NotIssued(:in_doubt) { @look(bag) }
    }
    :forget_many => for (kept, reason) in @driver.forget_many([bag, other]) {
      if reason == :in_doubt { @look(kept) }
    }
    :set_spot => @driver.set_same_spot() catch _ {}
    :restart => @driver.restart()
  }
}

test "a desk that looks whenever it's told to never gets two labels for a bag" (seed: Int) {
  var rng = random.new(seed)
  labels = List.filled_by(200, _ => Label { jams: rng.chance(0.2) })
  var desk = Desk { driver: any_driver() }
  with Printer = Simulator.new(labels) {
    for _ in 0..80 {
      if rng.chance(0.1) { Memory.fail_writes(after: rng.below(3)) }
      step = Step.all[rng.below(Step.all.size)]
      desk.take_step(step, few_bags[rng.below(3)], few_bags[rng.below(3)])
      Memory.restore()

      // A bag with no status may be given a label, so it mustn't have one already.
      for bag in few_bags {
        if desk.driver.status(bag) is none { expect desk.labels_for(bag) == [] }
      }
    }
  }

  // Once the faults have stopped, one more look is always enough.
  _ = desk.driver.forget_many(few_bags)
  expect desk.driver.forget_many(few_bags) == []
}
