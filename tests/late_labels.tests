// A print that isn't confirmed may come out after the desk has looked. These tests run with both
// kinds of driver, and forget bags singly and together.

import ../bagtag { Issued, NotIssued }
import ../memory { Memory }
import ../printer { LabelId, Printer }
import ../record { BagNumber }
import ../simulated_memory { SimulatedMemory }
import ../simulator { Label, Simulator, chip_in }
import ./drivers { AnyDriver, any_driver }

const bag_1 = 125_000_001
const bag_2 = 125_000_002

const good = Label {}
const jams = Label { jams: true }

fn roll_starting(first: [Label]) -> Simulator { Simulator.new(first + List.filled(9, good)) }

with Printer = roll_starting([]), Memory = SimulatedMemory.new(8)

type Answer = forgotten | look_again

fn forget(edit driver: AnyDriver, bag: BagNumber) -> Answer {
  if each(false, true) {
    kept = driver.forget_many([bag])
    expect kept == [] or kept == [(bag, :in_doubt)]
  } else {
    driver.forget(bag) catch NotIssued(:in_doubt) {}
  }

  (_, status) = driver.list().first_where(((listed, _)) => listed == bag) else return :forgotten
  expect status == :in_doubt
  :look_again
}

fn hold_up_print(edit driver: AnyDriver, bag: BagNumber) {
  Printer.print.answer_next(:timed_out)
  expect driver.issue(bag) fails NotIssued.in_doubt
}

test "issuing another bag doesn't count as looking again" {
  var driver = any_driver()
  hold_up_print(edit driver, bag_1)
  expect Printer.print(LabelId(0), bag_1) == :done

  restarts_at = each(0..3)
  if restarts_at == 1 { driver.restart() }
  expect driver.issue(bag_2) == Issued { chip: chip_in(1), voided: [] }
  if restarts_at == 2 { driver.restart() }

  labels = Printer.labels
  expect forget(edit driver, bag_1) == :look_again
  expect forget(edit driver, bag_1) == :forgotten
  expect Printer.labels == labels
}

test "a bag whose label another has crossed out is forgotten at once" {
  with Printer = roll_starting([jams]) {
    var driver = any_driver()
    expect driver.issue(bag_1) fails NotIssued.in_doubt
    expect driver.issue(bag_2).voided == [:interrupted]
    expect forget(edit driver, bag_1) == :forgotten
  }
}

test "nor does trying to forget another bag count" with Printer = roll_starting([jams]) {
  var driver = any_driver()
  expect driver.issue(bag_1) fails NotIssued.in_doubt
  hold_up_print(edit driver, bag_2)
  expect Printer.print(LabelId(1), bag_2) == :done

  _ = forget(edit driver, bag_1)
  expect forget(edit driver, bag_2) == :look_again
  expect forget(edit driver, bag_2) == :forgotten
}

test "nor does crossing out another bag's label, which settles only that bag" {
  var driver = any_driver()
  hold_up_print(edit driver, bag_1)
  expect Printer.print(LabelId(0), bag_1) == :done
  hold_up_print(edit driver, bag_2)

  expect driver.forget_many([bag_1, bag_2]) == [(bag_1, :in_doubt)]
  expect Printer.labels[1].face == :crossed_out
  expect forget(edit driver, bag_1) == :forgotten
}

test "each remembered bag needs a look of its own" {
  var driver = any_driver()
  for bag in [bag_1, bag_2] { driver.remember(bag, :in_doubt) }
  for bag in [bag_1, bag_2] {
    expect forget(edit driver, bag) == :look_again
    expect forget(edit driver, bag) == :forgotten
  }
}

test "a change of calibration doesn't lose track of a print that's held up" {
  var driver = any_driver()
  hold_up_print(edit driver, bag_1)
  driver.set_same_spot()
  if each(false, true) {
    expect forget(edit driver, bag_1) == :forgotten
    expect Printer.labels[0].face == :crossed_out
    expect Printer.print(LabelId(0), bag_1) == :not_current
  } else {
    expect Printer.print(LabelId(0), bag_1) == :done
    expect forget(edit driver, bag_1) == :look_again
  }
}
