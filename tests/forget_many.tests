// Forgets several bags in one call.

import ../bagtag { Driver, Issued, NotForgotten, NotIssued }
import ../calibration { calibrate }
import ../printer { LabelId, Printer }
import ../simulator { Face, Label, Model, Simulator, chip_in }

const bag_1 = 125_000_001
const bag_2 = 125_000_002
const bag_3 = 125_000_003
const bag_4 = 125_000_004

const good = Label {}
const jams = Label { jams: true }

fn roll_starting(first: [Label]) -> Simulator { Simulator.new(first + List.filled(9, good)) }

with Printer = roll_starting([])

fn any_driver() -> Driver { Driver.new(calibrate().spot) }

fn commands_sent() -> Int {
  Printer.setup.calls.size
    + Printer.move_to.calls.size
    + Printer.listen.calls.size
    + Printer.read.calls.size
    + Printer.write.calls.size
    + Printer.print.calls.size
    + Printer.cross_out.calls.size
}

test "numbers may be in any order, repeated or unknown, and the printer isn't needed" {
  var driver = any_driver()
  for bag in bag_1..=bag_4 { _ = driver.issue(bag) }
  commands = commands_sent()
  expect driver.forget_many([bag_3, bag_1, bag_3, 125_000_009]) == []
  expect commands_sent() == commands
  expect driver.list() == [(bag_2, :issued), (bag_4, :issued)]
  expect driver.issue(bag_1) == Issued { chip: chip_in(4), voided: [] }
  expect Printer.labels[4].face == :printed(bag_1)
}

test "a call with no numbers forgets nothing" {
  var driver = any_driver()
  _ = driver.issue(bag_1)
  expect driver.forget_many([]) == []
  expect driver.list() == [(bag_1, :issued)]
}

test "a bag in doubt has its label crossed out" with Printer = roll_starting([good, jams]) {
  var driver = any_driver()
  _ = driver.issue(bag_1)
  expect driver.issue(bag_2) fails NotIssued.in_doubt
  expect driver.forget_many([bag_1, bag_2]) == []
  expect Printer.labels[1].face == :crossed_out and driver.list() == []
  expect driver.issue(bag_2) == Issued { chip: chip_in(2), voided: [] }
  expect Printer.labels[2].face == :printed(bag_2)
}

test "a bag that can't be forgotten is given back, and the call goes on" {
  with Printer = roll_starting([good, good, jams]) {
    var driver = any_driver()
    for bag in [bag_1, bag_3] { _ = driver.issue(bag) }
    expect driver.issue(bag_2) fails NotIssued.in_doubt
    with Printer = Simulator.new(List.filled(9, good), Model { pitch: 38, chip_offset: 19 }) {
      expect driver.forget_many([bag_1, bag_2, bag_3]) == [(bag_2, :driver(:needs_calibration))]
      expect Printer.labels == List.filled(9, good)
      expect driver.list() == [(bag_2, :in_doubt)]
    }
  }
}

// Leaves bags 1 and 3 in doubt, and bags 2 and 4 issued. The printer may yet print bag 3, on the
// fourth label.
fn with_two_in_doubt(edit driver: Driver) {
  for bag in [bag_2, bag_4] { _ = driver.issue(bag) }
  for bag in [bag_1, bag_3] {
    Printer.print.answer_next(:timed_out)
    expect driver.issue(bag) fails NotIssued.in_doubt
  }
}

test "a label that comes out after the desk has looked holds up every bag that's in doubt" {
  var driver = any_driver()
  with_two_in_doubt(edit driver)
  expect Printer.print(LabelId(3), bag_3) == :done

  expect driver.forget_many([bag_4, bag_3, bag_2, bag_1])
    == [(bag_1, :driver(:in_doubt)), (bag_3, :driver(:in_doubt))]
  expect driver.list() == [(bag_1, :in_doubt), (bag_3, :in_doubt)]

  // This time the desk finds the label, and destroys it.
  expect driver.forget_many([bag_1, bag_3]) == [] and driver.list() == []
}

test "a bag that's named twice isn't tried again before the desk has looked" {
  var driver = any_driver()
  driver.remember(bag_1, :in_doubt)
  expect driver.forget_many([bag_1, bag_1]) == [(bag_1, :driver(:in_doubt))]
  expect driver.list() == [(bag_1, :in_doubt)]
}

test "a printer that fails for one bag is tried again for the next" {
  var driver = any_driver()
  with_two_in_doubt(edit driver)
  Printer.move_to.answer_next(:jammed)
  expect driver.forget_many([bag_1, bag_2, bag_3]) == [(bag_1, :printer(:jammed))]
  expect driver.list() == [(bag_1, :in_doubt), (bag_4, :issued)]
  expect Printer.labels[3].face == :crossed_out
}
