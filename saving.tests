// A restart is a call of `open`, which keeps only the memory, and the printer with its paper.

import ./calibration { calibrate }
import ./printer { LabelId }
import ./simulated_memory { SimulatedMemory, WriteFailure }
import ./simulator { Label, Model, Simulator, chip_in }
import ./tests/drivers { started }
import ./tests/fixtures { bag_1, bag_2, bag_3, dead, marks, roll_starting }
import ./tests/link { Link }

fn good_roll(model: Model = Model {}) -> Simulator {
  Simulator.new(List.filled(12, Label {}), model)
}

with Printer = good_roll(), Memory = SimulatedMemory.new()

test "a restart brings back the bags and the calibration" {
  var driver = started()
  for bag in [bag_2, bag_1] { _ = driver.issue(bag) }

  driver = SavingDriver.open()
  expect driver.list() == [(bag_1, :issued), (bag_2, :issued)]
  for bag in [bag_1, bag_2] { expect driver.issue(bag) fails NotIssued.already_issued }
  expect driver.issue(bag_3) == Issued { chip: chip_in(2), voided: [] }
  expect marks(Printer.labels) == [:printed(bag_2), :printed(bag_1), :printed(bag_3)]
  expect Printer.move_to.calls.last()?.args.position == 44
}

test "a memory that has never been used holds no record, and isn't changed" {
  expect SavingDriver.open() fails NotOpened.no_record
  expect Memory.writes == 0
}

test "a new calibration is saved, and the bags are kept" {
  var driver = started()
  _ = driver.issue(bag_1)
  with Printer = good_roll(Model { pitch: 38, chip_offset: 19 }) {
    driver = SavingDriver.open()
    expect driver.issue(bag_2) fails NotIssued.needs_calibration
    expect Printer.labels == List.filled(12, Label {})

    driver.set_spot(calibrate().spot)
    expect driver.spot().position == 19
    driver = SavingDriver.open()
    expect driver.issue(bag_2) == Issued { chip: chip_in(0), voided: [] }
    expect Printer.move_to.calls.last()?.args.position == 19
    expect driver.issue(bag_1) fails NotIssued.already_issued
  }
}

test "remembering and forgetting are saved" {
  var driver = started()
  driver.remember(bag_1, :issued)
  driver.remember(bag_2, :issued)
  driver.remember(bag_2, :in_doubt)
  driver.forget(bag_1)
  expect driver.list() == [(bag_2, :in_doubt)]
  expect SavingDriver.open().list() == [(bag_2, :in_doubt)]
}

test "the limit on labels is given when starting or opening" {
  spot = calibrate().spot
  with Printer = Simulator.new(List.filled(20, Label { defect: :dead })) {
    var driver = SavingDriver.start(spot, max_labels: 2)
    expect driver.issue(bag_1) fails NotIssued.too_many_voids(_) and Printer.current == 2
    driver = SavingDriver.open(max_labels: 3)
    expect driver.issue(bag_1) fails NotIssued.too_many_voids(_) and Printer.current == 5
    driver = SavingDriver.open()
    expect driver.issue(bag_1) fails NotIssued.too_many_voids(_) and Printer.current == 10
  }
}

test "a memory that refuses writes stops issuing and forgetting, until it works again" {
  var driver = started()
  _ = driver.issue(bag_1)
  Memory.fail_writes()
  for _ in 0..3 {
    expect driver.issue(bag_2) fails MemoryFault.refused
    expect driver.forget(bag_1) fails MemoryFault.refused
    expect driver.list() == [(bag_1, :issued)]
  }

  expect marks(Printer.labels) == [:printed(bag_1)]
  expect SavingDriver.open().list() == [(bag_1, :issued)]

  // However often the desk tried, only one label was wasted.
  Memory.restore()
  expect driver.issue(bag_2) == Issued { chip: chip_in(2), voided: [:interrupted] }
  driver.forget(bag_1)
  expect SavingDriver.open().list() == [(bag_2, :issued)]
}

test "a print that the printer has confirmed succeeds, even if that can't be saved" {
  var driver = started()
  Memory.fail_writes(each(WriteFailure.all), after: each(2, 3))
  expect driver.issue(bag_1) == Issued { chip: chip_in(0), voided: [] }
  expect driver.status(bag_1) == :issued and SavingDriver.open().status(bag_1) is not none

  Memory.restore()
  _ = driver.issue(bag_2)
  expect SavingDriver.open().list() == [(bag_1, :issued), (bag_2, :issued)]
}

test "a bag whose label was crossed out stays in doubt until forgetting it can be saved" {
  var driver = started()
  Printer.print.answer_next(:timed_out)
  expect driver.issue(bag_1) fails NotIssued.in_doubt
  Memory.fail_writes()
  expect driver.forget(bag_1) fails MemoryFault.refused
  expect driver.status(bag_1) == :in_doubt and marks(Printer.labels) == [:crossed_out]

  Memory.restore()
  driver.forget(bag_1)
  expect SavingDriver.open().list() == []
}

test "a full record refuses a new bag, but only after the other reasons" {
  with Memory = SimulatedMemory.new(6) {
    var driver = started()
    driver.remember(bag_1, :issued)
    driver.remember(bag_2, :in_doubt)
    moves = Printer.move_to.calls.size
    expect driver.issue(bag_3) fails RecordFull {}
    expect driver.remember(bag_3, :issued) fails RecordFull {}
    expect driver.issue(bag_1) fails NotIssued.already_issued
    expect driver.issue(bag_2) fails NotIssued.in_doubt
    driver.set_spot(Spot { ..driver.spot(), pitch: 38 })
    expect driver.issue(bag_3) fails NotIssued.needs_calibration
    expect Printer.move_to.calls.size == moves
    expect driver.list() == [(bag_1, :issued), (bag_2, :in_doubt)]
  }
}

test "a label that jammed as it was crossed out isn't issued after a restart" {
  var driver = started()
  if each(false, true) {
    Printer.write.answer_next(:timed_out)
    expect driver.issue(bag_1) fails PrinterFault.no_answer
  } else {
    for _ in 0..12 { Printer.listen.answer_next(:nothing) }
  }

  // The label stays in the printer with its chip blank, and may have been marked.
  Printer.cross_out.answer_next(:jammed)
  expect driver.issue(bag_1) fails PrinterFault.jammed
  if each(false, true) { driver.set_spot(driver.spot()) }

  for _ in 0..each(1, 2) { driver = SavingDriver.open() }
  expect driver.issue(bag_1) == Issued { chip: chip_in(1), voided: [:interrupted] }
  expect Printer.print(LabelId(0)) never called
  expect marks(Printer.labels) == [:crossed_out, :printed(bag_1)]
}

test "a restart costs no label after one that was crossed out with no fault" {
  with Printer = Simulator.new([Label {}, Label { defect: :dead }] + List.filled(9, Label {})) {
    var driver = started()
    for bag in [bag_1, bag_2] { _ = driver.issue(bag) }
    driver = SavingDriver.open()
    _ = driver.issue(bag_3)
    expect marks(Printer.labels)
      == [:printed(bag_1), :crossed_out, :printed(bag_2), :printed(bag_3)]
  }
}

test "a restart costs no label once one that jammed has gone, and a call has succeeded" {
  var driver = started()
  Printer.print.answer_next(:jammed)
  expect driver.issue(bag_1) fails NotIssued.in_doubt
  Printer.cross_out.answer_next(:timed_out)
  expect driver.issue(bag_2) fails PrinterFault.no_answer
  match each(0..3) {
    0 => driver.forget(bag_1)
    1 => _ = driver.issue(bag_2)
    else => {
      expect Printer.cross_out(LabelId(0)) == :done
      expect driver.issue(bag_2).voided == []
    }
  }

  driver = SavingDriver.open()
  expect driver.issue(bag_3).voided == []
}

test "a cross whose answer was lost costs a good label only if the desk restarts" {
  with Printer = roll_starting([dead]) {
    var driver = started()
    with Printer = Link.spoiling([(:cross_out, :answer_lost)]) {
      expect driver.issue(bag_1) fails PrinterFault.no_answer
    }

    expect marks(Printer.labels) == [:crossed_out]
    if each(false, true) {
      expect driver.issue(bag_1) == Issued { chip: chip_in(1), voided: [] }
      expect marks(Printer.labels) == [:crossed_out, :printed(bag_1)]
    } else {
      driver = SavingDriver.open()
      expect driver.issue(bag_1) == Issued { chip: chip_in(2), voided: [:interrupted] }
      driver = SavingDriver.open()
      expect driver.issue(bag_2) == Issued { chip: chip_in(3), voided: [] }
      expect marks(Printer.labels) == [:crossed_out, :crossed_out, :printed(bag_1), :printed(bag_2)]
    }
  }
}

test "a cross that jammed stays on record when a bag is forgotten between two restarts" {
  var driver = started()
  _ = driver.issue(bag_1)
  Printer.write.answer_next(:timed_out)
  expect driver.issue(bag_2) fails PrinterFault.no_answer
  Printer.cross_out.answer_next(:jammed)
  expect driver.issue(bag_2) fails PrinterFault.jammed

  driver = SavingDriver.open()
  driver.forget(bag_1)
  driver = SavingDriver.open()
  expect driver.issue(bag_2) == Issued { chip: chip_in(2), voided: [:interrupted] }
  expect marks(Printer.labels) == [:printed(bag_1), :crossed_out, :printed(bag_2)]
}

test "a memory that fails just after a cross was saved stops the bag, and costs one good label" {
  with Printer = roll_starting([dead]) {
    var driver = started()
    Memory.fail_writes(after: 2)
    expect driver.issue(bag_1) fails MemoryFault.refused
    expect marks(Printer.labels) == [:crossed_out] and driver.list() == []

    Memory.restore()
    expect driver.issue(bag_1) == Issued { chip: chip_in(2), voided: [:interrupted] }
    expect marks(Printer.labels) == [:crossed_out, :crossed_out, :printed(bag_1)]
  }
}

test "a cross on record costs only the label that's current when the driver first looks" {
  var driver = started()
  for _ in 0..12 { Printer.listen.answer_next(:nothing) }
  Printer.cross_out.answer_next(:jammed)
  expect driver.issue(bag_1) fails PrinterFault.jammed

  driver = SavingDriver.open()
  Memory.fail_writes()
  expect driver.issue(bag_1) fails MemoryFault.refused
  Memory.restore()
  expect Printer.cross_out(LabelId(0)) == :done
  expect driver.issue(bag_1) == Issued { chip: chip_in(1), voided: [] }
}

test "a cross that can't be saved isn't made" {
  with Printer = Simulator.new([Label { defect: :dead }, Label {}, Label {}, Label {}]) {
    var driver = started()
    Memory.fail_writes(each(WriteFailure.all), after: each(0, 1))
    expect driver.issue(bag_1) fails MemoryFault(_)
    expect Printer.cross_out never called

    Memory.restore()
    expect driver.issue(bag_1) == Issued { chip: chip_in(1), voided: [:no_chip] }
  }
}

test "a bag on a good label takes four writes to the memory, and a voided label four more" {
  with Printer = Simulator.new([Label {}, Label { defect: :dead }, Label {}, Label {}]) {
    var driver = started()
    for (bag, expected) in [(bag_1, 4), (bag_2, 8), (bag_3, 4)] {
      writes = Memory.writes
      _ = driver.issue(bag)
      expect Memory.writes - writes == expected
    }
  }
}
