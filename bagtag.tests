import ./calibration { calibrate }
import ./simulator { Label, Model, Simulator, chip_in }
import ./tests/fixtures { bag_1, bag_2, bag_3, dead, faces, good, jams, usual_spot }

test "a calibrated printer uses one label for each bag, and takes under half a second" {
  var printer = Simulator.new([good, good, good])
  var driver = with Printer = edit printer { Driver.new(calibrate().spot) }
  expect printer.elapsed < 15s

  for at, bag in [9_999_999_999, 0, 125_123_456] {
    start = printer.elapsed
    issued = with Printer = edit printer { driver.issue(bag) }
    expect issued == Issued { chip: chip_in(at), voided: [] }
    expect printer.labels[at].face == :printed(bag)
    expect record.decode(printer.labels[at].words) == bag
    expect printer.elapsed - start < 500ms
  }
}

test "bad labels are crossed out, and the bag gets the next good one" {
  torn = Label { defect: :dies_after(1) }
  used = Label { words: record.encode(8) }
  var printer = Simulator.new([dead, torn, used, good, good]), driver = Driver.new(usual_spot)
  issued = with Printer = edit printer { driver.issue(7) }
  expect issued == Issued { chip: chip_in(3), voided: [:no_chip, :unverified, :not_blank] }
  expect faces(printer.labels) == [:crossed_out, :crossed_out, :crossed_out, :printed(7), :blank]
}

test "a bag is refused a second label" with Printer = Simulator.new([good, good]) {
  var driver = Driver.new(usual_spot)
  _ = driver.issue(7)
  expect driver.issue(7) fails NotIssued.already_issued
  expect driver.status(7) == :issued and driver.status(8) is none
  expect Printer.labels[1] == good
}

test "a run of bad labels stops at the limit, and the bag can be tried again" {
  with Printer = Simulator.new([dead, dead, dead, good]) {
    var driver = Driver.new(usual_spot, max_labels: 2)
    expect driver.issue(7) fails NotIssued.too_many_voids([:no_chip, :no_chip])
    expect Printer.current == 2
    expect driver.issue(7).chip == chip_in(3)
  }
}

test "a bag uses up to five labels, unless the driver is told otherwise" {
  with Printer = Simulator.new(List.filled(6, dead)) {
    var driver = Driver.new(usual_spot)
    expect driver.issue(7) fails NotIssued.too_many_voids(_)
    expect Printer.current == 5
  }
}

test "a bag that meets the end of the roll gets its label from the next" {
  var driver = Driver.new(usual_spot)
  with Printer = Simulator.new([dead]) { expect driver.issue(7) fails PrinterFault.out_of_paper }
  with Printer = Simulator.new([good]) { expect driver.issue(7).voided == [] }
}

test "a jam while printing leaves the bag in doubt, and the label is crossed out" {
  var printer = Simulator.new([jams, good, good]), driver = Driver.new(usual_spot)
  with Printer = edit printer {
    for _ in 0..2 { expect driver.issue(7) fails NotIssued.in_doubt }
    expect driver.issue(8).voided == [:interrupted]
  }

  expect faces(printer.labels) == [:crossed_out, :printed(8), :blank]
}

test "a label that jammed as it was crossed out isn't used, even if its chip then works" {
  var printer = Simulator.new([jams, good]), driver = Driver.new(usual_spot)
  with Printer = edit printer {
    for _ in 0..12 { Printer.listen.answer_next(:nothing) }
    expect driver.issue(7) fails PrinterFault.jammed
    expect driver.issue(7).voided == [:interrupted]
  }

  expect faces(printer.labels) == [:crossed_out, :printed(7)]
}

test "a label that's fed out by hand is reported" with Printer = Simulator.new([dead, good]) {
  var driver = Driver.new(usual_spot)
  Printer.cross_out.answer_next(:not_current)
  expect driver.issue(7) fails PrinterFault.label_moved
}

test "a forgotten bag can have a new label, and the others still can't" {
  with Printer = Simulator.new([good, jams, good]) {
    var driver = Driver.new(usual_spot)
    _ = driver.issue(6)
    expect driver.issue(7) fails NotIssued.in_doubt
    driver.forget(7)
    expect Printer.labels[1].face == :crossed_out
    expect driver.issue(7) == Issued { chip: chip_in(2), voided: [] }
    expect driver.issue(6) fails NotIssued.already_issued
  }
}

test "bags are listed in order of number, until they're forgotten" {
  with Printer = Simulator.new([good, good, jams]) {
    var driver = Driver.new(usual_spot)
    expect driver.list() == []
    for bag in [10, 8] { _ = driver.issue(bag) }
    expect driver.issue(9) fails NotIssued.in_doubt
    expect driver.list() == [(8, :issued), (9, :in_doubt), (10, :issued)]
    driver.forget(8)
    expect driver.list() == [(9, :in_doubt), (10, :issued)]
  }
}

// This is what a desk does once it has seen that no label came out.
fn reprint(edit driver: Driver, bag: BagNumber) -> Issued {
  driver.forget(bag)
  driver.issue(bag)
}

test "a label that comes out after the desk has looked isn't followed by a second" {
  with Printer = Simulator.new([good, good]) {
    var driver = Driver.new(usual_spot)
    Printer.print.answer_next(:timed_out)
    expect driver.issue(7) fails NotIssued.in_doubt

    restarts = each(false, true)
    if restarts {
      driver = Driver.new(usual_spot)
      driver.remember(7, :in_doubt)
    }

    // The desk sees no label, and then the printer gets to the command that was waiting.
    expect Printer.labels[0].face == :blank
    expect Printer.print(LabelId(0), 7) == :done

    expect reprint(edit driver, 7) fails NotIssued.in_doubt
    expect driver.status(7) == :in_doubt and Printer.labels[1] == good

    // This time the desk finds the label, and destroys it.
    expect reprint(edit driver, 7) == Issued { chip: chip_in(1), voided: [] }
  }
}

test "a bag stays in doubt until the printer confirms that its label is crossed out" {
  with Printer = Simulator.new([good, good]) {
    var driver = Driver.new(usual_spot)
    Printer.print.answer_next(:timed_out)
    expect driver.issue(7) fails NotIssued.in_doubt
    match each(0..4) {
      0 => Printer.setup.answer_next(:timed_out)
      1 => Printer.move_to.answer_next(:jammed)
      2 => Printer.cross_out.answer_next(:timed_out)
      else => Printer.cross_out.answer_next(:not_current)
    }

    expect driver.forget(7) fails PrinterFault(_)
    expect driver.status(7) == :in_doubt

    driver.forget(7)
    expect Printer.print(LabelId(0), 7) == :not_current
    expect driver.issue(7) == Issued { chip: chip_in(1), voided: [] }
  }
}

test "a bag whose label can no longer come out is forgotten without the printer" {
  with Printer = Simulator.new([jams, good]) {
    var driver = Driver.new(usual_spot)
    expect driver.issue(7) fails NotIssued.in_doubt
    _ = driver.issue(8)
    for bag in [7, 8, 9] {
      driver.forget(bag)
      expect driver.status(bag) is none
    }

    expect Printer.setup.calls.size == 2
  }
}

test "after a restart, remembered bags are refused and a partly written label is voided" {
  partly_written = Label { words: [0, 0, 0, 9] }
  with Printer = Simulator.new([partly_written, good]) {
    var driver = Driver.new(usual_spot)
    driver.remember(7, :issued)
    driver.remember(8, :in_doubt)
    expect driver.issue(7) fails NotIssued.already_issued
    expect driver.issue(8) fails NotIssued.in_doubt
    expect driver.issue(9) == Issued { chip: chip_in(1), voided: [:not_blank] }
  }
}

test "a bad link wastes no label before writing has begun" with Printer = Simulator.new([good]) {
  var driver = Driver.new(usual_spot)
  match each(0..4) {
    0 => Printer.setup.answer_next(:timed_out)
    1 => Printer.move_to.answer_next(:timed_out)
    2 => Printer.listen.answer_next(:timed_out)
    else => Printer.read.answer_next(:malformed)
  }

  expect driver.issue(7) fails PrinterFault.no_answer
  expect driver.issue(7).voided == []
}

test "a bad link wastes one label once writing has begun" {
  var printer = Simulator.new([good, good, good]), driver = Driver.new(usual_spot)
  with Printer = edit printer {
    Printer.write.answer_next(:timed_out)
    expect driver.issue(7) fails PrinterFault.no_answer
    expect driver.issue(7).voided == [:interrupted]
  }

  expect faces(printer.labels) == [:crossed_out, :printed(7), :blank]
}

test "a label that was left unfinished is still crossed out after calls that are refused" {
  with Printer = Simulator.new([good, good]) {
    var driver = Driver.new(usual_spot)
    Printer.write.answer_next(:timed_out)
    expect driver.issue(7) fails PrinterFault.no_answer

    driver.remember(8, :issued)
    expect driver.issue(8) fails NotIssued.already_issued
    driver.spot.pitch = 75
    expect driver.issue(7) fails NotIssued.needs_calibration
    driver.spot = usual_spot
    Printer.move_to.answer_next(:jammed)
    expect driver.issue(7) fails PrinterFault.jammed
    expect driver.issue(7) == Issued { chip: chip_in(1), voided: [:interrupted] }
  }
}

test "a jam before writing is reported" with Printer = Simulator.new([good]) {
  var driver = Driver.new(usual_spot)
  Printer.move_to.answer_next(:jammed)
  expect driver.issue(7) fails PrinterFault.jammed
  expect driver.issue(7).voided == []
}

test "any print that isn't confirmed leaves the bag in doubt" with Printer = Simulator.new([good]) {
  var driver = Driver.new(usual_spot)
  Printer.print.answer_next(each(:not_current, :timed_out, :malformed))
  expect driver.issue(7) fails NotIssued.in_doubt
  expect driver.status(7) == :in_doubt
}

const short_stock = Model { pitch: 38, chip_offset: 19 }

test "a roll of shorter labels is left alone until it has been calibrated" {
  var driver = with Printer = Simulator.new(List.filled(12, good)) { Driver.new(calibrate().spot) }
  with Printer = Simulator.new(List.filled(12, good), short_stock) {
    for bag in bag_1..=bag_3 {
      expect driver.issue(bag) fails NotIssued.needs_calibration
      expect driver.status(bag) is none
    }

    expect Printer.labels == List.filled(12, good) and Printer.stray_writes == 0

    driver.spot = calibrate().spot
    for at in 0..3 {
      expect driver.issue(bag_1 + at) == Issued { chip: chip_in(at), voided: [] }
      expect Printer.labels[at].face == :printed(bag_1 + at)
      expect record.decode(Printer.labels[at].words) == bag_1 + at
    }
  }
}

test "a new roll needs calibrating only if its length differs, and only for a new bag" {
  var printer = Simulator.new(List.filled(12, good))
  var driver = with Printer = edit printer { Driver.new(calibrate().spot) }
  with Printer = edit printer { _ = driver.issue(bag_1) }
  with Printer = Simulator.new(List.filled(12, good)) {
    expect driver.issue(bag_2) == Issued { chip: chip_in(0), voided: [] }
  }

  driver.remember(7, :in_doubt)
  model = each(short_stock, Model { pitch: 75 }, Model { pitch: 77 })
  with Printer = Simulator.new(List.filled(12, good), model) {
    expect driver.issue(bag_1) fails NotIssued.already_issued
    expect driver.issue(7) fails NotIssued.in_doubt
    expect driver.issue(bag_3) fails NotIssued.needs_calibration
    expect Printer.labels == List.filled(12, good)
  }
}
