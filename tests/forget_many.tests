// Forgets several bags in one call. A restart is a call of `open`, which keeps only the memory, and
// the printer with its paper.

import ../bagtag { Issued, NotForgotten, NotIssued, Status }
import ../memory { Memory, MemoryFault }
import ../printer { LabelId, Printer }
import ../record { BagNumber }
import ../saving { RecordFull, SavingDriver }
import ../simulated_memory { Leftover, SimulatedMemory }
import ../simulator { Face, Label, Model, Simulator, chip_in }
import ./drivers { AnyDriver, any_driver, started }
import ./fixtures { bag_1, bag_2, bag_3, bag_4, commands_sent, good, jams, roll_starting }

with Printer = roll_starting([]), Memory = SimulatedMemory.new()

test "numbers may be in any order, repeated or unknown, and the printer isn't needed" {
  var driver = any_driver()
  for bag in bag_1..=bag_4 { _ = driver.issue(bag) }
  commands = commands_sent()
  expect driver.forget_many([bag_3, bag_1, bag_3, 125_000_009]) == []
  expect commands_sent() == commands
  expect driver.list() == [(bag_2, :issued), (bag_4, :issued)]
  expect driver.issue(bag_1) == Issued { chip: chip_in(4), voided: [] }
  expect Printer.labels[4].face == :printed(bag_1)
}

test "a call with no numbers forgets nothing" {
  var driver = any_driver()
  _ = driver.issue(bag_1)
  expect driver.forget_many([]) == []
  expect driver.list() == [(bag_1, :issued)]
}

test "a bag in doubt has its label crossed out" with Printer = roll_starting([good, jams]) {
  var driver = any_driver()
  _ = driver.issue(bag_1)
  expect driver.issue(bag_2) fails NotIssued.in_doubt
  expect driver.forget_many([bag_1, bag_2]) == []
  expect Printer.labels[1].face == :crossed_out and driver.list() == []
  expect driver.issue(bag_2) == Issued { chip: chip_in(2), voided: [] }
  expect Printer.labels[2].face == :printed(bag_2)
}

test "a bag that can't be forgotten is given back, and the call goes on" {
  with Printer = roll_starting([good, good, jams]) {
    var driver = any_driver()
    for bag in [bag_1, bag_3] { _ = driver.issue(bag) }
    expect driver.issue(bag_2) fails NotIssued.in_doubt
    with Printer = Simulator.new(List.filled(9, good), Model { pitch: 38, chip_offset: 19 }) {
      expect driver.forget_many([bag_1, bag_2, bag_3]) == [(bag_2, :needs_calibration)]
      expect Printer.labels == List.filled(9, good)
      expect driver.list() == [(bag_2, :in_doubt)]
    }
  }
}

// Leaves bags 1 and 3 in doubt, and bags 2 and 4 issued. The printer may yet print bag 3, on the
// fourth label.
fn with_two_in_doubt(edit driver: AnyDriver) {
  for bag in [bag_2, bag_4] { _ = driver.issue(bag) }
  for bag in [bag_1, bag_3] {
    Printer.print.answer_next(:timed_out)
    expect driver.issue(bag) fails NotIssued.in_doubt
  }
}

test "a late label holds up its own bag, and the first in doubt that's too late to cross it out" {
  var driver = any_driver()
  with_two_in_doubt(edit driver)
  expect Printer.print(LabelId(3), bag_3) == :done

  expect driver.forget_many([bag_4, bag_3, bag_2, bag_1])
    == [(bag_1, :in_doubt), (bag_3, :in_doubt)]
  expect driver.list() == [(bag_1, :in_doubt), (bag_3, :in_doubt)]

  // This time the desk finds the label, and destroys it.
  expect driver.forget_many([bag_1, bag_3]) == [] and driver.list() == []
}

test "a bag that's named twice isn't tried again before the desk has looked" {
  var driver = any_driver()
  driver.remember(bag_1, :in_doubt)
  expect driver.forget_many([bag_1, bag_1]) == [(bag_1, :in_doubt)]
  expect driver.list() == [(bag_1, :in_doubt)]
}

test "a printer that fails for one bag is tried again for the next" {
  var driver = any_driver()
  with_two_in_doubt(edit driver)
  Printer.move_to.answer_next(:jammed)
  expect driver.forget_many([bag_1, bag_2, bag_3]) == [(bag_1, :printer(:jammed))]
  expect driver.list() == [(bag_1, :in_doubt), (bag_4, :issued)]
  expect Printer.labels[3].face == :crossed_out
}

test "a memory that refuses writes has every bag given back, until it works again" {
  var driver = started()
  for bag in bag_1..=bag_3 { _ = driver.issue(bag) }
  Memory.fail_writes()
  expect driver.forget_many([bag_3, bag_1])
    == [(bag_1, :memory(:refused)), (bag_3, :memory(:refused))]
  expect driver.list() == [(bag_1, :issued), (bag_2, :issued), (bag_3, :issued)]

  Memory.restore()
  expect driver.forget_many([bag_3, bag_1]) == []
  expect SavingDriver.open().list() == [(bag_2, :issued)]
}

test "once the memory has failed, neither it nor the printer is tried again" {
  var driver = started()
  for bag in [bag_1, bag_2] { _ = driver.issue(bag) }
  Printer.print.answer_next(:timed_out)
  expect driver.issue(bag_3) fails NotIssued.in_doubt

  commands = commands_sent()
  Memory.fail_writes(after: 2, count: 1)
  expect driver.forget_many([bag_1, bag_2, bag_3, bag_4])
    == [(bag_2, :memory(:refused)), (bag_3, :memory(:refused)), (bag_4, :memory(:refused))]
  expect commands_sent() == commands
  expect driver.list() == [(bag_2, :issued), (bag_3, :in_doubt)]
  expect SavingDriver.open().list() == driver.list()
}

test "a bag that was given back before the memory failed keeps its own reason" {
  var driver = started()
  for bag in [bag_1, bag_3] { driver.remember(bag, :in_doubt) }
  driver.remember(bag_2, :issued)
  Memory.fail_writes()
  expect driver.forget_many([bag_1, bag_2, bag_3])
    == [(bag_1, :in_doubt), (bag_2, :memory(:refused)), (bag_3, :memory(:refused))]
}

test "a bag with no status is given back while a restart could bring it back" {
  var driver = started()
  Memory.fail_writes(:answer_lost, after: 1)
  expect driver.remember(bag_2, :issued) fails MemoryFault.no_answer
  Memory.fail_writes()
  expect driver.forget_many([bag_1, bag_2])
    == [(bag_1, :memory(:refused)), (bag_2, :memory(:refused))]

  Memory.restore()
  expect driver.forget_many([bag_1, bag_2]) == []
  expect SavingDriver.open().list() == []
}

test "a cut at any write leaves each bag issued or gone, and the call can be made again" {
  var driver = started()
  for bag in bag_1..=bag_4 { _ = driver.issue(bag) }

  // Each bag takes two writes, so the last of these cuts comes too late.
  after = each(0..=6)
  Memory.cut_power(after: after, leaves: each(Leftover.all))
  named: List<BagNumber> = [bag_1, bag_2, bag_3]
  kept = driver.forget_many(named)
  expect kept == named[after / 2..].map(bag => (bag, NotForgotten.memory(:no_answer)))
  expect Memory.has_power == (after == 6)

  Memory.restore()
  driver = SavingDriver.open()
  expect driver.status(bag_4) == :issued
  for at, bag in named {
    expect driver.status(bag) != :in_doubt
    if at < after / 2 { expect driver.status(bag) is none }
    if at > after / 2 { expect driver.status(bag) == :issued }
  }

  expect driver.forget_many(named) == []
  expect driver.list() == [(bag_4, :issued)] and SavingDriver.open().list() == driver.list()
}

test "a full record whose memory loses every write costs no more writes than one bag" {
  with Printer = Simulator.new(List.filled(2_050, good)) {
    var driver = started()
    bags = List.filled_by(2_047, at => BagNumber(bag_1 + at))
    for bag in bags { _ = driver.issue(bag) }
    new_bag = bag_1 + bags.size
    expect driver.issue(new_bag) fails RecordFull {}

    writes_for_one = with Memory = SimulatedMemory.new() {
      var other = SavingDriver.start(driver.spot())
      other.remember(bag_1, :issued)
      Memory.fail_writes(:lost)
      before = Memory.writes
      expect other.forget(bag_1) fails MemoryFault.no_answer
      Memory.writes - before
    }

    Memory.fail_writes(:lost)
    writes = Memory.writes
    expect driver.forget_many(bags) == bags.map(bag => (bag, NotForgotten.memory(:no_answer)))
    expect Memory.writes - writes == writes_for_one
    expect driver.list() == bags.map(bag => (bag, Status.issued))

    Memory.restore()
    expect driver.forget_many(bags) == []
    driver = SavingDriver.open()
    expect driver.list() == []
    expect driver.issue(new_bag) == Issued { chip: chip_in(bags.size), voided: [] }
    expect Printer.move_to.calls.last()?.args.position == 44
  }
}
