// Runs a record at its real size of 128 KB: full, forgotten in one call, over a long shift, and
// with each block scrambled in turn.
import ../bagtag { Driver, NotIssued, Status }
import ../calibration { Spot, calibrate }
import ../memory { Memory }
import ../printer { Printer }
import ../record { BagNumber }
import ../saving { RecordFull, SavingDriver }
import ../simulated_memory { SimulatedMemory }
import ../simulator { Label, Simulator }

const first_bag = 125_000_001
const shift_bags = 100_000
const kept_bags = 1_000

data Wrong { what: Text }

fn check(is_right: Bool, what: Str) {
  if not is_right { fail Wrong { what } }
}

fn good_roll(labels: Size) -> Simulator { Simulator.new(List.filled(labels, Label {})) }

fn issued_bags(from: BagNumber, count: Size) -> List<(BagNumber, Status)> {
  List.filled_by(count, at => (BagNumber(from + at), Status.issued))
}

// Returns how many bags fit.
fn issue_until_full(edit driver: SavingDriver) -> Size {
  var count: Size = 0
  loop {
    _ = driver.issue(first_bag + count) catch RecordFull(_) { return count }
    count += 1
  }
}

fn is_already_issued(edit driver: SavingDriver, bag: BagNumber) -> Bool {
  _ = driver.issue(bag) catch e { return e is NotIssued(:already_issued) }
  false
}

fn fill_the_record(spot: Spot) {
  var printer = good_roll(5_000), memory = SimulatedMemory.new()
  var driver = with Memory = edit memory { SavingDriver.start(spot) }
  Console.print("{memory.elapsed} to start a record")
  count = with Printer = edit printer, Memory = edit memory { issue_until_full(edit driver) }
  Console.print("{count} bags fill it")
  check(count >= 2_000, "too few bags fit")
  check(printer.current == count and printer.labels[count] == Label {}, "a refusal used a label")
  with Printer = edit printer, Memory = edit memory {
    driver = SavingDriver.open()
    check(driver.list() == issued_bags(first_bag, count), "a restart lost bags")
    check(is_already_issued(edit driver, first_bag), "the first bag wasn't refused")
    driver.forget(first_bag)
    _ = driver.issue(first_bag + count)
  }

  scramble_each_block(memory, spot, issued_bags(first_bag + 1, count))
}

fn scramble_each_block(memory: SimulatedMemory, spot: Spot, bags: [(BagNumber, Status)]) {
  for block in 0..memory.blocks.size {
    var scrambled = copy memory
    scrambled.scramble(block)
    driver = with Memory = edit scrambled { SavingDriver.open() }
    check(
      driver.spot() == spot and driver.list() == bags,
      "scrambling block {block} lost something",
    )
  }
}

fn scramble_a_small_record(spot: Spot) {
  var memory = SimulatedMemory.new()
  with Printer = good_roll(3), Memory = edit memory {
    var driver = SavingDriver.start(spot)
    for bag in [first_bag + 1, first_bag] { _ = driver.issue(bag) }
    driver = SavingDriver.open()
    _ = driver.issue(first_bag + 2)
  }

  scramble_each_block(memory, spot, issued_bags(first_bag, 3))
}

// The numbers come highest first and twice each, and most have no status.
fn forget_a_full_record(spot: Spot) {
  with Printer = good_roll(5_000), Memory = SimulatedMemory.new() {
    var driver = SavingDriver.start(spot)
    _ = issue_until_full(edit driver)
    named = List.filled_by(2 * shift_bags, at => BagNumber(first_bag + shift_bags - at / 2))
    check(driver.forget_many(named).is_empty(), "a bag was given back")
    check(SavingDriver.open().list() == issued_bags(first_bag, 1), "the wrong bags are on record")
  }
}

fn work_a_long_shift(spot: Spot) {
  var plain_printer = good_roll(shift_bags), plain = Driver.new(spot)
  with Printer = edit plain_printer {
    for bag in first_bag..first_bag + shift_bags { _ = plain.issue(bag) }
  }

  var printer = good_roll(shift_bags), memory = SimulatedMemory.new()
  var driver = with Memory = edit memory { SavingDriver.start(spot) }
  start_time = memory.elapsed
  with Printer = edit printer, Memory = edit memory {
    for at in 0..shift_bags {
      _ = driver.issue(first_bag + at)
      if at >= kept_bags { driver.forget(first_bag + at - kept_bags) }
    }

    last_bags = issued_bags(first_bag + shift_bags - kept_bags, kept_bags)
    check(SavingDriver.open().list() == last_bags, "the shift's last bags aren't what's on record")
  }

  added = printer.elapsed - plain_printer.elapsed + memory.elapsed - start_time
  Console.print("{added / shift_bags} of saving for each bag, counting the time to forget it")
  check(added <= 30ms * shift_bags, "saving is too slow")
}

fn main() {
  spot = with Printer = good_roll(3) { calibrate().spot }
  fill_the_record(spot)
  scramble_a_small_record(spot)
  forget_a_full_record(spot)
  work_a_long_shift(spot)
}
