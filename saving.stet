// A driver that keeps its bags and its calibration in a memory, so that they survive a power cut.
//
//     var driver = SavingDriver.open()
//     issued = driver.issue(bag)
//
// Its calls work as `Driver`'s do. One that fails with `MemoryFault` or `RecordFull` has printed no
// bag's label and changed no status, and is safe to try again.

pub module

must only panic explicitly

import ./bagtag { Driver, Issued, LabelLimit, NotIssued, Status }
import ./calibration { Spot }
import ./ledger { Ledger }
import ./memory { Memory, MemoryFault }
import ./printer { Printer, PrinterFault }
import ./record { BagNumber }

pub type NotOpened = ledger.NotOpened
pub type RecordFull = ledger.RecordFull

// Use one for each memory. Two would write over each other's bags.
pub unique type SavingDriver { driver: Driver, ledger: Ledger }

// Starts a record with no bags, in place of whatever the memory holds. It writes every block.
pub fn SavingDriver.start(spot: Spot, max_labels: LabelLimit = 5) -> SavingDriver fails MemoryFault
    uses Memory {
  SavingDriver { driver: Driver.new(spot, max_labels), ledger: Ledger.start(spot) }
}

// Brings back every bag's status and the latest calibration.
pub fn SavingDriver.open(max_labels: LabelLimit = 5) -> SavingDriver fails NotOpened | MemoryFault
    uses Memory {
  opened = Ledger.open()
  var driver = Driver.new(opened.spot(), max_labels)
  for entry in opened.entries {
    if entry is :bag(bag, status) { driver.remember(bag, status) }
  }

  SavingDriver { driver, ledger: opened }
}

pub fn SavingDriver.spot(self) -> Spot uses nothing { @driver.spot }

pub fn SavingDriver.status(self, bag: BagNumber) -> Status? uses nothing { @driver.status(bag) }

pub fn SavingDriver.list(self) -> List<(BagNumber, Status)> uses nothing { @driver.list() }

// Call this after calibrating new stock.
pub fn SavingDriver.set_spot(edit self, spot: Spot) fails MemoryFault uses Memory {
  @ledger.set_spot(spot)
  @driver.spot = spot
}

// Nothing is saved while the chip is being written, since a label that's left partly written shows
// that in its chip. The bag is saved as in doubt before it's printed, and as issued afterward.
pub fn SavingDriver.issue(edit self, bag: BagNumber) -> Issued
    fails NotIssued | PrinterFault | RecordFull | MemoryFault uses Printer, Memory {
  issued = @driver.issue_with(bag, stage => match stage {
    :before_labels => @ledger.prepare_for(bag)
    :before_print => @ledger.put(bag, :in_doubt)
  })

  @ledger.confirm(bag)
  issued
}

pub fn SavingDriver.forget(edit self, bag: BagNumber) fails NotIssued | PrinterFault | MemoryFault
    uses Printer, Memory {
  // The bag stays in the memory until the driver has made sure that its label can't yet come out.
  before = @driver.status(bag)
  @driver.forget(bag)
  @ledger.remove(bag) catch e {
    if before is some(status) { @driver.reinstate(bag, status) }
    fail e
  }
}

pub fn SavingDriver.remember(edit self, bag: BagNumber, status: Status)
    fails RecordFull | MemoryFault uses Memory {
  @ledger.put(bag, status)
  @driver.remember(bag, status)
}
