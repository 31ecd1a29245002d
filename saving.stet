// A driver that keeps its bags and its calibration in a memory, so that they survive a power cut.
//
//     var driver = SavingDriver.open()
//     issued = driver.issue(bag)
//
// Its calls work as `Driver`'s do. One that fails with `MemoryFault` or `RecordFull` has printed no
// bag's label and changed no status, and is safe to try again.

pub module

must only panic explicitly

import ./bagtag {
  Driver, Forgets, Issued, LabelLimit, NotForgotten, NotIssued, Status, forget_each, is_given_back,
}
import ./calibration { Spot }
import ./ledger { Ledger, is_saved }
import ./memory { Memory, MemoryFault }
import ./printer { Printer, PrinterFault }
import ./record { BagNumber }

pub type NotOpened = ledger.NotOpened
pub type RecordFull = ledger.RecordFull

// Use one for each memory. Two would write over each other's bags.
pub unique type SavingDriver { driver: Driver, ledger: Ledger }
  claim @ledger.has_spot(@driver.spot)
  claim every bag: BagNumber {
    every status: Status {
      (@driver.status(bag) == status) == @ledger.holds(bag, status)
    }
  }

// Starts a record with no bags, in place of whatever the memory holds. It writes every block. If it
// fails, don't go on with an earlier driver, whose record may be partly erased.
pub fn SavingDriver.start(spot: Spot, max_labels: LabelLimit = 5) -> SavingDriver fails MemoryFault
    uses Memory {
  claim if succeeds {
    result.spot() == spot and is_saved(:calibration(spot, :no_cross))
  }

  claim if succeeds {
    every bag: BagNumber { result.status(bag) is none }
  }

  SavingDriver { driver: Driver.new(spot, max_labels), ledger: Ledger.start(spot) }
}

// Brings back every bag's status and the latest calibration.
pub fn SavingDriver.open(max_labels: LabelLimit = 5) -> SavingDriver fails NotOpened | MemoryFault
    uses Memory {
  claim never uses Ledger.start
  claim never uses Driver.reinstate  // A print from before the restart may still be held up.
  claim if fails { Memory.write_block never called }
  claim if succeeds and result.ledger.cross() == :maybe_crossed {
    result.driver.has_unfinished_label()
  }

  opened = Ledger.open()
  var driver = Driver.new(opened.spot(), max_labels)
  for slot, entry in opened.entries {
    invariant every bag: BagNumber {
      every status: Status {
        (driver.status(bag) == status)
          == any done in 0..slot { opened.entries[done] == :bag(bag, status) }
      }
    }

    if entry is :bag(bag, status) { driver.remember(bag, status) }
  }

  if opened.cross() == :maybe_crossed { driver.distrust_current_label() }
  SavingDriver { driver, ledger: opened }
}

pub fn SavingDriver.spot(self) -> Spot uses nothing { @driver.spot }

pub fn SavingDriver.status(self, bag: BagNumber) -> Status? uses nothing { @driver.status(bag) }

pub fn SavingDriver.list(self) -> List<(BagNumber, Status)> uses nothing { @driver.list() }

// Call this after calibrating new stock.
pub fn SavingDriver.set_spot(edit self, spot: Spot) fails MemoryFault uses Memory {
  claim if succeeds {
    @spot() == spot and is_saved(:calibration(spot, (old @ledger).cross()))
  } else {
    @spot() == (old self).spot()
  }

  // Nothing else changes, including what's known of an unfinished label or an unconfirmed print.
  claim @driver.is_same_but_for_spot(old @driver)
  claim every bag: BagNumber { @status(bag) == (old self).status(bag) }

  @ledger.set_spot(spot)
  @driver.spot = spot
}

// Nothing is saved while the chip is being written, since a label that's left partly written shows
// that in its chip. The bag is saved as in doubt before it's printed, and as issued afterward.
pub fn SavingDriver.issue(edit self, bag: BagNumber) -> Issued
    fails NotIssued | PrinterFault | RecordFull | MemoryFault uses Printer, Memory {
  claim never uses Printer except [Driver.issue_with]
  claim Driver.issue_with.calls.size == 1 and Driver.issue_with(_, bag) called

  // A label can come out only once its bag is in the memory, and the bag then keeps a status.
  claim before Printer.print(_, number) { is_saved(:bag(number, :in_doubt)) }
  claim if Printer.print called {
    @status(bag) == if succeeds { Status.issued } else { Status.in_doubt }
  }

  // A cross is in the memory before it can be on a label.
  claim before Printer.cross_out {
    last Ledger.begin_cross returned _
      and after Ledger.end_cross returned _ { Ledger.begin_cross called }
  }

  claim succeeds == (Printer.print returned :done)
  claim if fails MemoryFault(_) { Printer.print never called }
  claim every other: BagNumber {
    if other != bag or Printer.print never called { @status(other) == (old self).status(other) }
  }

  // A full record is the last reason for refusing a bag, and comes before the paper is moved.
  claim (fails RecordFull(_))
    == (not (old @ledger).has_room_for(bag)
      and last Printer.setup returned :ok(setup)
      and setup.pitch == (old self).spot().pitch)
  claim before Printer.move_to { (old @ledger).has_room_for(bag) }

  issued = @driver.issue_with(bag, stage => match stage {
    :before_labels => @ledger.prepare_for(bag)
    :before_cross_out => track_cross(edit @ledger, :about_to_cross)
    :after_cross_out => track_cross(edit @ledger, :cross_confirmed)
    :before_print => {
      track_cross(edit @ledger, :about_to_print)

      // `RecordFull` tells the desk that no label was touched, so it mustn't come from here, where
      // a chip has been written. The step shows that it can't. But the proof of the claim above
      // doesn't carry that through `issue_with`'s loop, and needs the failure to be caught.
      prove @ledger.has_room_for(bag)
      @ledger.put(bag, :in_doubt) catch RecordFull(_) { panic("a cross takes no bag's room") }
    }
  })

  @ledger.confirm(bag)
  issued
}

pub fn SavingDriver.forget(edit self, bag: BagNumber) fails NotIssued | PrinterFault | MemoryFault
    uses Printer, Memory {
  claim never uses Printer except [Driver.forget]
  claim every other: BagNumber {
    @status(other) == if other == bag and succeeds { none } else { (old self).status(other) }
  }

  claim before Memory.write_block { Driver.forget(_, bag) returned _ }
  claim if succeeds and (old self).status(bag) is not none {
    is_saved(:empty) and every other: BagNumber { @ledger.has_room_for(other) }
  }

  // Saving changes nothing in when a bag in doubt may be forgotten.
  claim @driver.forgot_safely(old @driver)
  claim if fails NotIssued(_) | PrinterFault(_) { (old @driver).may_have_label(bag) }
  claim if fails NotIssued(refusal) { refusal is :in_doubt | :needs_calibration }
  claim if succeeds and (old self).status(bag) == :in_doubt {
    not (old @driver).may_print_late() or Printer.cross_out returned :done
  }

  claim every other: BagNumber {
    if (old @driver).needs_look_despite_crosses(other) {
      @driver.needs_look(other) or other == bag and fails NotIssued.in_doubt
    }
  }

  claim @driver.has_no_new_doubts(old @driver)
  claim @driver.still_knows_unfinished(old @driver)
  claim @driver.may_print_late()
    == ((old @driver).may_print_late()
      and Printer.cross_out never returned :done
      and not (fails NotIssued.in_doubt))

  // The bag stays in the memory until the driver has made sure that its label can't yet come out.
  before = @driver.status(bag)
  @driver.forget(bag)
  track_cross(edit @ledger, :forgetting(@driver.has_unfinished_label()))
  @ledger.remove(bag) catch e {
    if before is some(status) { @driver.reinstate(bag, status) }
    fail e
  }
}

// Each bag is saved by itself, so a cut may leave only some forgotten. Unlike a `Driver`, this one
// stops if the memory fails, and gives back all the remaining numbers with that reason.
pub fn SavingDriver.forget_many(edit self, bags: [BagNumber]) -> List<(BagNumber, NotForgotten)>
    uses Printer, Memory {
  claim @driver.forgot_all_but(result, bags, old @driver)

  // Each bag that isn't given back has been through `forget`, which saves it.
  claim never uses Printer except [SavingDriver.forget]
  claim never uses Memory except [SavingDriver.forget]
  claim every bag in bags {
    is_given_back(result, bag) or SavingDriver.forget(_, bag) returned _
  }

  // The proof of that needs this, since `forget_each` can't name either driver's `forget`.
  claim every bag: BagNumber {
    bagtag.try_to_forget<SavingDriver>(_, bag) never returned none
      or SavingDriver.forget(_, bag) returned _
  }

  // The memory is blamed only if it has failed, and nothing more is tried after that.
  claim every (_, reason) in result {
    if reason is :memory(fault) { SavingDriver.forget failed MemoryFault(fault) }
  }

  claim before SavingDriver.forget { SavingDriver.forget never failed MemoryFault(_) }

  forget_each(edit self, bags)
}

SavingDriver is Forgets {
  fn forget_one(edit self, bag: BagNumber) uses Printer, Memory { @forget(bag) }
  spec fn plain(self) -> Driver { @driver }
}

pub fn SavingDriver.remember(edit self, bag: BagNumber, status: Status)
    fails RecordFull | MemoryFault uses Memory {
  claim every other: BagNumber {
    @status(other) == if other == bag and succeeds { status } else { (old self).status(other) }
  }

  claim if succeeds {
    is_saved(:bag(bag, status)) and Driver.remember(_, bag, status) called
  }

  claim (fails RecordFull(_)) == not (old @ledger).has_room_for(bag)

  @ledger.put(bag, status)
  @driver.remember(bag, status)
}

// The points in a call at which the saved cross may change.
type CrossEvent =
  | about_to_cross
  | cross_confirmed
  | about_to_print
  | forgetting(Bool)  // Whether the driver still has an unfinished label.

// A label that jams under its cross may have a blank chip, so only the record can warn a restart
// about it, and `open` then distrusts the current label. Nothing else puts a cross on record or
// takes it off, apart from starting a new record.
fn track_cross(edit ledger: Ledger, event: CrossEvent) {
  match event {
    // It goes on before the printer is told, so that no label is marked unless that's saved.
    :about_to_cross => ledger.begin_cross()

    // It comes off once its label is known to have left, which is usually at once.
    :cross_confirmed => ledger.end_cross()

    // If it wasn't confirmed, the driver won't print on its label. So this is a later one.
    :about_to_print => ledger.end_cross()

    // Forgetting may have crossed out that label, and then the driver has none that's unfinished.
    :forgetting(has_unfinished_label) => if not has_unfinished_label { ledger.end_cross() }
  }
}
