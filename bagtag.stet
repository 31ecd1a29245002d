// Issues baggage labels. It writes the bag's number to a label's chip and reads it back, and then
// prints the label, or else crosses it out and tries the next.
//
//     var driver = Driver.new(calibration.calibrate().spot)
//     issued = driver.issue(bag)
//
// A `Driver` loses its bags when the power goes. The module `saving` has one that keeps them.

pub module

must only panic explicitly

part bagtag/issuing, bagtag/forgetting, bagtag/forgetting_many

import ./calibration { Spot }
import ./memory { MemoryFault }
import ./printer { ChipId, LabelId, Printer, PrinterFault, ask_setup, move_paper }
import ./radio
import ./record { BagNumber }

pub type Flaw = radio.Flaw

// `voided` says what was wrong with each label that was crossed out on the way.
pub data Issued { chip: ChipId, voided: List<Flaw> }

pub type NotIssued =
  | already_issued
  | in_doubt  // The printer was told to print the bag's label, and never confirmed it.
  | too_many_voids(List<Flaw>)  // The driver's `max_labels` were all crossed out.
  | needs_calibration  // The printer's labels aren't the length that was calibrated.

// Why `forget_many` gave a bag back. These are the ways in which `forget` can fail.
pub type NotForgotten =
  | in_doubt  // A label may have come out since the desk looked.
  | needs_calibration
  | printer(PrinterFault)
  | memory(MemoryFault)  // Only a `SavingDriver` gives this.

pub type Status = issued | in_doubt

pub type LabelLimit = u16 where it >= 1

// A label that was begun and isn't known to have left the printer. If it's still there, it has to
// be crossed out.
type Unfinished =
  | no_label
  | label(LabelId)
  | unknown_label  // A restart lost track of which, so it's taken to be the next one that's seen.

// A print that the printer hasn't confirmed, and may still carry out.
type HeldUp =
  | no_print
  | print(LabelId, BagNumber)
  | unknown_print  // A bag was remembered as in doubt, so an earlier driver may have sent one.

// It can't be copied, since two copies could each issue a label for the same bag.
pub unique type Driver {
  pub spot: Spot,                       // Replace this after calibrating new stock.
  pub readonly max_labels: LabelLimit,  // The most labels that one call of `issue` may use.
  bags: Map<BagNumber, Status>,
  unfinished: Unfinished = :no_label,
  held_up: HeldUp = :no_print,

  // A bag in doubt needs a look from the desk unless it's here. See bagtag/forgetting.stet.
  accounted_for: Set<BagNumber> = Set(),
}

pub fn Driver.new(spot: Spot, max_labels: LabelLimit = 5) -> Driver uses nothing {
  claim every bag: BagNumber { result.status(bag) is none }
  claim result.held_up == :no_print

  Driver { spot, max_labels, bags: Map() }
}

// Returns none if the bag has no label, and may be given one.
pub fn Driver.status(self, bag: BagNumber) -> Status? uses nothing { @bags.get(bag) }

// Returns each bag that has a status, in order of number.
pub fn Driver.list(self) -> List<(BagNumber, Status)> uses nothing {
  claim every (bag, status) in result { @status(bag) == status }
  claim every bag, status in @bags { result.has((bag, status)) }
  claim result.size == @bags.size
  claim every at in 1..result.size { result[at - 1].0 <= result[at].0 }

  @bags.keys().sorted().map(bag => (bag, @bags[bag]))
}

// Tells a new driver about a bag from before a restart, so that it's refused a second label.
pub fn Driver.remember(edit self, bag: BagNumber, status: Status) uses nothing {
  claim every other: BagNumber {
    @status(other) == if other == bag { status } else { (old self).status(other) }
  }

  claim @unfinished == old @unfinished
  claim if status == :in_doubt and old @held_up == :no_print {
    @held_up == :unknown_print
  } else {
    @held_up == old @held_up
  }

  claim every other: BagNumber {
    @needs_look(other) == (other == bag or (old self).needs_look(other))
  }

  @bags[bag] = status
  _ = @accounted_for.swap_remove(bag)
  if status == :in_doubt and @held_up == :no_print { @held_up = :unknown_print }
}

// Tells a new driver that the current label may be marked, so that it's crossed out.
internal fn Driver.distrust_current_label(edit self) { @unfinished = :unknown_label }

internal fn Driver.has_unfinished_label(self) -> Bool { @unfinished != :no_label }

internal spec fn Driver.is_same_but_for_spot(self, before: Driver) -> Bool {
  identical(self, Driver { ..before, spot: @spot })
}

fn Driver.check_length(self) {
  if ask_setup().pitch != @spot.pitch { fail NotIssued.needs_calibration }
}

spec fn has_calibrated_length(spot: Spot) -> Bool {
  last Printer.setup returned :ok(setup) and setup.pitch == spot.pitch
}

fn Driver.cross_out(edit self, label: LabelId) {
  @unfinished = :label(label)
  match Printer.cross_out(label) {
    :done => {}
    :not_current => fail PrinterFault.label_moved
    :jammed => fail PrinterFault.jammed
    :timed_out | :canceled | :malformed | :cut_short(_) => fail PrinterFault.no_answer
  }

  if @held_up is :print(printed, bag) and printed == label { @accounted_for.add(bag) }
  @finish_label()
}

// The printer has confirmed that the current label has left, so no earlier command can take effect.
fn Driver.finish_label(edit self) {
  @unfinished = :no_label
  @held_up = :no_print
}
