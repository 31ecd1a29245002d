// Issues baggage labels. It writes the bag's number to a label's chip and reads it back, and then
// prints the label, or else crosses it out and tries the next.
//
//     var driver = Driver.new(calibration.calibrate().spot)
//     issued = driver.issue(bag)

pub module

must only panic explicitly

import ./calibration { Spot }
import ./printer { ChipId, LabelId, Printer, PrinterFault, move_paper }
import ./radio
import ./record { BagNumber }

pub type Flaw = radio.Flaw

// `voided` says what was wrong with each label that was crossed out on the way.
pub data Issued { chip: ChipId, voided: List<Flaw> }

pub type NotIssued =
  | already_issued
  | in_doubt  // The printer was told to print the bag's label, and never confirmed it.
  | too_many_voids(List<Flaw>)  // The driver's `max_labels` were all crossed out.

pub type Status = issued | in_doubt

pub type LabelLimit = u16 where it >= 1

// It can't be copied, since two copies could each issue a label for the same bag.
pub unique type Driver {
  pub spot: Spot,                       // Replace this after calibrating a new roll.
  pub readonly max_labels: LabelLimit,  // The most labels that one call of `issue` may use.
  bags: Map<BagNumber, Status>,
  unfinished: LabelId? = none,  // A label that was begun, and isn't known to have left.
}

pub fn Driver.new(spot: Spot, max_labels: LabelLimit = 5) -> Driver uses nothing {
  Driver { spot, max_labels, bags: Map() }
}

// Returns none if the bag has no label, and may be given one.
pub fn Driver.status(self, bag: BagNumber) -> Status? uses nothing { @bags.get(bag) }

// Lets a bag have a new label. Call it once the old one is known to be destroyed or never to have
// come out, or once the flight is long gone and the number may be used again.
pub fn Driver.forget(edit self, bag: BagNumber) uses nothing { _ = @bags.swap_remove(bag) }

// Tells a new driver about a bag from before a restart, so that it's refused a second label.
pub fn Driver.remember(edit self, bag: BagNumber, status: Status) uses nothing {
  @bags[bag] = status
}

// Makes the bag's one label. It's always safe to call again after a failure. A bag that's in doubt
// stays refused until someone has looked at the printer and called `forget`.
pub fn Driver.issue(edit self, bag: BagNumber) -> Issued fails NotIssued | PrinterFault
    uses Printer {
  match @status(bag) {
    some(:issued) => fail NotIssued.already_issued
    some(:in_doubt) => fail NotIssued.in_doubt
    none => {}
  }

  var voided = List<Flaw>()
  for _ in 0..@max_labels {
    label = move_paper(@spot.position)
    chip = @try_label(label, bag) catch Flaw(flaw) {
      @cross_out(label)
      voided.push(flaw)
      continue
    }

    @print(label, bag)
    return Issued { chip, voided }
  }

  fail NotIssued.too_many_voids(voided)
}

// Returns the label's chip, once that has been read back as the bag's number.
fn Driver.try_label(edit self, label: LabelId, bag: BagNumber) -> ChipId {
  if @unfinished == label { fail Flaw.interrupted }
  chip = radio.find_blank_chip(@spot)
  @unfinished = label
  radio.write_number(label, chip, @spot, bag)
  chip
}

// Even a print that jams or times out may leave a label that someone could put on the bag.
fn Driver.print(edit self, label: LabelId, bag: BagNumber) {
  @bags[bag] = :in_doubt
  if Printer.print(label, bag) is not :done { fail NotIssued.in_doubt }
  @bags[bag] = :issued
  @unfinished = none
}

fn Driver.cross_out(edit self, label: LabelId) {
  @unfinished = label
  match Printer.cross_out(label) {
    :done => @unfinished = none
    :not_current => fail PrinterFault.label_moved
    :jammed => fail PrinterFault.jammed
    :timed_out | :canceled | :malformed | :cut_short(_) => fail PrinterFault.no_answer
  }
}
