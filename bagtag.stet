// Issues baggage labels. It writes the bag's number to a label's chip and reads it back, and then
// prints the label, or else crosses it out and tries the next.
//
//     var driver = Driver.new(calibration.calibrate().spot)
//     issued = driver.issue(bag)

pub module

must only panic explicitly

import ./calibration { Spot }
import ./printer { ChipId, LabelId, Printer, PrinterFault, ask_setup, move_paper }
import ./radio
import ./record { BagNumber }

pub type Flaw = radio.Flaw

// `voided` says what was wrong with each label that was crossed out on the way.
pub data Issued { chip: ChipId, voided: List<Flaw> }

pub type NotIssued =
  | already_issued
  | in_doubt  // The printer was told to print the bag's label, and never confirmed it.
  | too_many_voids(List<Flaw>)  // The driver's `max_labels` were all crossed out.
  | needs_calibration  // The printer's labels aren't the length that was calibrated.

pub type Status = issued | in_doubt

pub type LabelLimit = u16 where it >= 1

// It can't be copied, since two copies could each issue a label for the same bag.
pub unique type Driver {
  pub spot: Spot,                       // Replace this after calibrating new stock.
  pub readonly max_labels: LabelLimit,  // The most labels that one call of `issue` may use.
  bags: Map<BagNumber, Status>,
  unfinished: LabelId? = none,  // A label that was begun, and isn't known to have left.
}

pub fn Driver.new(spot: Spot, max_labels: LabelLimit = 5) -> Driver uses nothing {
  claim every bag: BagNumber { result.status(bag) is none }

  Driver { spot, max_labels, bags: Map() }
}

// Returns none if the bag has no label, and may be given one.
pub fn Driver.status(self, bag: BagNumber) -> Status? uses nothing { @bags.get(bag) }

// Lets a bag have a new label. Call it once the old one is known to be destroyed or never to have
// come out, or once the flight is long gone and the number may be used again.
pub fn Driver.forget(edit self, bag: BagNumber) uses nothing {
  claim every other: BagNumber {
    @status(other) == if other == bag { none } else { (old self).status(other) }
  }

  claim @unfinished == old @unfinished

  _ = @bags.swap_remove(bag)
}

// Tells a new driver about a bag from before a restart, so that it's refused a second label.
pub fn Driver.remember(edit self, bag: BagNumber, status: Status) uses nothing {
  claim every other: BagNumber {
    @status(other) == if other == bag { status } else { (old self).status(other) }
  }

  claim @unfinished == old @unfinished

  @bags[bag] = status
}

// Makes the bag's one label. It's always safe to call again after a failure. A bag that's in doubt
// stays refused until someone has looked at the printer and called `forget`.
pub fn Driver.issue(edit self, bag: BagNumber) -> Issued fails NotIssued | PrinterFault
    uses Printer {
  // No label is touched unless the printer has said that it's the length that was calibrated.
  claim before Printer.write { has_calibrated_length(old @spot) }
  claim before Printer.print { has_calibrated_length(old @spot) }
  claim before Printer.cross_out { has_calibrated_length(old @spot) }

  // Only a change of length asks for calibration, and a bag that's on record is refused as that.
  claim (fails NotIssued.needs_calibration)
    == (last Printer.setup returned :ok(setup) and setup.pitch != (old @spot).pitch)
  claim (fails NotIssued.already_issued) == ((old self).status(bag) == :issued)
  claim if (old self).status(bag) == :in_doubt { fails NotIssued.in_doubt }

  // Each write goes to the chip that has just answered alone, at the spot and from close by, and
  // that was blank until then.
  claim before Printer.write(_, chip) { is_singled_out(chip, old @spot) }
  claim before Printer.write(_, chip) { Printer.read(chip) returned :words(record.blank) }
  claim before Printer.write(label) { last Printer.move_to returned :at(label) }

  // No command has more power than the top of the safe region, and the paper is at the spot.
  claim before Printer.listen(power) { is_within_safe_region(power, old @spot) }
  claim before Printer.read(_, power) { is_within_safe_region(power, old @spot) }
  claim before Printer.write(_, _, power) { is_within_safe_region(power, old @spot) }

  // Any write to the seal's word but the one that clears it comes after the chip has been read as
  // the whole number. For bag 0, that's the reading which found it blank.
  claim before Printer.write(_, chip, _, address, word) {
    if address == record.seal_address and word != 0 {
      last Printer.read(chip) returned :words(words)
        and record.decode([word, words[1], words[2], words[3]]) == bag
        and after Printer.write returned _ { Printer.read called }
    }
  }

  // Before a label is crossed out, the driver tries to clear any seal that it wrote in this call.
  claim before Printer.cross_out {
    after Printer.write(label, chip, _, address, word) returned _ {
      if address == record.seal_address and word != 0 {
        Printer.write(label, chip, address: record.seal_address, word: 0) called
      }
    }
  }

  // The chip's last reading is the number that's printed, and nothing has been written since.
  claim before Printer.print(label, number) {
    number == bag and last Printer.move_to returned :at(label)
  }

  claim before Printer.print(_, number) {
    last Printer.read(chip) returned :words(words)
      and record.decode(words) == number
      and is_singled_out(chip, old @spot)
  }

  claim before Printer.print {
    after Printer.write returned _ { Printer.read called }
  }

  // A label that has been written is crossed out before another is begun.
  claim before Printer.move_to {
    after Printer.write(label) returned _ { Printer.cross_out(label) returned :done }
  }

  // If the call ends first, the label is remembered, and the next call crosses it out.
  claim after Printer.write(label) returned _ {
    Printer.cross_out(label) returned :done
      or Printer.print(label) returned :done
      or @unfinished == label
  }

  claim before Printer.print(label) { label != old @unfinished or Printer.cross_out returned :done }

  // It stays remembered, however many calls fail, until it's crossed out or has left the printer.
  claim if old @unfinished is some(label) {
    @unfinished == label
      or Printer.cross_out(label) returned :done
      or any Printer.move_to returned :at(current) { current != label }
  }

  // Only a bag with no label is printed, only once, and it's then on record.
  claim Printer.print.calls.size <= 1
  claim if (old self).status(bag) is not none {
    Printer.move_to never called and Printer.print never called
  }

  claim if Printer.print called {
    @status(bag) == if succeeds { Status.issued } else { Status.in_doubt }
  }

  claim (fails NotIssued.in_doubt) == (@status(bag) == :in_doubt)
  claim succeeds == (Printer.print returned :done)
  claim every other: BagNumber {
    if other != bag or Printer.print never called { @status(other) == (old self).status(other) }
  }

  // The result names the chip and counts the voids, and a call gives up only at its limit.
  claim if succeeds {
    is_singled_out(result.chip, old @spot) and result.voided.size == Printer.cross_out.calls.size
  }

  claim if fails NotIssued.too_many_voids(_) { Printer.cross_out.calls.size == old @max_labels }
  claim @spot == old @spot and @max_labels == old @max_labels

  // However bad the roll is, a call uses only so many labels and radio commands.
  claim Printer.cross_out.calls.size + Printer.print.calls.size <= old @max_labels
  claim radio.commands_sent() <= 95 * Int(old @max_labels)

  match @status(bag) {
    some(:issued) => fail NotIssued.already_issued
    some(:in_doubt) => fail NotIssued.in_doubt
    none => {}
  }

  if ask_setup().pitch != @spot.pitch { fail NotIssued.needs_calibration }

  var voided = List<Flaw>()
  for used in 0..@max_labels {
    invariant Printer.cross_out.calls.size == used == voided.size and Printer.print never called
    invariant radio.commands_sent() <= 95 * Int(used)

    label = move_paper(@spot.position)
    chip = @try_label(label, bag) catch Flaw(flaw) {
      @cross_out(label)
      voided.push(flaw)
      continue
    }

    @print(label, bag)
    return Issued { chip, voided }
  }

  fail NotIssued.too_many_voids(voided)
}

spec fn has_calibrated_length(spot: Spot) -> Bool {
  last Printer.setup returned :ok(setup) and setup.pitch == spot.pitch
}

spec fn is_within_safe_region(power: Int, spot: Spot) -> Bool {
  power <= spot.powers.high
    and last Printer.move_to(position) returned :at(_)
    and position == spot.position
}

// Since the paper last moved, which was to the spot, this chip has answered alone and loudly
// enough.
spec fn is_singled_out(chip: ChipId, spot: Spot) -> Bool {
  last Printer.move_to(position) returned _
    and position == spot.position
    and last Printer.listen returned :one(reply)
    and reply.chip == chip
    and reply.strength >= spot.min_strength
    and after Printer.move_to returned _ { Printer.listen called }
    and after Printer.cross_out returned _ { Printer.move_to called }
}

// Returns the label's chip, once that has been read back as the bag's number.
fn Driver.try_label(edit self, label: LabelId, bag: BagNumber) -> ChipId {
  if @unfinished == label { fail Flaw.interrupted }
  chip = radio.find_blank_chip(@spot)
  @unfinished = label
  radio.write_number(label, chip, @spot, bag)
  chip
}

// Even a print that jams or times out may leave a label that someone could put on the bag.
fn Driver.print(edit self, label: LabelId, bag: BagNumber) {
  @bags[bag] = :in_doubt
  if Printer.print(label, bag) is not :done { fail NotIssued.in_doubt }
  @bags[bag] = :issued
  @unfinished = none
}

fn Driver.cross_out(edit self, label: LabelId) {
  @unfinished = label
  match Printer.cross_out(label) {
    :done => @unfinished = none
    :not_current => fail PrinterFault.label_moved
    :jammed => fail PrinterFault.jammed
    :timed_out | :canceled | :malformed | :cut_short(_) => fail PrinterFault.no_answer
  }
}
