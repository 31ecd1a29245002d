// Issues baggage labels. It writes the bag's number to a label's chip and reads it back, and then
// prints the label, or else crosses it out and tries the next.
//
//     var driver = Driver.new(calibration.calibrate().spot)
//     issued = driver.issue(bag)
//
// A `Driver` loses its bags when the power goes. The module `saving` has one that keeps them.

pub module

must only panic explicitly

import ./calibration { Spot }
import ./memory { MemoryFault }
import ./printer { ChipId, LabelId, Printer, PrinterFault, ask_setup, move_paper }
import ./radio
import ./record { BagNumber }

pub type Flaw = radio.Flaw

// `voided` says what was wrong with each label that was crossed out on the way.
pub data Issued { chip: ChipId, voided: List<Flaw> }

pub type NotIssued =
  | already_issued
  | in_doubt  // The printer was told to print the bag's label, and never confirmed it.
  | too_many_voids(List<Flaw>)  // The driver's `max_labels` were all crossed out.
  | needs_calibration  // The printer's labels aren't the length that was calibrated.

// Why `forget_many` gave a bag back. These are the ways in which `forget` can fail.
pub type NotForgotten =
  | in_doubt  // A label may have come out since the desk looked.
  | needs_calibration
  | printer(PrinterFault)
  | memory(MemoryFault)  // Only a `SavingDriver` gives this.

pub type Status = issued | in_doubt

pub type LabelLimit = u16 where it >= 1

data Print { label: LabelId, bag: BagNumber }

// It can't be copied, since two copies could each issue a label for the same bag.
pub unique type Driver {
  pub spot: Spot,                       // Replace this after calibrating new stock.
  pub readonly max_labels: LabelLimit,  // The most labels that one call of `issue` may use.
  bags: Map<BagNumber, Status>,
  unfinished: LabelId? = none,   // A label that was begun, and isn't known to have left.
  has_lost_label: Bool = false,  // A restart lost track of one, so it may be the current label.
  may_yet_print: Bool = false,   // The printer may still carry out a print that it didn't confirm.
  unconfirmed: Print? = none,    // That print, if this driver sent it.

  // The bags in doubt that have no label which the desk could have missed. It was crossed out, or
  // the desk was told to look again for that bag when it could no longer come out.
  settled: Set<BagNumber> = Set(),
}

pub fn Driver.new(spot: Spot, max_labels: LabelLimit = 5) -> Driver uses nothing {
  claim every bag: BagNumber { result.status(bag) is none }
  claim result.unconfirmed is none

  Driver { spot, max_labels, bags: Map() }
}

// Returns none if the bag has no label, and may be given one.
pub fn Driver.status(self, bag: BagNumber) -> Status? uses nothing { @bags.get(bag) }

// Returns each bag that has a status, in order of number.
pub fn Driver.list(self) -> List<(BagNumber, Status)> uses nothing {
  claim every (bag, status) in result { @status(bag) == status }
  claim every bag, status in @bags { result.has((bag, status)) }
  claim result.size == @bags.size
  claim every at in 1..result.size { result[at - 1].0 <= result[at].0 }

  @bags.keys().sorted().map(bag => (bag, @bags[bag]))
}

// Lets a bag have a new label. Call it once the old one is known to be destroyed or never to have
// come out, or once the flight is long gone and the number may be used again.
//
// For a bag that's in doubt, look at the printer just before each call. Its print may only have
// been held up, so the label is crossed out first. Unless it's known to have been crossed out, this
// fails once with `in_doubt`, since the label may have come out after you looked.
pub fn Driver.forget(edit self, bag: BagNumber) fails NotIssued | PrinterFault uses Printer {
  claim every other: BagNumber {
    @status(other) == if other == bag and succeeds { none } else { (old self).status(other) }
  }

  // A bag in doubt is forgotten exactly when it's settled, and any label that may yet come out has
  // been crossed out. The printer is only asked if there may be one.
  claim if (old self).status(bag) == :in_doubt and old @may_yet_print {
    succeeds
      == ((old self).is_cleared(bag)
        and old @unfinished is some(label)
        and Printer.cross_out(label) returned :done)
  } else {
    fails == (old self).may_have_label(bag)
      and Printer.setup never called
      and Printer.move_to never called
  }

  // Nothing settles a bag but a cross on its own label, or telling the desk to look for that bag.
  claim every other: BagNumber {
    @is_settled(other)
      == if other == bag and succeeds {
        false
      } else {
        (old self).is_cleared(other) or other == bag and fails NotIssued.in_doubt
      }
  }

  claim @unconfirmed == old @unconfirmed or @unconfirmed is none and not @may_yet_print

  // Until then the print is remembered, unless the printer has moved on and the desk is told so.
  claim if old @may_yet_print {
    @may_yet_print or Printer.cross_out returned :done or fails NotIssued.in_doubt
  }

  claim if @may_yet_print {
    old @may_yet_print and Printer.cross_out never returned :done
  }

  claim if fails NotIssued.in_doubt {
    not @may_yet_print
      and (not old @may_yet_print
        or Printer.cross_out returned :done
        or last Printer.move_to returned :at(label)
          and (label != old @unfinished or label != (old @unconfirmed)?.label))
  }

  claim if fails NotIssued(refusal) { refusal is :in_doubt | :needs_calibration }

  // Only a label whose print wasn't confirmed is marked, and it stays remembered until it has been.
  // Its chip is sealed, so even a restart can't take it for a fresh one.
  claim never uses Printer except [Printer.setup, Printer.move_to, Printer.cross_out]
  claim before Printer.cross_out(label) {
    label == old @unfinished
      and label == (old @unconfirmed)?.label
      and has_calibrated_length(old @spot)
  }

  claim @unfinished == old @unfinished or @unfinished is none and Printer.cross_out returned :done
  claim @has_lost_label == old @has_lost_label

  if @status(bag) == :in_doubt {
    is_withdrawn = not @may_yet_print or @withdraw_print()
    if not is_withdrawn or not @settled.has(bag) {
      @settled.add(bag)  // No label can come out now, so the desk's next look is final.
      fail NotIssued.in_doubt
    }
  }

  _ = @bags.swap_remove(bag)
  _ = @settled.swap_remove(bag)
}

// Forgets each of these bags that can be forgotten, as `forget` does. Returns the rest, in order of
// number, and they keep their statuses.
//
// Look at the printer again for each one that's given back as `in_doubt`.
pub fn Driver.forget_many(edit self, bags: [BagNumber]) -> List<(BagNumber, NotForgotten)>
    uses Printer {
  claim every bag: BagNumber {
    @status(bag)
      == if bags.has(bag) and not is_given_back(result, bag) {
        none
      } else {
        (old self).status(bag)
      }
  }

  claim is_in_order(result) and every (bag, _) in result { bags.has(bag) }
  claim @spot == old @spot and @max_labels == old @max_labels

  // Only a bag that may have a label is given back. One in doubt is forgotten only if it's settled.
  claim every (bag, reason) in result {
    (old self).may_have_label(bag) and reason is not :memory(_)
  }

  claim @settles_only_by_cross_or_look(old self, result) and @has_kept_doubts(old self)

  // A print that may be held up is remembered until it's crossed out, or the desk is told to look.
  claim if old @may_yet_print {
    @may_yet_print or Printer.cross_out returned :done or asks_for_look(result)
  }

  claim never uses Printer except [Driver.forget]
  claim before Printer.cross_out(label) {
    label == old @unfinished
      and label == (old @unconfirmed)?.label
      and has_calibrated_length(old @spot)
  }

  claim @unfinished == old @unfinished or Printer.cross_out returned :done

  var kept = List<(BagNumber, NotForgotten)>()
  numbers = in_order_once(bags)
  for at, bag in numbers {
    invariant every other: BagNumber {
      @status(other)
        == if numbers[..at].has(other) and not is_given_back(kept, other) {
          none
        } else {
          (old self).status(other)
        }
    }

    invariant is_in_order(kept) and every (other, _) in kept { numbers[..at].has(other) }
    invariant every (other, reason) in kept {
      (old self).may_have_label(other) and reason is not :memory(_)
    }

    invariant if @may_yet_print { old @may_yet_print }
    invariant if old @may_yet_print {
      @may_yet_print or asks_for_look(kept) or Printer.cross_out returned :done
    }

    invariant @settles_only_by_cross_or_look(old self, kept)
    invariant @has_kept_doubts(old self)
    invariant @unfinished == old @unfinished
      or @unfinished is none and Printer.cross_out returned :done

    @forget(bag) catch e {
      reason: NotForgotten = match e {
        NotIssued(refusal) => NotForgotten.of_refusal(refusal)
        PrinterFault(fault) => :printer(fault)
      }

      kept.push((bag, reason))
    }
  }

  kept
}

internal fn NotForgotten.of_refusal(refusal: NotIssued) -> NotForgotten {
  proved require refusal is :in_doubt | :needs_calibration
  claim never panics

  match refusal {
    :in_doubt => :in_doubt
    :needs_calibration => :needs_calibration
    :already_issued | :too_many_voids(_) => panic("only issuing fails for these reasons")
  }
}

internal spec fn Driver.is_same_but_for_spot(self, before: Driver) -> Bool {
  identical(self, Driver { ..before, spot: @spot })
}

internal spec fn Driver.awaits_print(self) -> Bool { @may_yet_print }

internal spec fn Driver.is_settled(self, bag: BagNumber) -> Bool { @settled.has(bag) }

// The bag is in doubt, and a label may have come out unseen, or may yet.
internal spec fn Driver.may_have_label(self, bag: BagNumber) -> Bool {
  @status(bag) == :in_doubt and (@may_yet_print or not @is_settled(bag))
}

// The bag was settled before this call, or the printer has since confirmed crossing out its label.
internal spec fn Driver.is_cleared(self, bag: BagNumber) -> Bool {
  @is_settled(bag)
    or @unconfirmed is some(print)
      and print.bag == bag
      and Printer.cross_out(print.label) returned :done
}

// A bag in doubt is gone only if it was cleared, and not while another print could still come out.
// One that's left is settled only if it was cleared, or has been given back for another look.
internal spec fn Driver.settles_only_by_cross_or_look(
  self,
  before: Driver,
  kept: [(BagNumber, NotForgotten)],
) -> Bool {
  every bag: BagNumber {
    (if before.status(bag) == :in_doubt and @status(bag) is none {
      before.is_cleared(bag) and not @may_yet_print
    }) and if @is_settled(bag) { before.is_cleared(bag) or kept.has((bag, :in_doubt)) }
  }
}

// No bag has come to be less settled, and no other print has taken the unconfirmed one's place.
internal spec fn Driver.has_kept_doubts(self, before: Driver) -> Bool {
  (@unconfirmed == before.unconfirmed or @unconfirmed is none) and every bag: BagNumber {
    if @may_have_label(bag) { before.may_have_label(bag) }
  }
}

internal spec fn is_given_back(kept: [(BagNumber, NotForgotten)], bag: BagNumber) -> Bool {
  any (other, _) in kept { other == bag }
}

internal spec fn asks_for_look(kept: [(BagNumber, NotForgotten)]) -> Bool {
  any (_, reason) in kept { reason == :in_doubt }
}

internal spec fn is_in_order(kept: [(BagNumber, NotForgotten)]) -> Bool {
  every at in 1..kept.size { kept[at - 1].0 < kept[at].0 }
}

internal fn in_order_once(bags: [BagNumber]) -> List<BagNumber> {
  claim every bag: BagNumber { result.has(bag) == bags.has(bag) }
  claim every a in 0..result.size {
    every b in 0..a { result[b] < result[a] }
  }

  var numbers = bags.sorted()
  numbers.dedup()
  numbers
}

// Tells a new driver about a bag from before a restart, so that it's refused a second label.
pub fn Driver.remember(edit self, bag: BagNumber, status: Status) uses nothing {
  claim every other: BagNumber {
    @status(other) == if other == bag { status } else { (old self).status(other) }
  }

  claim @unfinished == old @unfinished and @unconfirmed == old @unconfirmed
  claim @may_yet_print == (old @may_yet_print or status == :in_doubt)
  claim every other: BagNumber {
    @is_settled(other) == (other != bag and (old self).is_settled(other))
  }

  @bags[bag] = status
  _ = @settled.swap_remove(bag)
  if status == :in_doubt { @may_yet_print = true }
}

// Tells a new driver that the current label may be marked, so that it's crossed out.
internal fn Driver.distrust_current_label(edit self) { @has_lost_label = true }

internal fn Driver.has_unfinished_label(self) -> Bool { @unfinished is not none or @has_lost_label }

// Takes back a `forget` that couldn't be saved. Unlike `remember`, it leaves nothing to settle.
internal fn Driver.reinstate(edit self, bag: BagNumber, status: Status) {
  @bags[bag] = status
  if status == :in_doubt { @settled.add(bag) }
}

// Makes the bag's one label. It's always safe to call again after a failure. A bag that's in doubt
// stays refused until someone has looked at the printer and called `forget`.
pub fn Driver.issue(edit self, bag: BagNumber) -> Issued fails NotIssued | PrinterFault
    uses Printer {
  // The claims of `issue_with` cover all that it does. That gets the driver as it stands, and
  // nothing is changed afterward, in the driver or in the outcome.
  claim never uses Printer except [Driver.issue_with]
  claim Driver.issue_with.calls.size == 1 and Driver.issue_with(_, bag) called
  claim before Driver.issue_with(driver) { identical(driver, old self) }
  claim every Driver.issue_with(driver) returned issued {
    identical(self, driver) and succeeds and result == issued
  }

  claim every Driver.issue_with(driver) failed _ { identical(self, driver) and fails }

  // A claim can't read a generic failure, so the reasons are given again.
  claim (fails NotIssued.needs_calibration)
    == (last Printer.setup returned :ok(setup) and setup.pitch != (old @spot).pitch)
  claim (fails NotIssued.already_issued) == ((old self).status(bag) == :issued)
  claim (fails NotIssued.in_doubt) == (@status(bag) == :in_doubt)
  claim if fails NotIssued.too_many_voids(_) { Printer.cross_out.calls.size == old @max_labels }

  // No bag is dropped, and a bag is issued exactly when the printer has confirmed its label.
  claim every other: BagNumber {
    if other != bag or Printer.print never called { @status(other) == (old self).status(other) }
  }

  claim succeeds == (Printer.print returned :done)

  @issue_with(bag, _ => {})
}

internal type Stage =
  | before_labels  // The bag isn't refused, and no label has been touched.
  | before_cross_out
  | after_cross_out  // The printer has confirmed it.
  | before_print     // The label's chip has been read back as the bag's number.

// Both kinds of driver issue a bag through this. `on_stage` can stop it by failing.
internal fn Driver.issue_with<E>(edit self, bag: BagNumber, on_stage: fn(Stage) fails E) -> Issued
    fails NotIssued | PrinterFault | E {
  // No label is touched unless the printer has said that it's the length that was calibrated.
  claim before Printer.write { has_calibrated_length(old @spot) }
  claim before Printer.print { has_calibrated_length(old @spot) }
  claim before Printer.cross_out { has_calibrated_length(old @spot) }

  // Only a change of length asks for calibration, and a bag that's on record is refused as that.
  claim (fails NotIssued.needs_calibration)
    == (last Printer.setup returned :ok(setup) and setup.pitch != (old @spot).pitch)
  claim (fails NotIssued.already_issued) == ((old self).status(bag) == :issued)
  claim if (old self).status(bag) == :in_doubt { fails NotIssued.in_doubt }

  // Each write goes to the chip that has just answered alone, at the spot and from close by, and
  // that was blank until then.
  claim before Printer.write(_, chip) { is_singled_out(chip, old @spot) }
  claim before Printer.write(_, chip) { Printer.read(chip) returned :words(record.blank) }
  claim before Printer.write(label) { last Printer.move_to returned :at(label) }

  // No command has more power than the top of the safe region, and the paper is at the spot.
  claim before Printer.listen(power) { is_within_safe_region(power, old @spot) }
  claim before Printer.read(_, power) { is_within_safe_region(power, old @spot) }
  claim before Printer.write(_, _, power) { is_within_safe_region(power, old @spot) }

  // Any write to the seal's word but the one that clears it comes after the chip has been read as
  // the whole number. For bag 0, that's the reading which found it blank.
  claim before Printer.write(_, chip, _, address, word) {
    if address == record.seal_address and word != 0 {
      last Printer.read(chip) returned :words(words)
        and record.decode([word, words[1], words[2], words[3]]) == bag
        and after Printer.write returned _ { Printer.read called }
    }
  }

  // Before a label is crossed out, the driver tries to clear any seal that it wrote in this call.
  claim before Printer.cross_out {
    after Printer.write(label, chip, _, address, word) returned _ {
      if address == record.seal_address and word != 0 {
        Printer.write(label, chip, address: record.seal_address, word: 0) called
      }
    }
  }

  // The chip's last reading is the number that's printed, and nothing has been written since.
  claim before Printer.print(label, number) {
    number == bag and last Printer.move_to returned :at(label)
  }

  claim before Printer.print(_, number) {
    last Printer.read(chip) returned :words(words)
      and record.decode(words) == number
      and is_singled_out(chip, old @spot)
  }

  claim before Printer.print {
    after Printer.write returned _ { Printer.read called }
  }

  // A label that has been written is crossed out before another is begun.
  claim before Printer.move_to {
    after Printer.write(label) returned _ { Printer.cross_out(label) returned :done }
  }

  // If the call ends first, the label is remembered, and the next call crosses it out.
  claim after Printer.write(label) returned _ {
    Printer.cross_out(label) returned :done
      or Printer.print(label) returned :done
      or @unfinished == label
  }

  claim before Printer.print(label) {
    label != old @unfinished and not old @has_lost_label or Printer.cross_out returned :done
  }

  // It stays remembered, however many calls fail, until it's crossed out or has left the printer.
  claim if old @unfinished is some(label) {
    @unfinished == label
      or Printer.cross_out(label) returned :done
      or any Printer.move_to returned :at(current) { current != label }
  }

  // Only a bag with no label is printed, only once, and it's then on record.
  claim Printer.print.calls.size <= 1
  claim if (old self).status(bag) is not none {
    Printer.move_to never called and Printer.print never called
  }

  claim if Printer.print called {
    @status(bag) == if succeeds { Status.issued } else { Status.in_doubt }
  }

  // A print that isn't confirmed is remembered until the printer has confirmed a later mark.
  claim if Printer.print called {
    @may_yet_print == fails
  } else {
    @may_yet_print == (old @may_yet_print and Printer.cross_out never returned :done)
  }

  // Issuing settles a bag only by crossing out its label, and never one that it has just printed.
  claim every other: BagNumber {
    if @is_settled(other) {
      (old self).is_cleared(other) and (other != bag or Printer.print never called)
    }
  }

  claim if @unconfirmed is some(print) {
    Printer.print(print.label, print.bag) called
      or Printer.print never called and print == old @unconfirmed
  }

  claim (fails NotIssued.in_doubt) == (@status(bag) == :in_doubt)
  claim succeeds == (Printer.print returned :done)
  claim every other: BagNumber {
    if other != bag or Printer.print never called { @status(other) == (old self).status(other) }
  }

  // The result names the chip and counts the voids, and a call gives up only at its limit.
  claim if succeeds {
    is_singled_out(result.chip, old @spot) and result.voided.size == Printer.cross_out.calls.size
  }

  claim if fails NotIssued.too_many_voids(_) { Printer.cross_out.calls.size == old @max_labels }
  claim @spot == old @spot and @max_labels == old @max_labels

  // However bad the roll is, a call uses only so many labels and radio commands.
  claim Printer.cross_out.calls.size + Printer.print.calls.size <= old @max_labels
  claim radio.commands_sent() <= 95 * Int(old @max_labels)

  match @status(bag) {
    some(:issued) => fail NotIssued.already_issued
    some(:in_doubt) => fail NotIssued.in_doubt
    none => {}
  }

  @check_length()
  on_stage(:before_labels)

  var voided = List<Flaw>()
  for used in 0..@max_labels {
    invariant Printer.cross_out.calls.size == used == voided.size and Printer.print never called
    invariant radio.commands_sent() <= 95 * Int(used)
    invariant after Printer.write(written) returned _ { Printer.cross_out(written) returned :done }
    invariant @unconfirmed == old @unconfirmed or @unconfirmed is none

    // So a cross can settle only the bag whose print was unconfirmed when the call began.
    invariant every other: BagNumber {
      if @is_settled(other) { (old self).is_cleared(other) }
    }

    label = move_paper(@spot.position)
    chip = @try_label(label, bag) catch Flaw(flaw) {
      on_stage(:before_cross_out)
      @cross_out(label)
      on_stage(:after_cross_out)
      voided.push(flaw)
      continue
    }

    on_stage(:before_print)
    @print(label, bag)
    return Issued { chip, voided }
  }

  fail NotIssued.too_many_voids(voided)
}

spec fn has_calibrated_length(spot: Spot) -> Bool {
  last Printer.setup returned :ok(setup) and setup.pitch == spot.pitch
}

spec fn is_within_safe_region(power: Int, spot: Spot) -> Bool {
  power <= spot.powers.high
    and last Printer.move_to(position) returned :at(_)
    and position == spot.position
}

// Since the paper last moved, which was to the spot, this chip has answered alone and loudly
// enough.
spec fn is_singled_out(chip: ChipId, spot: Spot) -> Bool {
  last Printer.move_to(position) returned _
    and position == spot.position
    and last Printer.listen returned :one(reply)
    and reply.chip == chip
    and reply.strength >= spot.min_strength
    and after Printer.move_to returned _ { Printer.listen called }
    and after Printer.cross_out returned _ { Printer.move_to called }
}

fn Driver.check_length(self) {
  if ask_setup().pitch != @spot.pitch { fail NotIssued.needs_calibration }
}

// Returns the label's chip, once that has been read back as the bag's number.
fn Driver.try_label(edit self, label: LabelId, bag: BagNumber) -> ChipId {
  if replace(edit @has_lost_label, false) { @unfinished = label }
  if @unfinished == label { fail Flaw.interrupted }
  chip = radio.find_blank_chip(@spot)
  @unfinished = label
  radio.write_number(label, chip, @spot, bag)
  chip
}

// Even a print that jams or times out may leave a label that someone could put on the bag.
fn Driver.print(edit self, label: LabelId, bag: BagNumber) {
  @bags[bag] = :in_doubt
  _ = @settled.swap_remove(bag)
  @may_yet_print = true
  @unconfirmed = Print { label, bag }
  if Printer.print(label, bag) is not :done { fail NotIssued.in_doubt }
  @bags[bag] = :issued
  @finish_label()
}

// Makes sure that no print is still held up. Returns false if it was too late to cross out its
// label.
fn Driver.withdraw_print(edit self) -> Bool {
  @check_length()
  label = move_paper(@spot.position)
  if @unfinished != label or @unconfirmed?.label != label {
    // It has left, or a restart has lost track of it. Either way, a later command has been
    // answered.
    @may_yet_print = false
    @unconfirmed = none
    return false
  }

  @cross_out(label)
  true
}

fn Driver.cross_out(edit self, label: LabelId) {
  @unfinished = label
  match Printer.cross_out(label) {
    :done => {}
    :not_current => fail PrinterFault.label_moved
    :jammed => fail PrinterFault.jammed
    :timed_out | :canceled | :malformed | :cut_short(_) => fail PrinterFault.no_answer
  }

  if @unconfirmed is some(print) and print.label == label { @settled.add(print.bag) }
  @finish_label()
}

// The printer has confirmed that the current label has left, so no earlier command can take effect.
fn Driver.finish_label(edit self) {
  @unfinished = none
  @may_yet_print = false
  @unconfirmed = none
}
