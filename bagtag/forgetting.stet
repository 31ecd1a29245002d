// Forgets bags, so that they can have new labels.
//
// A bag in doubt may have a label that the desk hasn't seen, so forgetting it could lead to two.
// Rule 4 in NOTES.md allows it only when both of these hold, as `forgot_safely` says for the
// claims.
// 1. No print is held up, so no label can come out later.
// 2. The bag is accounted for. Either the printer has confirmed crossing out its label, or the desk
//    has been told to look again for that very bag, when no print was held up.

part of bagtag

// Lets a bag have a new label. Call it once the old one is known to be destroyed or never to have
// come out, or once the flight is long gone and the number may be used again.
//
// For a bag that's in doubt, look at the printer just before each call. Its print may only have
// been held up, so the label is crossed out first. Unless it's known to have been crossed out, this
// fails once with `in_doubt`, since the label may have come out after you looked.
pub fn Driver.forget(edit self, bag: BagNumber) fails NotIssued | PrinterFault uses Printer {
  claim every other: BagNumber {
    @status(other) == if other == bag and succeeds { none } else { (old self).status(other) }
  }

  claim @forgot_safely(old self)

  // It fails only if it has to, and the printer is only asked if a print may be held up.
  claim if (old self).status(bag) == :in_doubt and (old self).may_print_late() {
    succeeds
      == (not (old self).needs_look_despite_crosses(bag)
        and old @unfinished is :label(label)
        and Printer.cross_out(label) returned :done)
  } else {
    fails == (old self).may_have_label(bag)
      and Printer.setup never called
      and Printer.move_to never called
  }

  // Nothing accounts for a bag but a cross on its own label, or telling the desk to look for it.
  claim every other: BagNumber {
    @needs_look(other)
      == (other == bag and succeeds
        or (old self).needs_look_despite_crosses(other)
          and not (other == bag and fails NotIssued.in_doubt))
  }

  // A print stays held up until it's crossed out, or the printer has moved on and the desk is told.
  claim if Printer.cross_out returned :done or fails NotIssued.in_doubt {
    @held_up == :no_print
  } else {
    @held_up == old @held_up
  }

  claim if fails NotIssued.in_doubt and (old self).may_print_late() {
    Printer.cross_out returned :done
      or last Printer.move_to returned :at(label) and not (old self).may_print_late_on(label)
  }

  claim if fails NotIssued(refusal) { refusal is :in_doubt | :needs_calibration }

  // Only a label whose print wasn't confirmed is marked, and it stays remembered until it has been.
  // Its chip is sealed, so even a restart can't take it for a fresh one.
  claim never uses Printer except [Printer.setup, Printer.move_to, Printer.cross_out]
  claim before Printer.cross_out(label) {
    (old self).may_print_late_on(label) and has_calibrated_length(old @spot)
  }

  claim @still_knows_unfinished(old self)
  claim if old @unfinished == :unknown_label { @unfinished == :unknown_label }

  if @status(bag) == :in_doubt {
    is_withdrawn = @held_up == :no_print or @withdraw_print()
    if not is_withdrawn or not @accounted_for.has(bag) {
      @accounted_for.add(bag)  // No label can come out now, so the desk's next look is final.
      fail NotIssued.in_doubt
    }
  }

  _ = @bags.swap_remove(bag)
  _ = @accounted_for.swap_remove(bag)
}

// Makes sure that no print is still held up. Returns false if it was too late to cross out its
// label.
fn Driver.withdraw_print(edit self) -> Bool {
  @check_length()
  label = move_paper(@spot.position)
  is_still_there =
    @held_up is :print(printed, _) and printed == label and @unfinished == :label(label)
  if is_still_there {
    @cross_out(label)
  } else {
    // It has left, or a restart has lost track of it. Either way, a later command has been
    // answered.
    @held_up = :no_print
  }

  is_still_there
}

// Takes back a `forget` that couldn't be saved. Unlike `remember`, it asks for no new look.
internal fn Driver.reinstate(edit self, bag: BagNumber, status: Status) {
  @bags[bag] = status
  if status == :in_doubt { @accounted_for.add(bag) }
}

// Each bag in doubt that has been forgotten since `before` met both conditions at the top of this
// file.
internal spec fn Driver.forgot_safely(self, before: Driver) -> Bool {
  every bag: BagNumber {
    if before.status(bag) == :in_doubt and @status(bag) is none {
      not @may_print_late() and not before.needs_look_despite_crosses(bag)
    }
  }
}

internal spec fn Driver.may_print_late(self) -> Bool { @held_up != :no_print }

// The held-up print is for this label, and the driver hasn't begun another since.
spec fn Driver.may_print_late_on(self, label: LabelId) -> Bool {
  @held_up is :print(printed, _) and printed == label and @unfinished == :label(label)
}

// If the bag is in doubt, a label may have come out since the desk last looked for it.
internal spec fn Driver.needs_look(self, bag: BagNumber) -> Bool { not @accounted_for.has(bag) }

// This is asked of the driver as a call began. The bag needed a look then, and none of the crosses
// that the printer has confirmed in the call was on its label.
internal spec fn Driver.needs_look_despite_crosses(self, bag: BagNumber) -> Bool {
  @needs_look(bag)
    and not (@held_up is :print(label, number)
      and number == bag
      and Printer.cross_out(label) returned :done)
}

// The bag is in doubt, and a label may have come out unseen, or may yet.
internal spec fn Driver.may_have_label(self, bag: BagNumber) -> Bool {
  @status(bag) == :in_doubt and (@may_print_late() or @needs_look(bag))
}

// No other print has come to be held up since `before`, and no other bag may have a label.
internal spec fn Driver.has_no_new_doubts(self, before: Driver) -> Bool {
  (@held_up == before.held_up or @held_up == :no_print) and every bag: BagNumber {
    if @may_have_label(bag) { before.may_have_label(bag) }
  }
}

// A label that was unfinished `before` still is, unless it has been crossed out.
internal spec fn Driver.still_knows_unfinished(self, before: Driver) -> Bool {
  @unfinished == before.unfinished or @unfinished == :no_label and Printer.cross_out returned :done
}
