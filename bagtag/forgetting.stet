// Forgets bags, so that they can have new labels.

part of bagtag

// Lets a bag have a new label. Call it once the old one is known to be destroyed or never to have
// come out, or once the flight is long gone and the number may be used again.
//
// For a bag that's in doubt, look at the printer just before each call. Its print may only have
// been held up, so the label is crossed out first. Unless it's known to have been crossed out, this
// fails once with `in_doubt`, since the label may have come out after you looked.
pub fn Driver.forget(edit self, bag: BagNumber) fails NotIssued | PrinterFault uses Printer {
  claim every other: BagNumber {
    @status(other) == if other == bag and succeeds { none } else { (old self).status(other) }
  }

  // A bag in doubt is forgotten exactly when it's settled, and any label that may yet come out has
  // been crossed out. The printer is only asked if there may be one.
  claim if (old self).status(bag) == :in_doubt and old @may_yet_print {
    succeeds
      == ((old self).is_cleared(bag)
        and old @unfinished is some(label)
        and Printer.cross_out(label) returned :done)
  } else {
    fails == (old self).may_have_label(bag)
      and Printer.setup never called
      and Printer.move_to never called
  }

  // Nothing settles a bag but a cross on its own label, or telling the desk to look for that bag.
  claim every other: BagNumber {
    @is_settled(other)
      == if other == bag and succeeds {
        false
      } else {
        (old self).is_cleared(other) or other == bag and fails NotIssued.in_doubt
      }
  }

  claim @unconfirmed == old @unconfirmed or @unconfirmed is none and not @may_yet_print

  // Until then the print is remembered, unless the printer has moved on and the desk is told so.
  claim if old @may_yet_print {
    @may_yet_print or Printer.cross_out returned :done or fails NotIssued.in_doubt
  }

  claim if @may_yet_print {
    old @may_yet_print and Printer.cross_out never returned :done
  }

  claim if fails NotIssued.in_doubt {
    not @may_yet_print
      and (not old @may_yet_print
        or Printer.cross_out returned :done
        or last Printer.move_to returned :at(label)
          and (label != old @unfinished or label != (old @unconfirmed)?.label))
  }

  claim if fails NotIssued(refusal) { refusal is :in_doubt | :needs_calibration }

  // Only a label whose print wasn't confirmed is marked, and it stays remembered until it has been.
  // Its chip is sealed, so even a restart can't take it for a fresh one.
  claim never uses Printer except [Printer.setup, Printer.move_to, Printer.cross_out]
  claim before Printer.cross_out(label) {
    label == old @unfinished
      and label == (old @unconfirmed)?.label
      and has_calibrated_length(old @spot)
  }

  claim @unfinished == old @unfinished or @unfinished is none and Printer.cross_out returned :done
  claim @has_lost_label == old @has_lost_label

  if @status(bag) == :in_doubt {
    is_withdrawn = not @may_yet_print or @withdraw_print()
    if not is_withdrawn or not @settled.has(bag) {
      @settled.add(bag)  // No label can come out now, so the desk's next look is final.
      fail NotIssued.in_doubt
    }
  }

  _ = @bags.swap_remove(bag)
  _ = @settled.swap_remove(bag)
}

// Makes sure that no print is still held up. Returns false if it was too late to cross out its
// label.
fn Driver.withdraw_print(edit self) -> Bool {
  @check_length()
  label = move_paper(@spot.position)
  if @unfinished != label or @unconfirmed?.label != label {
    // It has left, or a restart has lost track of it. Either way, a later command has been
    // answered.
    @may_yet_print = false
    @unconfirmed = none
    return false
  }

  @cross_out(label)
  true
}

// Takes back a `forget` that couldn't be saved. Unlike `remember`, it leaves nothing to settle.
internal fn Driver.reinstate(edit self, bag: BagNumber, status: Status) {
  @bags[bag] = status
  if status == :in_doubt { @settled.add(bag) }
}

// Forgets each of these bags that can be forgotten, as `forget` does. Returns the rest, in order of
// number, and they keep their statuses.
//
// Look at the printer again for each one that's given back as `in_doubt`.
pub fn Driver.forget_many(edit self, bags: [BagNumber]) -> List<(BagNumber, NotForgotten)>
    uses Printer {
  claim every bag: BagNumber {
    @status(bag)
      == if bags.has(bag) and not is_given_back(result, bag) {
        none
      } else {
        (old self).status(bag)
      }
  }

  claim is_in_order(result) and every (bag, _) in result { bags.has(bag) }
  claim @spot == old @spot and @max_labels == old @max_labels

  // Only a bag that may have a label is given back. One in doubt is forgotten only if it's settled.
  claim every (bag, reason) in result {
    (old self).may_have_label(bag) and reason is not :memory(_)
  }

  claim @settles_only_by_cross_or_look(old self, result) and @has_kept_doubts(old self)

  // A print that may be held up is remembered until it's crossed out, or the desk is told to look.
  claim if old @may_yet_print {
    @may_yet_print or Printer.cross_out returned :done or asks_for_look(result)
  }

  claim never uses Printer except [Driver.forget]
  claim before Printer.cross_out(label) {
    label == old @unfinished
      and label == (old @unconfirmed)?.label
      and has_calibrated_length(old @spot)
  }

  claim @unfinished == old @unfinished or Printer.cross_out returned :done

  var kept = List<(BagNumber, NotForgotten)>()
  numbers = in_order_once(bags)
  for at, bag in numbers {
    invariant every other: BagNumber {
      @status(other)
        == if numbers[..at].has(other) and not is_given_back(kept, other) {
          none
        } else {
          (old self).status(other)
        }
    }

    invariant is_in_order(kept) and every (other, _) in kept { numbers[..at].has(other) }
    invariant every (other, reason) in kept {
      (old self).may_have_label(other) and reason is not :memory(_)
    }

    invariant if @may_yet_print { old @may_yet_print }
    invariant if old @may_yet_print {
      @may_yet_print or asks_for_look(kept) or Printer.cross_out returned :done
    }

    invariant @settles_only_by_cross_or_look(old self, kept)
    invariant @has_kept_doubts(old self)
    invariant @unfinished == old @unfinished
      or @unfinished is none and Printer.cross_out returned :done

    @forget(bag) catch e {
      reason: NotForgotten = match e {
        NotIssued(refusal) => NotForgotten.of_refusal(refusal)
        PrinterFault(fault) => :printer(fault)
      }

      kept.push((bag, reason))
    }
  }

  kept
}

internal fn NotForgotten.of_refusal(refusal: NotIssued) -> NotForgotten {
  proved require refusal is :in_doubt | :needs_calibration
  claim never panics

  match refusal {
    :in_doubt => :in_doubt
    :needs_calibration => :needs_calibration
    :already_issued | :too_many_voids(_) => panic("only issuing fails for these reasons")
  }
}

internal spec fn Driver.awaits_print(self) -> Bool { @may_yet_print }

internal spec fn Driver.is_settled(self, bag: BagNumber) -> Bool { @settled.has(bag) }

// The bag is in doubt, and a label may have come out unseen, or may yet.
internal spec fn Driver.may_have_label(self, bag: BagNumber) -> Bool {
  @status(bag) == :in_doubt and (@may_yet_print or not @is_settled(bag))
}

// The bag was settled before this call, or the printer has since confirmed crossing out its label.
internal spec fn Driver.is_cleared(self, bag: BagNumber) -> Bool {
  @is_settled(bag)
    or @unconfirmed is some(print)
      and print.bag == bag
      and Printer.cross_out(print.label) returned :done
}

// A bag in doubt is gone only if it was cleared, and not while another print could still come out.
// One that's left is settled only if it was cleared, or has been given back for another look.
internal spec fn Driver.settles_only_by_cross_or_look(
  self,
  before: Driver,
  kept: [(BagNumber, NotForgotten)],
) -> Bool {
  every bag: BagNumber {
    (if before.status(bag) == :in_doubt and @status(bag) is none {
      before.is_cleared(bag) and not @may_yet_print
    }) and if @is_settled(bag) { before.is_cleared(bag) or kept.has((bag, :in_doubt)) }
  }
}

// No bag has come to be less settled, and no other print has taken the unconfirmed one's place.
internal spec fn Driver.has_kept_doubts(self, before: Driver) -> Bool {
  (@unconfirmed == before.unconfirmed or @unconfirmed is none) and every bag: BagNumber {
    if @may_have_label(bag) { before.may_have_label(bag) }
  }
}

internal spec fn is_given_back(kept: [(BagNumber, NotForgotten)], bag: BagNumber) -> Bool {
  any (other, _) in kept { other == bag }
}

internal spec fn asks_for_look(kept: [(BagNumber, NotForgotten)]) -> Bool {
  any (_, reason) in kept { reason == :in_doubt }
}

internal spec fn is_in_order(kept: [(BagNumber, NotForgotten)]) -> Bool {
  every at in 1..kept.size { kept[at - 1].0 < kept[at].0 }
}

internal fn in_order_once(bags: [BagNumber]) -> List<BagNumber> {
  claim every bag: BagNumber { result.has(bag) == bags.has(bag) }
  claim every a in 0..result.size {
    every b in 0..a { result[b] < result[a] }
  }

  var numbers = bags.sorted()
  numbers.dedup()
  numbers
}
