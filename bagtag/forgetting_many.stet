// Forgets several bags in one call. Both kinds of driver do that through `forget_each`.

part of bagtag

// Forgets each of these bags that can be forgotten, as `forget` does. Returns the rest, in order of
// number, and they keep their statuses.
//
// Look at the printer again for each one that's given back as `in_doubt`.
pub fn Driver.forget_many(edit self, bags: [BagNumber]) -> List<(BagNumber, NotForgotten)>
    uses Printer {
  claim @forgot_all_but(result, bags, old self)
  claim every (_, reason) in result { reason is not :memory(_) }

  claim never uses Printer except [Driver.forget]
  claim before Printer.cross_out(label) {
    (old self).may_print_late_on(label) and has_calibrated_length(old @spot)
  }

  forget_each(edit self, bags)
}

// What `forget_each` needs of either kind of driver.
internal trait Forgets {
  forget_one(edit self, bag: BagNumber) fails NotIssued | PrinterFault | MemoryFault
  spec plain(self) -> Driver
}

Driver is Forgets {
  fn forget_one(edit self, bag: BagNumber) fails NotIssued | PrinterFault uses Printer {
    @forget(bag)
  }

  spec fn plain(self) -> Driver { self }
}

// A printer that fails is tried again for the next bag, but a memory isn't. Once that has failed,
// every later number is given back, even one with no status, since a write that went unanswered
// could bring its bag back.
internal fn forget_each<D: Forgets>(
  edit driver: D,
  bags: [BagNumber],
) -> List<(BagNumber, NotForgotten)> {
  claim driver.plain().forgot_all_but(result, bags, (old driver).plain())
  claim every bag in bags {
    is_given_back(result, bag) or try_to_forget<D>(_, bag) returned none
  }

  var kept = List<(BagNumber, NotForgotten)>()
  numbers = in_order_once(bags)
  for at, bag in numbers {
    invariant driver.plain().forgot_all_but(kept, numbers[..at], (old driver).plain())
    invariant every other in numbers[..at] {
      is_given_back(kept, other) or try_to_forget<D>(_, other) returned none
    }

    if kept.last() is some((_, :memory(fault))) {
      kept.push((bag, :memory(fault)))
    } else if try_to_forget(edit driver, bag) is some(reason) {
      kept.push((bag, reason))
    }
  }

  kept
}

// Returns why the bag wasn't forgotten, or none if it was.
fn try_to_forget<D: Forgets>(edit driver: D, bag: BagNumber) -> NotForgotten? {
  driver.forget_one(bag) catch e {
    return match e {
      NotIssued(refusal) => NotForgotten.of_refusal(refusal)
      PrinterFault(fault) => NotForgotten.printer(fault)
      MemoryFault(fault) => NotForgotten.memory(fault)
    }
  }

  none
}

fn NotForgotten.of_refusal(refusal: NotIssued) -> NotForgotten {
  proved require refusal is :in_doubt | :needs_calibration
  claim never panics

  match refusal {
    :in_doubt => :in_doubt
    :needs_calibration => :needs_calibration
    :already_issued | :too_many_voids(_) => panic("only issuing fails for these reasons")
  }
}

fn in_order_once(bags: [BagNumber]) -> List<BagNumber> {
  claim every bag: BagNumber { result.has(bag) == bags.has(bag) }
  claim every a in 0..result.size {
    every b in 0..a { result[b] < result[a] }
  }

  var numbers = bags.sorted()
  numbers.dedup()
  numbers
}

// What either kind of driver promises when it's asked to forget the `named` bags, and gives back
// those in `kept`.
internal spec fn Driver.forgot_all_but(
  self,
  kept: [(BagNumber, NotForgotten)],
  named: [BagNumber],
  before: Driver,
) -> Bool {
  @is_true_answer(kept, named, before)
    and before.has_reasons_for(kept)
    and @forgot_safely(before)
    and @has_no_new_doubts(before)
    and @has_lost_track_of_nothing(kept, before)
    and @spot == before.spot
    and @max_labels == before.max_labels
}

// The answer has only bags that were named, in order. The other named bags are gone, and every
// other status is unchanged.
spec fn Driver.is_true_answer(
  self,
  kept: [(BagNumber, NotForgotten)],
  named: [BagNumber],
  before: Driver,
) -> Bool {
  is_in_order(kept) and (every (bag, _) in kept { named.has(bag) }) and every bag: BagNumber {
    @status(bag)
      == if named.has(bag) and not is_given_back(kept, bag) { none } else { before.status(bag) }
  }
}

// A bag is given back only if it may have a label or the memory has failed, and that failure is
// then the reason for all the rest.
spec fn Driver.has_reasons_for(self, kept: [(BagNumber, NotForgotten)]) -> Bool {
  (every (bag, reason) in kept { reason is :memory(_) or @may_have_label(bag) })
    and every at in 1..kept.size {
      if kept[at - 1].1 is :memory(_) { kept[at].1 == kept[at - 1].1 }
    }
}

// Each unfinished label, held-up print and look that's needed is still remembered, unless a cross
// has dealt with it or the answer tells the desk to look.
spec fn Driver.has_lost_track_of_nothing(
  self,
  kept: [(BagNumber, NotForgotten)],
  before: Driver,
) -> Bool {
  @still_knows_unfinished(before)
    and (if before.may_print_late() {
      @may_print_late() or Printer.cross_out returned :done or asks_for_look(kept)
    })
    and every bag: BagNumber {
      if before.needs_look_despite_crosses(bag) { @needs_look(bag) or kept.has((bag, :in_doubt)) }
    }
}

internal spec fn is_given_back(kept: [(BagNumber, NotForgotten)], bag: BagNumber) -> Bool {
  any (other, _) in kept { other == bag }
}

spec fn asks_for_look(kept: [(BagNumber, NotForgotten)]) -> Bool {
  any (_, reason) in kept { reason == :in_doubt }
}

spec fn is_in_order(kept: [(BagNumber, NotForgotten)]) -> Bool {
  every at in 1..kept.size { kept[at - 1].0 < kept[at].0 }
}
