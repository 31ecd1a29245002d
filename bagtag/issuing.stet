// Makes a bag's label, and crosses out any bad ones on the way.

part of bagtag

// Makes the bag's one label. It's always safe to call again after a failure. A bag that's in doubt
// stays refused until someone has looked at the printer and called `forget`.
pub fn Driver.issue(edit self, bag: BagNumber) -> Issued fails NotIssued | PrinterFault
    uses Printer {
  // The claims of `issue_with` cover all that it does. That gets the driver as it stands, and
  // nothing is changed afterward, in the driver or in the outcome.
  claim never uses Printer except [Driver.issue_with]
  claim Driver.issue_with.calls.size == 1 and Driver.issue_with(_, bag) called
  claim before Driver.issue_with(driver) { identical(driver, old self) }
  claim every Driver.issue_with(driver) returned issued {
    identical(self, driver) and succeeds and result == issued
  }

  claim every Driver.issue_with(driver) failed _ { identical(self, driver) and fails }

  // A claim can't read a generic failure, so the reasons are given again.
  claim (fails NotIssued.needs_calibration)
    == (last Printer.setup returned :ok(setup) and setup.pitch != (old @spot).pitch)
  claim (fails NotIssued.already_issued) == ((old self).status(bag) == :issued)
  claim (fails NotIssued.in_doubt) == (@status(bag) == :in_doubt)
  claim if fails NotIssued.too_many_voids(_) { Printer.cross_out.calls.size == old @max_labels }

  // No bag is dropped, and a bag is issued exactly when the printer has confirmed its label.
  claim every other: BagNumber {
    if other != bag or Printer.print never called { @status(other) == (old self).status(other) }
  }

  claim succeeds == (Printer.print returned :done)

  @issue_with(bag, _ => {})
}

internal type Stage =
  | before_labels  // The bag isn't refused, and no label has been touched.
  | before_cross_out
  | after_cross_out  // The printer has confirmed it.
  | before_print     // The label's chip has been read back as the bag's number.

// Both kinds of driver issue a bag through this. `on_stage` can stop it by failing.
internal fn Driver.issue_with<E>(edit self, bag: BagNumber, on_stage: fn(Stage) fails E) -> Issued
    fails NotIssued | PrinterFault | E {
  // No label is touched unless the printer has said that it's the length that was calibrated.
  claim before Printer.write { has_calibrated_length(old @spot) }
  claim before Printer.print { has_calibrated_length(old @spot) }
  claim before Printer.cross_out { has_calibrated_length(old @spot) }

  // Only a change of length asks for calibration, and a bag that's on record is refused as that.
  claim (fails NotIssued.needs_calibration)
    == (last Printer.setup returned :ok(setup) and setup.pitch != (old @spot).pitch)
  claim (fails NotIssued.already_issued) == ((old self).status(bag) == :issued)
  claim if (old self).status(bag) == :in_doubt { fails NotIssued.in_doubt }

  // Each write goes to the chip that has just answered alone, at the spot and from close by, and
  // that was blank until then.
  claim before Printer.write(_, chip) { is_singled_out(chip, old @spot) }
  claim before Printer.write(_, chip) { Printer.read(chip) returned :words(record.blank) }
  claim before Printer.write(label) { last Printer.move_to returned :at(label) }

  // No command has more power than the top of the safe region, and the paper is at the spot.
  claim before Printer.listen(power) { is_within_safe_region(power, old @spot) }
  claim before Printer.read(_, power) { is_within_safe_region(power, old @spot) }
  claim before Printer.write(_, _, power) { is_within_safe_region(power, old @spot) }

  // Any write to the seal's word but the one that clears it comes after the chip has been read as
  // the whole number. For bag 0, that's the reading which found it blank.
  claim before Printer.write(_, chip, _, address, word) {
    if address == record.seal_address and word != 0 {
      last Printer.read(chip) returned :words(words)
        and record.decode([word, words[1], words[2], words[3]]) == bag
        and after Printer.write returned _ { Printer.read called }
    }
  }

  // Before a label is crossed out, the driver tries to clear any seal that it wrote in this call.
  claim before Printer.cross_out {
    after Printer.write(label, chip, _, address, word) returned _ {
      if address == record.seal_address and word != 0 {
        Printer.write(label, chip, address: record.seal_address, word: 0) called
      }
    }
  }

  // The chip's last reading is the number that's printed, and nothing has been written since.
  claim before Printer.print(label, number) {
    number == bag and last Printer.move_to returned :at(label)
  }

  claim before Printer.print(_, number) {
    last Printer.read(chip) returned :words(words)
      and record.decode(words) == number
      and is_singled_out(chip, old @spot)
  }

  claim before Printer.print {
    after Printer.write returned _ { Printer.read called }
  }

  // A label that has been written is crossed out before another is begun.
  claim before Printer.move_to {
    after Printer.write(label) returned _ { Printer.cross_out(label) returned :done }
  }

  // If the call ends first, the label is remembered, and the next call crosses it out.
  claim after Printer.write(label) returned _ {
    Printer.cross_out(label) returned :done
      or Printer.print(label) returned :done
      or @unfinished == :label(label)
  }

  claim before Printer.print(label) {
    old @unfinished != :label(label) and old @unfinished != :unknown_label
      or Printer.cross_out returned :done
  }

  // It stays remembered, however many calls fail, until it's crossed out or has left the printer.
  claim if old @unfinished is :label(label) {
    @unfinished == :label(label)
      or Printer.cross_out(label) returned :done
      or any Printer.move_to returned :at(current) { current != label }
  }

  // Only a bag with no label is printed, only once, and it's then on record.
  claim Printer.print.calls.size <= 1
  claim if (old self).status(bag) is not none {
    Printer.move_to never called and Printer.print never called
  }

  claim if Printer.print called {
    @status(bag) == if succeeds { Status.issued } else { Status.in_doubt }
  }

  // A print that isn't confirmed is remembered until the printer has confirmed a later mark.
  claim if Printer.print called {
    @may_print_late() == fails
  } else {
    @may_print_late() == ((old self).may_print_late() and Printer.cross_out never returned :done)
  }

  // Issuing spares a bag its look only by crossing out its label, and one that it prints needs one.
  claim every other: BagNumber {
    if (old self).needs_look_despite_crosses(other) or other == bag and Printer.print called {
      @needs_look(other)
    }
  }

  claim if @held_up is :print(label, number) {
    Printer.print(label, number) called or Printer.print never called and @held_up == old @held_up
  }

  claim (fails NotIssued.in_doubt) == (@status(bag) == :in_doubt)
  claim succeeds == (Printer.print returned :done)
  claim every other: BagNumber {
    if other != bag or Printer.print never called { @status(other) == (old self).status(other) }
  }

  // The result names the chip and counts the voids, and a call gives up only at its limit.
  claim if succeeds {
    is_singled_out(result.chip, old @spot) and result.voided.size == Printer.cross_out.calls.size
  }

  claim if fails NotIssued.too_many_voids(_) { Printer.cross_out.calls.size == old @max_labels }
  claim @spot == old @spot and @max_labels == old @max_labels

  // However bad the roll is, a call uses only so many labels and radio commands.
  claim Printer.cross_out.calls.size + Printer.print.calls.size <= old @max_labels
  claim radio.commands_sent() <= 95 * Int(old @max_labels)

  match @status(bag) {
    some(:issued) => fail NotIssued.already_issued
    some(:in_doubt) => fail NotIssued.in_doubt
    none => {}
  }

  @check_length()
  on_stage(:before_labels)

  var voided = List<Flaw>()
  for used in 0..@max_labels {
    invariant Printer.cross_out.calls.size == used == voided.size and Printer.print never called
    invariant radio.commands_sent() <= 95 * Int(used)
    invariant after Printer.write(written) returned _ { Printer.cross_out(written) returned :done }
    invariant @held_up == old @held_up or @held_up == :no_print

    // So a cross can account only for the bag whose print was held up when the call began.
    invariant every other: BagNumber {
      if (old self).needs_look_despite_crosses(other) { @needs_look(other) }
    }

    label = move_paper(@spot.position)
    chip = @try_label(label, bag) catch Flaw(flaw) {
      on_stage(:before_cross_out)
      @cross_out(label)
      on_stage(:after_cross_out)
      voided.push(flaw)
      continue
    }

    on_stage(:before_print)
    @print(label, bag)
    return Issued { chip, voided }
  }

  fail NotIssued.too_many_voids(voided)
}

spec fn is_within_safe_region(power: Int, spot: Spot) -> Bool {
  power <= spot.powers.high
    and last Printer.move_to(position) returned :at(_)
    and position == spot.position
}

// Since the paper last moved, which was to the spot, this chip has answered alone and loudly
// enough.
spec fn is_singled_out(chip: ChipId, spot: Spot) -> Bool {
  last Printer.move_to(position) returned _
    and position == spot.position
    and last Printer.listen returned :one(reply)
    and reply.chip == chip
    and reply.strength >= spot.min_strength
    and after Printer.move_to returned _ { Printer.listen called }
    and after Printer.cross_out returned _ { Printer.move_to called }
}

// Returns the label's chip, once that has been read back as the bag's number.
fn Driver.try_label(edit self, label: LabelId, bag: BagNumber) -> ChipId {
  if @unfinished == :label(label) or @unfinished == :unknown_label {
    @unfinished = :label(label)
    fail Flaw.interrupted
  }

  chip = radio.find_blank_chip(@spot)
  @unfinished = :label(label)
  radio.write_number(label, chip, @spot, bag)
  chip
}

// Even a print that jams or times out may leave a label that someone could put on the bag.
fn Driver.print(edit self, label: LabelId, bag: BagNumber) {
  @bags[bag] = :in_doubt
  _ = @accounted_for.swap_remove(bag)
  @held_up = :print(label, bag)
  if Printer.print(label, bag) is not :done { fail NotIssued.in_doubt }
  @bags[bag] = :issued
  @finish_label()
}
