// The radio's part of making a label: singling out its chip, and writing a bag's number there.
//
// A chip's silence is worth another try, and in the end is the label's flaw. The printer's silence
// is a `PrinterFault`, which stops the work at once, so that a bad link doesn't use up good labels.

must only panic explicitly

import ./calibration { Spot }
import ./printer { ChipId, LabelId, Power, Printer, PrinterFault, listen }
import ./record { Address, BagNumber, Words, seal, seal_address }

// Why a label can't be issued.
pub type Flaw =
  | no_chip      // Nothing answered.
  | not_alone    // Its chip couldn't be told apart from a neighbor's.
  | not_blank    // Its chip had been written before, perhaps only in part.
  | unverified   // Its chip didn't read back as the bag's number.
  | interrupted  // A fault left it behind, and it may be partly written or marked.

const max_listens = 12
const max_reads = 5
const max_writes = record.word_count + 6
const max_unseals = 3

pub spec fn commands_sent() -> Int {
  Printer.listen.calls.size + Printer.read.calls.size + Printer.write.calls.size
}

// Returns the current label's chip, without changing it. The paper has to be at the spot.
pub fn find_blank_chip(spot: Spot) -> ChipId fails Flaw | PrinterFault {
  chip = single_out(spot)
  held = read_chip(chip, spot) else fail Flaw.unverified
  if held != record.blank { fail Flaw.not_blank }
  chip
}

// Writes a blank chip a word at a time, and succeeds once it has read back the bag's number. All
// the words are read after each write, since a chip may acknowledge a word that it has garbled, or
// store one that it doesn't acknowledge.
pub fn write_number(label: LabelId, chip: ChipId, spot: Spot, bag: BagNumber)
    fails Flaw | PrinterFault {
  claim every Printer.write(written) returned _ { written == label }

  wanted = record.encode(bag)
  var held = record.blank, is_retry = false, may_be_sealed = false
  for writes in 0..max_writes {
    invariant commands_sent() <= writes * (1 + max_reads)
    invariant if writes == 0 {
      held == record.blank
    } else {
      last Printer.read(chip) returned :words(held)
    }

    address = next_address(held, wanted)
    if address == seal_address { may_be_sealed = true }
    write_word(label, chip, power_for(spot, is_retry), address, wanted[address])
    held = read_chip(chip, spot) else break
    if held == wanted { return }
    if held[seal_address] == seal { break }  // It names some other bag.
    if held[address] != wanted[address] { is_retry = true }
  }

  if may_be_sealed { unseal(label, chip, spot) }
  fail Flaw.unverified
}

// One answer isn't enough. If the label's own chip is dead, it may come from a neighbor that wakes
// unusually easily, and only its faintness gives that away.
fn single_out(spot: Spot) -> ChipId {
  var power = spot.powers.middle(), flaw = Flaw.no_chip
  for listens in 0..max_listens {
    invariant commands_sent() <= listens

    heard = listen(power)
    if heard is :one(reply) and reply.strength >= spot.min_strength { return reply.chip }
    if heard is not :nothing { flaw = :not_alone }

    // Less power can't disturb a neighbor, but more is only known to be safe within the band.
    power = if heard is :several { max(power - 3, 0) } else { min(power + 1, spot.powers.high) }
  }

  fail flaw
}

// Returns the first word of the number that's still wrong, and the seal once none is.
fn next_address(held: Words, wanted: Words) -> Address {
  claim (result == seal_address)
    == (held[1] == wanted[1] and held[2] == wanted[2] and held[3] == wanted[3])

  for address in 1..record.word_count {
    if held[address] != wanted[address] { return address }
  }

  seal_address
}

// Tries to keep a voided label's chip from naming a bag. It can't if the chip has stopped
// answering.
fn unseal(label: LabelId, chip: ChipId, spot: Spot) {
  claim every Printer.write(written) returned _ { written == label }

  for writes in 0..max_unseals {
    invariant commands_sent() <= writes * (1 + max_reads)

    write_word(label, chip, spot.powers.high, seal_address, 0)
    if read_chip(chip, spot) is some(held) and held[seal_address] != seal { return }
  }
}

fn power_for(spot: Spot, is_retry: Bool) -> Power {
  if is_retry { spot.powers.high } else { spot.powers.middle() }
}

fn read_chip(chip: ChipId, spot: Spot) -> Words? {
  for tries in 0..max_reads {
    invariant commands_sent() <= tries

    match Printer.read(chip, power_for(spot, is_retry: tries > 0)) {
      :words(words) => return words
      :no_reply => {}
      :timed_out | :canceled | :malformed | :cut_short(_) => fail PrinterFault.no_answer
    }
  }

  none
}

fn write_word(label: LabelId, chip: ChipId, power: Power, address: Address, word: u16) {
  match Printer.write(label, chip, power, address, word) {
    :done | :no_reply => {}  // Only what's read back counts.
    :not_current => fail PrinterFault.label_moved
    // This write could still land after the last read, so the chip can never be trusted.
    :timed_out | :canceled | :malformed | :cut_short(_) => fail PrinterFault.no_answer
  }
}
