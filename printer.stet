// What the driver asks of a printer. The module `simulator` has one provider. For a real printer,
// write another, which turns these calls into its commands.

pub module

import ./record { Address, BagNumber, Words }

// The 96 bits that a factory burns into a chip. No two chips share them.
pub data ChipId { model: u32, serial: u64 }

// The radio's power, in decibels above its weakest setting.
pub type Power = Int where 0 <= it <= 63

// How loud a chip's reply is, in decibels against the power that was sent. So it depends on how far
// away the chip is, and not on the power, or on how easily the chip wakes. It falls by 2 dB for
// each decibel more that the same chip takes to wake, which needn't be a whole number of them. It
// has to be measured to within 1 dB.
pub type Strength = i8

// A length of paper, in steps of the printer's motor.
pub type Steps = Int where 0 <= it <= 0xFFFF_FFFF

// Tells one label from another. It changes whenever a new label becomes the current one, and only
// then.
pub type LabelId = distinct Int

pub data Setup {
  pitch: u16,  // The steps from the start of one label to the start of the next.
  max_power: Power,
} where pitch >= 1

pub data Reply { chip: ChipId, strength: Strength }

// The current label is the next one to be printed or crossed out.
//
// A command that isn't answered in time may still be carried out, but never after a later one has
// been answered, even across a restart. A single serial line or connection keeps that order, so a
// provider has to take care only when it reconnects. The driver can't check it: a move that came
// late would put a neighbor at the antenna, and a write could change a chip after its last reading.
pub port Printer {
  // Describes the roll that's loaded now. The driver asks before each bag.
  setup() readonly within 1s -> Setup

  // Moves the paper either way, until the antenna is this far past the start of the current label.
  // A position beyond the pitch is on a later label, but doesn't make that one current.
  move_to(position: Steps) within 10s -> at(LabelId) | out_of_paper | jammed

  // Asks every chip within reach for its factory identity.
  listen(power: Power) within 1s -> nothing | one(Reply) | several

  // Only the chip with this identity may answer.
  read(chip: ChipId, power: Power) within 1s -> words(Words) | no_reply

  // The rest change something. Unless `label` is the current label they do nothing, so a command
  // that's repeated or late can't harm another one.

  // Only the chip with this identity may take the word.
  write(label: LabelId, chip: ChipId, power: Power, address: Address, word: u16) within 1s
    -> done | no_reply | not_current

  // These two mark the label, feed it out and make the next one current.
  print(label: LabelId, bag: BagNumber) within 10s -> done | not_current | jammed
  cross_out(label: LabelId) within 10s -> done | not_current | jammed
}

// Why the printer, and not a label, stopped the work.
pub type PrinterFault =
  | out_of_paper
  | jammed
  | label_moved  // Something else fed a label out while the driver was working on it.
  | no_answer    // This also covers a garbled answer and a canceled task.

internal fn ask_setup() -> Setup {
  :ok(setup) = Printer.setup() else fail PrinterFault.no_answer
  setup
}

// Moves the paper, and returns the current label.
internal fn move_paper(position: Steps) -> LabelId {
  match Printer.move_to(position) {
    :at(label) => label
    :out_of_paper => fail PrinterFault.out_of_paper
    :jammed => fail PrinterFault.jammed
    :timed_out | :canceled | :malformed | :cut_short(_) => fail PrinterFault.no_answer
  }
}

internal type Heard = nothing | one(Reply) | several

internal fn listen(power: Power) -> Heard {
  match Printer.listen(power) {
    :nothing => :nothing
    :one(reply) => :one(reply)
    :several => :several
    :timed_out | :canceled | :malformed | :cut_short(_) => fail PrinterFault.no_answer
  }
}
