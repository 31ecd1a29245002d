// A link that passes commands on to the printer and writes on to the memory, and spoils some.

import random
import ../memory { Block, Memory, block_size }
import ../printer { ChipId, LabelId, Power, Printer, Steps }
import ../record { Address, BagNumber }
import ../simulated_memory { Leftover }

pub type Operation = move_to | listen | read | write | print | cross_out | write_block

// Unless it says otherwise, each of these leaves the driver with no answer.
pub type Mishap =
  | command_lost
  | answer_lost
  | garbled  // A write stores the wrong value, and any other command is carried out.
  | late     // A command that changes a label is held up, and arrives during some later one.
  | meddled  // The paper jams as it moves, or someone crosses out the label and pulls it out.
  | jammed   // A cross is answered as jammed, and its label stays in the printer.
  | silent   // A listen is answered, but no chip is heard.

type Trouble = always(List<(Operation, Mishap)>) | at_random(Odds) | power_cut(Cut)

type Odds { rng: random.Rng, percent: Int, extra_for_prints: Int }

// `left` counts down the commands before the cut, or only those of one operation.
type Cut { left: Int, counts_only: Operation?, leaves: Leftover }

// The commands that change a label.
type Command =
  | write(LabelId, ChipId, Power, Address, u16)
  | print(LabelId, BagNumber)
  | cross_out(LabelId)

pub type Link {
  trouble: Trouble,
  held: List<Command> = [],

  // What the driver asked for, whether or not it arrived.
  pub readonly last_printed: LabelId? = none,
  crossed: List<LabelId> = [],
  pub readonly prints_over_crosses: Size = 0,
}

// Each command meets the first mishap that's listed for its operation.
pub fn Link.spoiling(take mishaps: List<(Operation, Mishap)>) -> Link {
  Link { trouble: :always(mishaps) }
}

// From now on the link spoils these, and nothing else.
pub fn Link.spoil(edit self, take mishaps: List<(Operation, Mishap)>) {
  @trouble = :always(mishaps)
}

// `simulate` has time for only a few faults on each drawn stock, where this has several in every
// run. Few commands are prints, so without the extra they're seldom spoiled.
pub fn Link.at_random(seed: Int, percent: Int, extra_for_prints: Int = 0) -> Link {
  Link { trouble: :at_random(Odds { rng: random.new(seed), percent, extra_for_prints }) }
}

// Lets this many commands through, and cuts the power during the next. That one is never answered,
// and `leaves` says whether it's carried out.
pub fn Link.cut_after(commands: Int, leaves: Leftover = :new_bytes) -> Link {
  Link { trouble: :power_cut(Cut { left: commands, counts_only: none, leaves }) }
}

// Cuts the power once the first such command has been carried out, and before it's answered.
pub fn Link.cut_during(operation: Operation) -> Link {
  Link { trouble: :power_cut(Cut { left: 0, counts_only: operation, leaves: :new_bytes }) }
}

pub fn Link.is_cut(self) -> Bool { @trouble is :power_cut(cut) and cut.left < 0 }

fn Link.next_mishap(edit self, operation: Operation) -> Mishap? {
  match edit @trouble {
    :always(mishaps) => mishaps.first_where(((spoiled, _)) => spoiled == operation)?.1
    :power_cut(cut) => cut.next_mishap(operation)
    :at_random(odds) => odds.next_mishap(operation)
  }
}

// A command that's held up may arrive just before this one.
fn Link.next_printer_mishap(edit self, operation: Operation) -> Mishap? {
  if edit @trouble is :at_random(odds) {
    if odds.rng.below(4) == 0 and @held.pop() is some(command) { deliver(command) }
  }

  @next_mishap(operation)
}

fn Cut.next_mishap(edit self, operation: Operation) -> Mishap? {
  if @left < 0 { return :command_lost }
  if @counts_only is none or @counts_only == operation { @left -= 1 }
  if @left >= 0 { return none }
  match @leaves {
    :old_bytes => :command_lost
    :scrambled => :garbled
    :new_bytes => :answer_lost
  }
}

const drawn_mishaps: List<Mishap> = [:command_lost, :answer_lost, :late, :meddled]

fn Odds.next_mishap(edit self, operation: Operation) -> Mishap? {
  percent = @percent + if operation == :print { @extra_for_prints } else { 0 }
  if @rng.below(100) < percent { @rng.choice(drawn_mishaps) } else { none }
}

fn deliver(command: Command) {
  match command {
    :write(label, chip, power, address, word) =>
      _ = Printer.write(label, chip, power, address, word)
    :print(label, bag) => _ = Printer.print(label, bag)
    :cross_out(label) => _ = Printer.cross_out(label)
  }
}

// Does what the mishap does to this command. Returns whether the command goes on as usual.
fn Link.lets_through(edit self, mishap: Mishap?, label: LabelId, command: Command) -> Bool {
  what = mishap else return true
  match what {
    :answer_lost | :garbled => deliver(command)
    :late => @held.push(command)
    :meddled => _ = Printer.cross_out(label)
    :command_lost | :jammed | :silent => {}
  }

  what == :meddled
}

pub Link is Printer {
  // This isn't counted. A cut during it is the same as one that stops the next command.
  fn setup(self) -> Printer.setup {
    if @is_cut() { :malformed } else { Printer.setup() }
  }

  fn move_to(edit self, position: Steps) -> Printer.move_to {
    mishap = @next_printer_mishap(:move_to) else return Printer.move_to(position)
    if mishap is :answer_lost | :garbled { _ = Printer.move_to(position) }
    if mishap == :meddled { :jammed } else { :malformed }
  }

  fn listen(edit self, power: Power) -> Printer.listen {
    mishap = @next_printer_mishap(:listen) else return Printer.listen(power)
    if mishap == :silent { :nothing } else { :malformed }
  }

  fn read(edit self, chip: ChipId, power: Power) -> Printer.read {
    if @next_printer_mishap(:read) is none { Printer.read(chip, power) } else { :malformed }
  }

  fn write(
    edit self,
    label: LabelId,
    chip: ChipId,
    power: Power,
    address: Address,
    word: u16,
  ) -> Printer.write {
    mishap = @next_printer_mishap(:write)
    sent = if mishap == :garbled { ~word } else { word }
    if not @lets_through(mishap, label, :write(label, chip, power, address, sent)) {
      return :malformed
    }

    Printer.write(label, chip, power, address, word)
  }

  fn print(edit self, label: LabelId, bag: BagNumber) -> Printer.print {
    @last_printed = label
    if @crossed.has(label) { @prints_over_crosses += 1 }
    mishap = @next_printer_mishap(:print)
    if @lets_through(mishap, label, :print(label, bag)) {
      Printer.print(label, bag)
    } else {
      :malformed
    }
  }

  fn cross_out(edit self, label: LabelId) -> Printer.cross_out {
    @crossed.push(label)
    mishap = @next_printer_mishap(:cross_out)
    if mishap == :jammed { return :jammed }
    if @lets_through(mishap, label, :cross_out(label)) {
      Printer.cross_out(label)
    } else {
      :malformed
    }
  }
}

pub Link is Memory {
  forward block_count, read_block

  fn write_block(edit self, block: Size, bytes: Block) -> Memory.write_block {
    mishap = @next_mishap(:write_block) else return Memory.write_block(block, bytes)
    if mishap == :answer_lost { _ = Memory.write_block(block, bytes) }
    if mishap == :garbled { _ = Memory.write_block(block, [7; block_size]) }
    :malformed
  }
}
