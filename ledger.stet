// The record of bags and the calibration, as it's kept in the memory.
//
// The memory is a row of slots, each with one entry. Slot 0 has the calibration, and is empty until
// the record has been started. A slot is two blocks that hold the same entry, so either one can be
// scrambled. A change goes to the first block and then to the second, and only counts once it has
// reached the second. So a reader believes the second block, unless that's scrambled.

must only panic explicitly

import ./bagtag { Status }
import ./calibration { Spot }
import ./entry { Entry, decode, encode }
import ./memory { Memory, MemoryFault, count_blocks, read_block, write_block }
import ./record { BagNumber }

pub type NotOpened =
  | no_record  // None has been started, or starting one didn't finish.
  | damaged    // Both copies of some entry are scrambled.

pub data RecordFull {}

pub type Ledger {
  pub readonly entries: List<Entry>,  // One for each slot.

  // The blocks that may not hold their slot's entry, in the order that it's safe to repair them.
  stale: List<Size> = [],
}
  claim @entries.size >= 1 and @entries[0] is :calibration(_)
  claim every block in @stale { block / 2 < @entries.size }

// Replaces whatever the memory holds with a record that has no bags.
pub fn Ledger.start(spot: Spot) -> Ledger fails MemoryFault {
  slots = count_blocks() / 2

  // An old record is ended first, so that a cut can't leave it to open with some of its bags gone.
  // If one of these two blocks is scrambled, the other is kept until that one is whole.
  first = if read_entry(1) is none { 1 } else { 0 }
  write_entry(first, :empty)
  write_entry(1 - first, :empty)

  for block in 2..2 * slots { write_entry(block, :empty) }
  for block in 0..2 { write_entry(block, :calibration(spot)) }
  Ledger { entries: [Entry.calibration(spot)] + List.filled(slots - 1, Entry.empty) }
}

// It only writes to repair a record that it has accepted.
pub fn Ledger.open() -> Ledger fails NotOpened | MemoryFault {
  var found = List<Entry?>(), stale = List<Size>()
  for slot in 0..count_blocks() / 2 {
    first = read_entry(2 * slot)
    second = read_entry(2 * slot + 1)
    found.push(second else first)
    if first != second {
      stale.push(if second is none { 2 * slot + 1 } else { 2 * slot })
    }
  }

  var ledger = Ledger { entries: whole_record(found), stale }
  ledger.try_to_repair()
  ledger
}

pub fn Ledger.spot(self) -> Spot {
  :calibration(spot) = @entries[0] else panic("slot 0 has the calibration")
  spot
}

pub fn Ledger.set_spot(edit self, spot: Spot) fails MemoryFault { @save(0, :calibration(spot)) }

// Fails if it's already known that the bag couldn't be saved.
pub fn Ledger.prepare_for(edit self, bag: BagNumber) fails RecordFull | MemoryFault {
  _ = @slot_for(bag)
  @repair()
}

pub fn Ledger.put(edit self, bag: BagNumber, status: Status) fails RecordFull | MemoryFault {
  @save(@slot_for(bag), :bag(bag, status))
}

// Marks a bag that's on record as issued. Its label is out, so this can't fail. If the memory does,
// the next change saves this one first.
pub fn Ledger.confirm(edit self, bag: BagNumber) {
  slot = @slot_of(bag) else panic("a bag is saved before it's printed")
  @entries[slot] = :bag(bag, :issued)
  @stale += [2 * slot, 2 * slot + 1]
  @try_to_repair()
}

// Even a bag that isn't on record may be in the memory, if a write for it went unanswered.
pub fn Ledger.remove(edit self, bag: BagNumber) fails MemoryFault {
  if @slot_of(bag) is some(slot) { @save(slot, :empty) } else { @repair() }
}

fn Ledger.slot_of(self, bag: BagNumber) -> Size? {
  @entries.find_where(entry => entry is :bag(held, _) and held == bag)
}

fn Ledger.slot_for(self, bag: BagNumber) -> Size {
  @slot_of(bag) else @entries.find(:empty) else fail RecordFull {}
}

// If this fails, the entry stays as it was, and the memory is put back as soon as it allows.
fn Ledger.save(edit self, slot: Size, entry: Entry) {
  @repair()

  (first, second) = (2 * slot, 2 * slot + 1)
  for block in [first, second] {
    write_entry(block, entry) catch MemoryFault(fault) {
      // A block that wasn't answered for may be scrambled, so it's repaired before its twin is put
      // at risk. Otherwise the first goes first, so that a cut can't leave the refused change as
      // the only copy.
      @stale = if block == second and fault == :no_answer {
        [second, first]
      } else {
        [first, second]
      }

      @try_to_repair()
      fail fault
    }
  }

  @entries[slot] = entry
}

// `found` has what each slot holds, or none if both its blocks are unreadable.
fn whole_record(found: [Entry?]) -> List<Entry> {
  if found.all(held => held is none) or found[0] == Entry.empty { fail NotOpened.no_record }
  if found[0] is not some(:calibration(_)) { fail NotOpened.damaged }

  var entries = List<Entry>(), bags = Set<BagNumber>()
  for held in found {
    entry = held else fail NotOpened.damaged
    if entry is :bag(bag, _) {
      // No run of cuts and faults leaves a bag in two slots, and forgetting it would clear only
      // one.
      if bags.has(bag) { fail NotOpened.damaged }
      bags.add(bag)
    }

    entries.push(entry)
  }

  entries
}

fn Ledger.repair(edit self) {
  while @stale.first() is some(block) {
    write_entry(block, @entries[block / 2])
    @stale.remove(0)
  }
}

// What can't be repaired now stays in `stale`, and holds up the next change.
fn Ledger.try_to_repair(edit self) {
  @repair() catch MemoryFault(_) {}
}

fn read_entry(block: Size) -> Entry? { decode(read_block(block), block) }

fn write_entry(block: Size, entry: Entry) { write_block(block, encode(entry, block)) }
