// The record of bags and the calibration, as it's kept in the memory.
//
// The memory is a row of slots, each with one entry. Slot 0 has the calibration, and is empty until
// the record has been started. A slot is two blocks that hold the same entry, so either one can be
// scrambled. A change goes to the first block and then to the second, and only counts once it has
// reached the second. So a reader believes the second block, unless that's scrambled.
//
// The calibration's entry also holds the cross, which says that the printer's current label may be
// marked. So a cross takes no bag's room. `track_cross` in saving.stet decides when it's on record.

must only panic explicitly

import ./bagtag { Status }
import ./calibration { Spot }
import ./entry { Cross, Entry, decode, encode }
import ./memory { Memory, MemoryFault, count_blocks, read_block, write_block }
import ./record { BagNumber }

pub type NotOpened =
  | no_record  // None has been started, or starting one didn't finish.
  | damaged    // Both copies of some entry are scrambled.

pub data RecordFull {}

pub type Ledger {
  pub readonly entries: List<Entry>,  // One for each slot.

  // The blocks that may not hold their slot's entry, in the order that it's safe to repair them.
  stale: List<Size> = [],
}
  claim @entries.size >= 1 and @entries[0] is :calibration(_, _)
  claim every block in @stale { block / 2 < @entries.size }
  claim has_each_bag_once(@entries)

spec fn is_for(entry: Entry, bag: BagNumber) -> Bool { entry is :bag(held, _) and held == bag }

spec fn has_each_bag_once(entries: [Entry]) -> Bool {
  every a in 0..entries.size {
    every b in 0..entries.size {
      if entries[a] is :bag(bag, _) and is_for(entries[b], bag) { a == b }
    }
  }
}

pub spec fn Ledger.has_spot(self, spot: Spot) -> Bool {
  @entries.first() is some(:calibration(held, _)) and held == spot
}

pub spec fn Ledger.holds(self, bag: BagNumber, status: Status) -> Bool {
  any entry in @entries {
    entry is :bag(held, saved) and held == bag and saved == status
  }
}

pub spec fn Ledger.has_room_for(self, bag: BagNumber) -> Bool {
  any entry in @entries { entry is :empty or is_for(entry, bag) }
}

// The memory has confirmed writing this entry to both blocks of a slot, and that was its last
// write.
pub spec fn is_saved(entry: Entry) -> Bool {
  last Memory.write_block(second, bytes) returned :done
    and second % 2 == 1
    and decode(bytes, second) == entry
    and any Memory.write_block(first, copied) returned :done {
      first == second - 1 and decode(copied, first) == entry
    }
}

// Replaces whatever the memory holds with a record that has no bags.
pub fn Ledger.start(spot: Spot) -> Ledger fails MemoryFault {
  claim if succeeds {
    result.entries[0] == :calibration(spot, :no_cross) and is_saved(:calibration(spot, :no_cross))
  }

  claim if succeeds {
    every entry in result.entries[1..] { entry is :empty }
  }

  slots = count_blocks() / 2

  // An old record is ended first, so that a cut can't leave it to open with some of its bags gone.
  // If one of these two blocks is scrambled, the other is kept until that one is whole.
  first = if read_entry(1) is none { 1 } else { 0 }
  write_entry(first, :empty)
  write_entry(1 - first, :empty)

  for block in 2..2 * slots { write_entry(block, :empty) }
  calibration = Entry.calibration(spot, :no_cross)
  for block in 0..2 { write_entry(block, calibration) }
  Ledger { entries: [calibration] + List.filled(slots - 1, Entry.empty) }
}

// It only writes to repair a record that it has accepted.
pub fn Ledger.open() -> Ledger fails NotOpened | MemoryFault {
  claim if fails { Memory.write_block never called }

  var found = List<Entry?>(), stale = List<Size>()
  for slot in 0..count_blocks() / 2 {
    invariant found.size == slot and every block in stale { block / 2 < slot }

    first = read_entry(2 * slot)
    second = read_entry(2 * slot + 1)
    found.push(second else first)
    if first != second {
      stale.push(if second is none { 2 * slot + 1 } else { 2 * slot })
    }
  }

  var ledger = Ledger { entries: whole_record(found), stale }
  ledger.try_to_repair()
  ledger
}

pub fn Ledger.spot(self) -> Spot {
  claim never panics

  :calibration(spot, _) = @entries[0] else panic("slot 0 has the calibration")
  spot
}

pub fn Ledger.cross(self) -> Cross {
  if @entries[0] is :calibration(_, :no_cross) { :no_cross } else { :maybe_crossed }
}

pub fn Ledger.set_spot(edit self, spot: Spot) fails MemoryFault {
  claim @has_spot(if succeeds { spot } else { (old self).spot() })
  claim @cross() == (old self).cross() and @has_same_bags(old self)
  claim if succeeds { is_saved(:calibration(spot, @cross())) }

  @save(0, @calibration_with(spot: spot))
}

// Puts the cross on record, and succeeds only once the memory has confirmed that.
pub fn Ledger.begin_cross(edit self) fails MemoryFault {
  claim @has_spot((old self).spot()) and @has_same_bags(old self)
  claim @cross() == if succeeds { Cross.maybe_crossed } else { (old self).cross() }
  claim if succeeds { is_saved(:calibration(@spot(), :maybe_crossed)) }

  @save(0, @calibration_with(cross: :maybe_crossed))
}

// Takes any cross off the record. Its label has left, so like `confirm`, this can't fail.
pub fn Ledger.end_cross(edit self) {
  claim @has_spot((old self).spot()) and @has_same_bags(old self)
  claim @cross() == :no_cross
  claim if (old self).cross() == :no_cross { Memory.write_block never called }

  if @cross() == :no_cross { return }
  @save_when_possible(0, @calibration_with(cross: :no_cross))
}

// Returns slot 0's entry with one part changed, and the other as it is.
fn Ledger.calibration_with(self, spot: Spot? = none, cross: Cross? = none) -> Entry {
  :calibration(spot else @spot(), cross else @cross())
}

pub spec fn Ledger.has_same_bags(self, before: Ledger) -> Bool {
  every bag: BagNumber {
    @has_room_for(bag) == before.has_room_for(bag)
      and every status: Status { @holds(bag, status) == before.holds(bag, status) }
  }
}

// Fails if it's already known that the bag couldn't be saved.
pub fn Ledger.prepare_for(edit self, bag: BagNumber) fails RecordFull | MemoryFault {
  claim @entries == old @entries
  claim if succeeds { @has_room_for(bag) }
  claim (fails RecordFull(_)) == not (old self).has_room_for(bag)

  _ = @slot_for(bag)
  @repair()
}

pub fn Ledger.put(edit self, bag: BagNumber, status: Status) fails RecordFull | MemoryFault {
  claim if succeeds {
    @is_changed(old self, bag, status) and is_saved(:bag(bag, status))
  }

  claim if fails { @entries == old @entries }
  claim (fails RecordFull(_)) == not (old self).has_room_for(bag)

  @save(@slot_for(bag), :bag(bag, status))
}

// Marks a bag that's on record as issued. Its label is out, so this can't fail.
pub fn Ledger.confirm(edit self, bag: BagNumber) {
  proved require @holds(bag, :in_doubt)
  claim @is_changed(old self, bag, :issued)

  slot = @slot_of(bag) else panic("a bag is saved before it's printed")
  @save_when_possible(slot, :bag(bag, :issued))
}

// Even a bag that isn't on record may be in the memory, if a write for it went unanswered.
pub fn Ledger.remove(edit self, bag: BagNumber) fails MemoryFault {
  claim if succeeds { @is_changed(old self, bag, none) } else { @entries == old @entries }
  claim if succeeds and any status: Status { (old self).holds(bag, status) } {
    is_saved(:empty) and any entry in @entries { entry is :empty }
  }

  if @slot_of(bag) is some(slot) { @save(slot, :empty) } else { @repair() }
}

// The bag now has this status, and the other bags and the calibration are as they were.
pub spec fn Ledger.is_changed(self, before: Ledger, bag: BagNumber, status: Status?) -> Bool {
  @entries[0] == before.entries[0] and every other: BagNumber {
    every held: Status {
      @holds(other, held) == if other == bag { status == held } else { before.holds(other, held) }
    }
  }
}

fn Ledger.slot_of(self, bag: BagNumber) -> Size? {
  @entries.find_where(entry => entry is :bag(held, _) and held == bag)
}

fn Ledger.slot_for(self, bag: BagNumber) -> Size {
  @slot_of(bag) else @entries.find(:empty) else fail RecordFull {}
}

// If this fails, the entry stays as it was, and the memory is put back as soon as it allows.
fn Ledger.save(edit self, slot: Size, entry: Entry) {
  proved require @has_place_for(slot, entry)
  claim @entries.size == (old @entries).size
  claim every other in 0..@entries.size {
    @entries[other] == if succeeds and other == slot { entry } else { (old @entries)[other] }
  }

  claim if succeeds { is_saved(entry) and @stale.is_empty() }

  // A write gives a block either the new entry, in its own slot, or what that block should have
  // had.
  claim before Memory.write_block(block, bytes) {
    decode(bytes, block) == (old @entries).get(block / 2)
      or block / 2 == slot and decode(bytes, block) == entry
  }

  // A block whose write went unanswered may be scrambled. No other is put at risk until it has been
  // written again, in this call or a later one.
  claim before Memory.write_block(block) { is_next_if_unanswered(block) }
  claim is_next_if_unanswered(@stale.first())
  claim before Memory.write_block(block) { starts_with_repair(old @stale, block) }
  claim starts_with_repair(old @stale, @stale.first())

  @repair()

  (first, second) = (2 * slot, 2 * slot + 1)
  for block in [first, second] {
    write_entry(block, entry) catch MemoryFault(fault) {
      // A block that wasn't answered for may be scrambled, so it's repaired before its twin is put
      // at risk. Otherwise the first goes first, so that a cut can't leave the refused change as
      // the only copy.
      @stale = if block == second and fault == :no_answer {
        [second, first]
      } else {
        [first, second]
      }

      @try_to_repair()
      fail fault
    }
  }

  @entries[slot] = entry
}

// The entry changes whatever the memory does. If that fails, the next change saves this one first.
fn Ledger.save_when_possible(edit self, slot: Size, entry: Entry) {
  proved require @has_place_for(slot, entry)
  claim @entries.size == (old @entries).size
  claim every other in 0..@entries.size {
    @entries[other] == if other == slot { entry } else { (old @entries)[other] }
  }

  @entries[slot] = entry
  @stale += [2 * slot, 2 * slot + 1]
  @try_to_repair()
}

spec fn Ledger.has_place_for(self, slot: Size, entry: Entry) -> Bool {
  slot < @entries.size
    and (slot == 0) == (entry is :calibration(_, _))
    and every other in 0..@entries.size {
      if entry is :bag(bag, _) and is_for(@entries[other], bag) { other == slot }
    }
}

spec fn is_next_if_unanswered(next: Size?) -> Bool {
  after Memory.write_block(block) returned answer {
    answer is :done | :refused or Memory.write_block(block) returned :done or next == block
  }
}

spec fn starts_with_repair(stale: [Size], next: Size?) -> Bool {
  stale.is_empty() or Memory.write_block(stale[0]) returned :done or next == stale[0]
}

// `found` has what each slot holds, or none if both its blocks are unreadable.
fn whole_record(found: [Entry?]) -> List<Entry> {
  proved require found.size >= 1
  claim if succeeds {
    result.size == found.size
      and result[0] is :calibration(_, _)
      and has_each_bag_once(result)
      and every slot in 0..found.size { found[slot] == result[slot] }
  }

  if found.all(held => held is none) or found[0] == Entry.empty { fail NotOpened.no_record }
  if found[0] is not some(:calibration(_, _)) { fail NotOpened.damaged }

  var entries = List<Entry>(), bags = Set<BagNumber>()
  for held in found {
    invariant every earlier in entries {
      if earlier is :bag(bag, _) { bags.has(bag) }
    }

    entry = held else fail NotOpened.damaged
    if entry is :bag(bag, _) {
      // No cut or fault leaves a bag in two slots, and forgetting it would clear only one.
      if bags.has(bag) { fail NotOpened.damaged }
      bags.add(bag)
    }

    entries.push(entry)
  }

  entries
}

fn Ledger.repair(edit self) {
  claim @entries == old @entries
  claim succeeds == @stale.is_empty()
  claim before Memory.write_block(block, bytes) {
    decode(bytes, block) == (old @entries).get(block / 2)
  }

  claim before Memory.write_block(block) { is_next_if_unanswered(block) }
  claim is_next_if_unanswered(@stale.first())
  claim before Memory.write_block(block) { starts_with_repair(old @stale, block) }
  claim starts_with_repair(old @stale, @stale.first())

  while @stale.first() is some(block) {
    write_entry(block, @entries[block / 2])
    @stale.remove(0)
  }
}

// What can't be repaired now stays in `stale`, and holds up the next change.
fn Ledger.try_to_repair(edit self) {
  @repair() catch MemoryFault(_) {}
}

fn read_entry(block: Size) -> Entry? { decode(read_block(block), block) }

fn write_entry(block: Size, entry: Entry) { write_block(block, encode(entry, block)) }
