import ./safe_map { Band }
import ./simulated_memory { Leftover, SimulatedMemory }

const spot = Spot { pitch: 76, position: 44, powers: Band { low: 13, high: 19 }, min_strength: -31 }
const short_spot = Spot { ..spot, pitch: 38, position: 19 }

const no_bags: List<Entry> = [:calibration(spot), :empty, :empty]
const two_bags: List<Entry> = [:calibration(short_spot), :bag(7, :issued), :bag(8, :in_doubt)]

fn memory_with(entries: [Entry]) -> SimulatedMemory {
  var memory = SimulatedMemory.new(2 * entries.size)
  with Memory = edit memory {
    for block in 0..2 * entries.size { write_entry(block, entries[block / 2]) }
  }

  memory
}

test "a record that has been started opens with its calibration and no bags" {
  with Memory = SimulatedMemory.new(each(6, 7)) {
    expect Ledger.start(spot).entries == no_bags
    writes = Memory.writes
    expect Ledger.open().entries == no_bags and Ledger.open().spot() == spot
    expect Memory.writes == writes
  }
}

test "a memory that was never used holds no record, whatever is in it" {
  with Memory = SimulatedMemory.new(6) {
    for block in 0..each(0, 1, 6) { Memory.scramble(block) }
    expect Ledger.open() fails NotOpened.no_record
    expect Memory.writes == 0
  }
}

test "a scrambled block is repaired, so its twin can be scrambled later" {
  with Memory = memory_with(two_bags) {
    for block in [0, 1, 2, 3, 4, 5, 4, 2, 0] {
      Memory.scramble(block)
      expect Ledger.open().entries == two_bags
    }
  }
}

test "a record opens even if it can't be repaired" with Memory = memory_with(two_bags) {
  Memory.scramble(each(0..6))
  Memory.fail_writes()
  expect Ledger.open().entries == two_bags
}

test "a record that has lost both copies of an entry is damaged, and is left alone" {
  with Memory = memory_with(two_bags) {
    slot = each(0..3)
    for block in 2 * slot..2 * slot + 2 { Memory.scramble(block) }
    writes = Memory.writes
    expect Ledger.open() fails NotOpened.damaged
    expect Memory.writes == writes

    _ = Ledger.start(spot)
    expect Ledger.open().entries == no_bags
  }
}

test "a record with a bag in two slots, or in place of its calibration, is damaged" {
  var entries = copy two_bags
  entries[each(0, 2)] = :bag(7, :in_doubt)
  with Memory = memory_with(entries) { expect Ledger.open() fails NotOpened.damaged }
}

test "a read that isn't answered isn't taken for damage" with Memory = memory_with(two_bags) {
  if each(true, false) {
    Memory.block_count.answer_next(:timed_out)
  } else {
    Memory.read.answer_next(:timed_out)
  }

  expect Ledger.open() fails MemoryFault.no_answer
}

test "cuts while starting leave the old record whole, no record, or the new one" {
  is_used = each(false, true)
  with Memory = if is_used { memory_with(two_bags) } else { SimulatedMemory.new(6) } {
    for _ in 0..2 {
      Memory.cut_power(after: each(0..8), leaves: each(Leftover.all))
      expect Ledger.start(spot) fails MemoryFault.no_answer
      Memory.restore()
    }

    ledger = Ledger.open() catch e {
      expect e is NotOpened(:no_record)
      return
    }

    expect ledger.entries == no_bags or is_used and ledger.entries == two_bags
  }
}
