import random
import ./memory { Block, block_size }
import ./simulated_memory { Leftover, SimulatedMemory }
import ./tests/fixtures { usual_spot }

const short_spot = Spot { ..usual_spot, pitch: 38, position: 19 }

const no_bags: List<Entry> = [:calibration(usual_spot, :no_cross), :empty, :empty]

const two_bags: List<Entry> = [
  :calibration(short_spot, :no_cross),
  :bag(7, :issued),
  :bag(8, :in_doubt),
]

fn memory_with(entries: [Entry]) -> SimulatedMemory {
  var memory = SimulatedMemory.new(2 * entries.size)
  with Memory = edit memory {
    for block in 0..2 * entries.size { write_entry(block, entries[block / 2]) }
  }

  memory
}

test "a record that has been started opens with its calibration and no bags" {
  with Memory = SimulatedMemory.new(each(6, 7)) {
    expect Ledger.start(usual_spot).entries == no_bags
    writes = Memory.writes
    expect Ledger.open().entries == no_bags and Ledger.open().spot() == usual_spot
    expect Memory.writes == writes
  }
}

test "a memory that was never used holds no record, whatever is in it" {
  with Memory = SimulatedMemory.new(6) {
    for block in 0..each(0, 1, 6) { Memory.scramble(block) }
    expect Ledger.open() fails NotOpened.no_record
    expect Memory.writes == 0
  }
}

test "a scrambled block is repaired, so its twin can be scrambled later" {
  with Memory = memory_with(two_bags) {
    for block in [0, 1, 2, 3, 4, 5, 4, 2, 0] {
      Memory.scramble(block)
      expect Ledger.open().entries == two_bags
    }
  }
}

test "a record opens even if it can't be repaired" with Memory = memory_with(two_bags) {
  Memory.scramble(each(0..6))
  Memory.fail_writes()
  expect Ledger.open().entries == two_bags
}

test "a record that has lost both copies of an entry is damaged, and is left alone" {
  with Memory = memory_with(two_bags) {
    slot = each(0..3)
    for block in 2 * slot..2 * slot + 2 { Memory.scramble(block) }
    writes = Memory.writes
    expect Ledger.open() fails NotOpened.damaged
    expect Memory.writes == writes

    _ = Ledger.start(usual_spot)
    expect Ledger.open().entries == no_bags
  }
}

test "a record with a bag in two slots, or in place of its calibration, is damaged" {
  var entries = copy two_bags
  entries[each(0, 2)] = :bag(7, :in_doubt)
  with Memory = memory_with(entries) { expect Ledger.open() fails NotOpened.damaged }
}

test "a read that isn't answered isn't taken for damage" with Memory = memory_with(two_bags) {
  if each(true, false) {
    Memory.block_count.answer_next(:timed_out)
  } else {
    Memory.read_block.answer_next(:timed_out)
  }

  expect Ledger.open() fails MemoryFault.no_answer
}

test "cuts while starting leave the old record whole, no record, or the new one" {
  is_used = each(false, true)
  with Memory = if is_used { memory_with(two_bags) } else { SimulatedMemory.new(6) } {
    for _ in 0..2 {
      Memory.cut_power(after: each(0..8), leaves: each(Leftover.all))
      expect Ledger.start(usual_spot) fails MemoryFault.no_answer
      Memory.restore()
    }

    ledger = Ledger.open() catch e {
      expect e is NotOpened(:no_record)
      return
    }

    expect ledger.entries == no_bags or is_used and ledger.entries == two_bags
  }
}

test "a full record refuses only a new bag, until one is removed" {
  with Memory = memory_with(two_bags) {
    var ledger = Ledger.open()
    expect ledger.prepare_for(9) fails RecordFull {}
    expect ledger.put(9, :issued) fails RecordFull {}
    ledger.put(8, :issued)
    ledger.remove(7)
    ledger.put(9, :in_doubt)
    ledger.set_spot(usual_spot)
    expect Ledger.open().entries
      == [:calibration(usual_spot, :no_cross), :bag(9, :in_doubt), :bag(8, :issued)]
  }
}

test "a change that's refused halfway is taken back at once" with Memory = memory_with(two_bags) {
  var ledger = Ledger.open()
  Memory.fail_writes(after: 1, count: 1)
  expect ledger.remove(7) fails MemoryFault.refused
  Memory.scramble(each(0..6))
  expect Ledger.open().entries == two_bags
}

test "a refused change that can't be taken back shows only once the old copy is scrambled" {
  with Memory = memory_with(two_bags) {
    var ledger = Ledger.open()
    Memory.fail_writes(after: 1)
    expect ledger.remove(7) fails MemoryFault.refused
    block = each(0..6)
    Memory.scramble(block)
    expect Ledger.open().entries
      == if block == 3 { [two_bags[0], :empty, two_bags[2]] } else { two_bags }
  }
}

type Fate = done | refused | lost | answer_lost | scrambled

// Each write meets the next fate, and once those run out it's refused. So a list that ends with an
// unanswered write is also a power cut.
type Fickle { blocks: List<Block>, fates: List<Fate> = [], unanswered: Size = 0 }

Fickle is Memory {
  fn block_count(self) -> Memory.block_count { :ok(@blocks.size) }
  fn read_block(self, block: Size) -> Memory.read_block { :ok(@blocks[block]) }

  fn write_block(edit self, block: Size, bytes: Block) -> Memory.write_block {
    fate = @fates.pop() else return :refused
    if fate == :refused { return :refused }
    if fate != :lost {
      @blocks[block] = if fate == :scrambled { [7; block_size] } else { bytes }
    }

    if fate == :done { return :done }
    @unanswered += 1
    :malformed
  }
}

// What a record says, whichever slots it's in.
data Contents { spot: Spot, bags: Map<BagNumber, Status> }

fn contents(ledger: Ledger) -> Contents {
  var bags = Map<BagNumber, Status>()
  for entry in ledger.entries {
    if entry is :bag(bag, status) { bags[bag] = status }
  }

  Contents { spot: ledger.spot(), bags }
}

fn reopened(blocks: [Block]) -> Contents {
  with Memory = Fickle { blocks: copy blocks } { contents(Ledger.open()) }
}

type Change = add_8 | remove_8 | remove_7 | confirm_7 | recalibrate | restart

fn Contents.with_change(take self, change: Change) -> Contents {
  match change {
    :add_8 => @bags[8] = :issued
    :remove_8 => _ = @bags.swap_remove(8)
    :remove_7 => _ = @bags.swap_remove(7)
    :confirm_7 => @bags[7] = :issued
    :recalibrate => @spot = short_spot
    :restart => {}
  }

  self
}

// Returns whether the call succeeded.
fn make(change: Change, edit ledger: Ledger) -> Bool {
  match change {
    :add_8 => ledger.put(8, :issued) catch MemoryFault(_) { return false }
    :remove_8 => ledger.remove(8) catch MemoryFault(_) { return false }
    :remove_7 => ledger.remove(7) catch MemoryFault(_) { return false }
    :confirm_7 => ledger.confirm(7)
    :recalibrate => ledger.set_spot(short_spot) catch MemoryFault(_) { return false }
    :restart => ledger = Ledger.open()
  }

  true
}

// After each change, this checks what a restart would bring back.
fn expect_changes_are_safe(changes: [Change], take fates: List<Fate>) {
  start: List<Entry> = [:calibration(usual_spot, :no_cross), :bag(7, :in_doubt), :empty]
  var memory = Fickle { blocks: List.filled_by(6, block => encode(start[block / 2], block)), fates }
  var ledger = Ledger { entries: start }
  var may_show = List<Contents>()  // What a restart may give, apart from what the ledger has.
  for change in changes {
    before = if change == :restart { reopened(memory.blocks) } else { contents(ledger) }
    if change == :confirm_7 and not before.bags.has(7) { continue }
    unanswered = memory.unanswered
    has_succeeded = with Memory = edit memory { make(change, edit ledger) }
    now = contents(ledger)
    expect now == if has_succeeded { before.with_change(change) } else { before }

    if change == :confirm_7 {
      may_show.push(before)
    } else if has_succeeded {
      may_show.clear()
    } else if memory.unanswered > unanswered {
      may_show.push(before.with_change(change))
    }

    found = reopened(memory.blocks)
    expect found == now or may_show.has(found)
    if has_succeeded and change is not :confirm_7 | :restart {
      for block in 0..6 {
        var blocks = copy memory.blocks
        blocks[block][9] ^= 1
        expect reopened(blocks) == now
      }
    }
  }
}

test "any two changes are safe, whatever becomes of their first four writes" {
  changes = [each(Change.all), each(Change.all)]
  for a in Fate.all {
    for b in Fate.all {
      for c in Fate.all {
        for d in Fate.all { expect_changes_are_safe(changes, [d, c, b, a]) }
      }
    }
  }
}

test "long runs of changes, faults and restarts are safe" (changes: List<Change>, seed: Int) {
  var rng = random.new(seed)
  for _ in 0..20 {
    var fates = List.filled(4 * changes.size, Fate.done)
    for edit fate in fates {
      if rng.chance(0.5) { fate = Fate.all[rng.below(Fate.all.size)] }
    }

    expect_changes_are_safe(changes, fates)
  }
}
