// A memory that survives without power, for demos and tests. It can lose its power at any write,
// fail its writes, and have a block scrambled.
//
// The simulator never waits, so a command that gets no answer returns `:malformed` at once.

pub module

import random
import ./memory { Block, BlockCount, Memory, block_size }

// What a power cut leaves in the block that was being written.
pub type Leftover = old_bytes | scrambled | new_bytes

pub type WriteFailure =
  | refused
  | lost         // It doesn't happen, and isn't answered.
  | answer_lost  // It happens, but isn't answered.

// These count writes from the memory's first, which is number 0.
data Cut { at: Int, leaves: Leftover }
data Outage { from: Int, count: Size?, failure: WriteFailure }

pub shared type SimulatedMemory {
  rng: random.Rng,
  cut: Cut? = none,
  outage: Outage? = none,
  pub readonly blocks: List<Block>,
  pub readonly has_power: Bool = true,
  pub readonly writes: Size = 0,  // Those that were sent while it had power, even if they failed.

  // How long a real memory's writes would have taken.
  pub readonly elapsed: Duration = 0s,
} where blocks.size >= 2

const write_time = 5ms
const never_written: Block = [0xFF; block_size]

// The usual size is 128 KB. The seed decides what a scrambled block holds.
pub fn SimulatedMemory.new(block_count: BlockCount = 4_096, seed: Int = 0) -> SimulatedMemory
    uses nothing {
  SimulatedMemory { rng: random.new(seed), blocks: List.filled(block_count, never_written) }
}

// Lets `after` more writes through, and cuts the power during the next. Nothing is answered from
// then until `restore`.
pub fn SimulatedMemory.cut_power(edit self, after: Size = 0, leaves: Leftover = :scrambled)
    uses nothing {
  @cut = Cut { at: @writes + after, leaves }
}

// Lets `after` more writes through, and fails the next `count`, or all of them until `restore`.
pub fn SimulatedMemory.fail_writes(
  edit self,
  failure: WriteFailure = :refused,
  after: Size = 0,
  count: Size? = none,
) uses nothing {
  @outage = Outage { from: @writes + after, count, failure }
}

// Brings back the power, and calls off any cut or failures that were still to come.
pub fn SimulatedMemory.restore(edit self) uses nothing {
  @has_power = true
  @cut = none
  @outage = none
}

pub fn SimulatedMemory.scramble(edit self, block: Size) uses nothing {
  require block < @blocks.size

  for at in 0..block_size { @blocks[block][at] = u8.wrap(@rng.next()) }
}

pub SimulatedMemory is Memory {
  fn block_count(self) -> Memory.block_count {
    if @has_power { :ok(@blocks.size) } else { :malformed }
  }

  fn read_block(self, block: Size) -> Memory.read_block {
    if @has_power { :ok(@blocks[block]) } else { :malformed }
  }

  fn write_block(edit self, block: Size, bytes: Block) -> Memory.write_block {
    if not @has_power { return :malformed }
    number = @writes
    @writes += 1
    @elapsed += write_time
    if @cut is some(cut) and cut.at == number {
      @has_power = false
      match cut.leaves {
        :old_bytes => {}
        :scrambled => @scramble(block)
        :new_bytes => @blocks[block] = bytes
      }

      return :malformed
    }

    failure = @failure_of(number)
    if failure is none | some(:answer_lost) { @blocks[block] = bytes }
    match failure {
      none => :done
      some(:refused) => :refused
      some(:lost) | some(:answer_lost) => :malformed
    }
  }
}

fn SimulatedMemory.failure_of(self, write: Size) -> WriteFailure? {
  outage = try @outage
  has_ended = outage.count is some(count) and write - outage.from >= count
  if write < outage.from or has_ended { none } else { outage.failure }
}
