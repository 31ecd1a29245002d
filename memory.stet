// What a `SavingDriver` asks of a memory that survives without power. The module
// `simulated_memory` has one provider. For a real memory, write another.

pub module

pub const block_size = 32

pub type Block = [u8; block_size]

// The first two blocks hold the calibration, and each two after that hold a bag.
pub type BlockCount = Size where it >= 2

// A command that isn't answered in time may still be carried out, but never after a later one has
// been answered, even across a restart. A power cut may scramble the block that's being written,
// but mustn't harm any other.
pub port Memory {
  // This never changes.
  block_count() readonly within 1s -> BlockCount

  // The first block is number 0. One that's scrambled or was never written may hold any bytes.
  read_block(block: Size) readonly within 1s -> Block

  // `done` means that the bytes would now survive a cut, and `refused` that nothing has changed.
  write_block(block: Size, bytes: Block) keeps within 1s -> done | refused
}

// Why the memory stopped the work.
pub type MemoryFault =
  | refused
  | no_answer  // This also covers a garbled answer and a canceled task.

internal fn count_blocks() -> BlockCount {
  :ok(count) = Memory.block_count() else fail MemoryFault.no_answer
  count
}

internal fn read_block(block: Size) -> Block {
  :ok(bytes) = Memory.read_block(block) else fail MemoryFault.no_answer
  bytes
}

internal fn write_block(block: Size, bytes: Block) {
  match Memory.write_block(block, bytes) {
    :done => {}
    :refused => fail MemoryFault.refused
    :timed_out | :canceled | :malformed | :cut_short(_) => fail MemoryFault.no_answer
  }
}
