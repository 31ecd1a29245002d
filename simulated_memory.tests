const ones: Block = [1; block_size]
const twos: Block = [2; block_size]

test "the usual memory has 128 KB, and takes 5 ms for a write" with Memory = SimulatedMemory.new() {
  expect Memory.block_count() == :ok(128 * 1024 / 32)
  expect Memory.write_block(4_095, ones) == :done
  expect Memory.read_block(4_095) == :ok(ones) and Memory.read_block(4_094) == :ok(never_written)
  expect Memory.elapsed == 5ms
}

test "a cut affects one block, and nothing is answered until the power is back" {
  with Memory = SimulatedMemory.new(3) {
    leaves = each(Leftover.all)
    Memory.cut_power(after: 1, leaves: leaves)
    expect Memory.write_block(0, ones) == :done
    expect Memory.write_block(1, twos) == :malformed
    expect Memory.write_block(2, twos) == :malformed
    expect Memory.read_block(0) == :malformed and Memory.block_count() == :malformed

    Memory.restore()
    expect Memory.read_block(0) == :ok(ones) and Memory.read_block(2) == :ok(never_written)
    expect (Memory.blocks[1] == never_written) == (leaves == :old_bytes)
    expect (Memory.blocks[1] == twos) == (leaves == :new_bytes)
  }
}

test "writes fail for as long as they're told to" with Memory = SimulatedMemory.new(3) {
  failure = each(WriteFailure.all)
  answer: Memory.write_block = if failure == :refused { :refused } else { :malformed }
  Memory.fail_writes(failure, after: 1, count: 1)
  expect [0, 1, 2].map(block => Memory.write_block(block, ones)) == [:done, answer, :done]
  expect Memory.blocks[1] == if failure == :answer_lost { ones } else { never_written }

  Memory.fail_writes(failure)
  for _ in 0..9 { expect Memory.write_block(0, twos) == answer }
  Memory.restore()
  expect Memory.write_block(0, twos) == :done
}

test "scrambling changes just one block" with Memory = SimulatedMemory.new(3) {
  Memory.scramble(1)
  expect Memory.blocks.map(bytes => bytes == never_written) == [true, false, true]
}
