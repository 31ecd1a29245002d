// One entry of the saved record, and the bytes that stand for it in a block of the memory.
// Numbers have their highest byte first, and unused bytes are zero.
//
//     0..4    "BAG1", which names this layout
//     4       0 if it's empty, 1 for an issued bag, 2 for one in doubt, 3 for the calibration
//     5       1 in the calibration, while the printer's current label may be crossed out
//     8..16   the bag's number, or the spot's `min_strength`
//     16..24  the spot's position (4 bytes), pitch (2), and lowest and highest powers
//     24..32  a CRC-64 of the rest

must only panic explicitly

import crc
import ./bagtag { Status }
import ./calibration { Spot }
import ./memory { Block, block_size }
import ./printer { Power }
import ./record { BagNumber }
import ./safe_map { Band }

// A cross is kept with the calibration, so that it takes no bag's room.
pub type Entry = empty | bag(BagNumber, Status) | calibration(Spot, Cross)

// Whether the printer may have been told to cross out a label that's still in it.
pub type Cross = no_cross | maybe_crossed

const layout_name: u32 = 0x4241_4731
const checksum_at = 24

pub fn encode(entry: Entry, block: Size) -> Block {
  claim decode(result, block) == entry

  var bytes: Block = [0; block_size]
  bytes.store_be32(0, layout_name)
  match entry {
    :empty => {}
    :bag(bag, status) => {
      bytes[4] = match status {
        :issued => 1
        :in_doubt => 2
      }

      bytes.store_be64(8, u64(bag))
    }
    :calibration(spot, cross) => {
      bytes[4] = 3
      bytes[5] = if cross == :maybe_crossed { 1 } else { 0 }
      bytes.store_be64(8, u64.wrap(spot.min_strength))
      bytes.store_be32(16, u32(spot.position))
      bytes.store_be16(20, spot.pitch)
      bytes[22] = u8(spot.powers.low)
      bytes[23] = u8(spot.powers.high)
    }
  }

  bytes.store_be64(checksum_at, checksum(bytes, block))
  bytes
}

// Returns none if the block is scrambled, or was never part of a record.
pub fn decode(bytes: Block, block: Size) -> Entry? {
  if bytes.load_be32(0) != layout_name { return none }
  if bytes.load_be64(checksum_at) != checksum(bytes, block) { return none }
  match bytes[4] {
    0 => Entry.empty
    1 => Entry.bag(try BagNumber.of(bytes.load_be64(8)), :issued)
    2 => Entry.bag(try BagNumber.of(bytes.load_be64(8)), :in_doubt)
    3 => Entry.calibration(
      try decode_spot(bytes),
      if bytes[5] == 0 { :no_cross } else { :maybe_crossed },
    )
    else => none
  }
}

fn decode_spot(bytes: Block) -> Spot? {
  low = try Power.of(bytes[22])
  high = try Power.of(bytes[23])
  if low > high { return none }
  Spot {
    pitch: bytes.load_be16(20),
    position: bytes.load_be32(16),
    powers: Band { low, high },
    min_strength: Int.wrap(bytes.load_be64(8)),
  }
}

// It starts from the block's number, so that another block's bytes don't pass for this one's.
fn checksum(bytes: Block, block: Size) -> u64 { crc.crc64(u64(block), bytes[..checksum_at]) }
