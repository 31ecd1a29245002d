// A bag's number, and the words that stand for it in a chip.

pub module

must not panic

// The ten digits that are printed on a baggage label.
pub type BagNumber = Int where 0 <= it <= 9_999_999_999

pub const word_count = 4

// The seal, and then the bag's number in binary, with its highest word first.
pub type Words = [u16; word_count]
pub type Address = Int where 0 <= it < word_count

// The seal is written last, so a chip that was left partly written never reads as a bag.
pub const seal: u16 = 0xBA61
pub const seal_address: Address = 0

pub const blank: Words = [0; word_count]

// Reads exactly ten digits, as a barcode scanner gives them.
pub fn parse(digits: Str) -> BagNumber? uses nothing {
  if digits.size != 10 { return none }
  BagNumber.of(try Int.of(try digits.to_u64()))
}

// Returns the number as it's printed, with its leading zeros.
pub fn digits(bag: BagNumber) -> Text uses nothing { bag.zero_pad(10) }

pub fn encode(bag: BagNumber) -> Words uses nothing {
  // A reader gets the same number back.
  claim decode(result) == bag

  [seal, u16(bag / 0x1_0000_0000), u16(bag / 0x1_0000 % 0x1_0000), u16(bag % 0x1_0000)]
}

// Returns the bag that a reader would find in a chip, or none if the chip doesn't name one.
pub fn decode(words: Words) -> BagNumber? uses nothing {
  claim if words[seal_address] != seal { result is none }

  if words[seal_address] != seal { return none }
  BagNumber.of(Int(words[1]) * 0x1_0000_0000 + Int(words[2]) * 0x1_0000 + words[3])
}
