import ./printer { Reply }
import ./simulator { Defect, Label, Model, Simulator, chip_in }
import ./tests/fixtures { usual_spot }

// None of its words is zero, so each has to be written.
const bag = 7_125_123_456

fn at_spot(take labels: List<Label>, model: Model = Model {}, seed: Int = 0) -> Simulator {
  var printer = Simulator.new(labels, model, seed)
  with Printer = edit printer { _ = Printer.move_to(usual_spot.position) }
  printer
}

fn write_label(number: BagNumber) -> ChipId {
  chip = find_blank_chip(usual_spot)
  write_number(LabelId(0), chip, usual_spot, number)
  chip
}

test "a good chip takes four writes, and the seal is the last" with Printer = at_spot([Label {}]) {
  expect write_label(bag) == chip_in(0)
  expect Printer.labels[0].words == [0xBA61, 0x0001, 0xA8B0, 0xC180]
  expect Printer.write.calls.map(call => call.args.address) == [1, 2, 3, 0]
  expect Printer.write.calls.all(call => call.args.power == 16)
  expect Printer.listen.calls.size == 1 and Printer.read.calls.size == 5
}

test "bag 0 needs only the seal, once its chip has been read as blank" {
  with Printer = at_spot([Label {}]) {
    expect write_label(0) == chip_in(0)
    expect Printer.labels[0].words == [0xBA61, 0, 0, 0]
    expect Printer.write.calls.size == 1 and Printer.read.calls.size == 2
  }
}

test "bag 0 isn't sealed again over a word that has been garbled"
    with Printer = at_spot([Label {}]) {
  readings: List<Words> = [[0, 0, 0, 0], [0, 0, 5, 0], [0, 0, 0, 0]]
  for words in readings { Printer.read.answer_next(:words(words)) }

  expect write_label(0) == chip_in(0)
  expect Printer.write.calls.map(call => call.args.address) == [0, 2, 0]
}

test "a weak chip gets more power, but no more than is safe" {
  with Printer = at_spot([Label { sensitivity: -11 }]) { expect write_label(bag) == chip_in(0) }

  with Printer = at_spot([Label { sensitivity: -14 }]) {
    expect write_label(bag) fails Flaw.no_chip
  }
}

test "listening starts in the middle of the safe powers, and stops rising at the top" {
  with Printer = at_spot([Label { defect: :dead }]) {
    expect write_label(bag) fails Flaw.no_chip
    expect Printer.listen.calls.map(call => call.args.power) == [16, 17, 18] + List.filled(9, 19)
  }
}

test "a read is retried at the top of the safe powers" with Printer = at_spot([Label {}]) {
  for _ in 0..5 { Printer.read.answer_next(:no_reply) }
  expect write_label(bag) fails Flaw.unverified
  expect Printer.read.calls.map(call => call.args.power) == [16, 19, 19, 19, 19]
  expect Printer.write never called
}

test "a write is retried, and a seal cleared, at the top of the safe powers" {
  with Printer = at_spot([Label { defect: :stuck_word(0) }]) {
    expect write_label(bag) fails Flaw.unverified
    expect Printer.write.calls.map(call => call.args.power)
      == List.filled(4, 16) + List.filled(7, 19)
    expect last Printer.write(_, _, _, address, word) returned _ and (address, word) == (0, 0)
  }
}

test "less power separates a chip from a sensitive neighbor" {
  with Printer = at_spot([Label {}, Label { sensitivity: each(11, 15, 20) }]) {
    expect write_label(bag) == chip_in(0)
    expect Printer.labels[1].writes == 0
  }
}

test "the power drops by 3 dB each time that several chips answer" {
  with Printer = at_spot([Label {}, Label { sensitivity: 15 }]) {
    expect write_label(bag) == chip_in(0)
    expect Printer.listen.calls.map(call => call.args.power) == [16, 13, 10]
  }
}

test "a reply has to reach the least strength" with Printer = at_spot([Label {}]) {
  for strength in [i8(-32), -31] {
    Printer.listen.answer_next(:one(Reply { chip: chip_in(0), strength }))
  }

  expect find_blank_chip(usual_spot) == chip_in(0) and Printer.listen.calls.size == 2
}

test "a neighbor isn't written, even if it's the only chip that answers" {
  own = each(Label { defect: :dead }, Label { sensitivity: -9 })
  with Printer = at_spot([own, Label { sensitivity: 25 }]) {
    expect write_label(bag) fails Flaw.not_alone
    expect Printer.stray_writes == 0
  }
}

test "a chip that has been written before is left alone" {
  var words = record.blank
  words[each(0..4)] = 1
  with Printer = at_spot([Label { words }]) {
    expect write_label(bag) fails Flaw.not_blank
    expect Printer.labels[0].writes == 0
  }
}

test "a chip that's left partly written names no bag" {
  defect: Defect = each(:locked, :stuck_word(each(0..4)), :dies_after(u8(each(1..4))))
  with Printer = at_spot([Label { defect }]) {
    expect write_label(bag) fails Flaw.unverified
    expect record.decode(Printer.labels[0].words) is none
  }
}

test "a chip that dies as it's sealed isn't trusted" {
  with Printer = at_spot([Label { defect: :dies_after(4) }]) {
    expect write_label(bag) fails Flaw.unverified
  }
}

test "a chip whose number changes as it's sealed is unsealed" with Printer = at_spot([Label {}]) {
  readings: List<Words> = [[0, 0, 0, 0], [0, 0, 0, 7], [seal, 0, 0, 6]]
  for words in readings { Printer.read.answer_next(:words(words)) }

  expect write_label(7) fails Flaw.unverified
  expect Printer.labels[0].words == [0, 0, 0, 7]
}

test "clearing a seal is tried up to three times" {
  lost_writes = each(0..=3)
  with Printer = at_spot([Label { words: record.encode(bag) }]) {
    for _ in 0..lost_writes { Printer.write.answer_next(:done) }
    unseal(LabelId(0), chip_in(0), usual_spot)
    expect Printer.write.calls.size == min(lost_writes + 1, 3)
    expect (record.decode(Printer.labels[0].words) is none) == (lost_writes < 3)
  }
}

test "a write is judged by what's read back" with Printer = at_spot([Label {}]) {
  // This one never reaches the chip, whatever the answer says.
  Printer.write.answer_next(each(:done, :no_reply))
  expect write_label(bag) == chip_in(0)
  expect record.decode(Printer.labels[0].words) == bag and Printer.write.calls.size == 5
}

test "a chip isn't trusted while a write may be on its way" with Printer = at_spot([Label {}]) {
  Printer.write.answer_next(each(:timed_out, :malformed))
  expect write_label(bag) fails PrinterFault.no_answer
}

test "writing stops if the label has gone" with Printer = at_spot([Label {}]) {
  Printer.write.answer_next(:not_current)
  expect write_label(bag) fails PrinterFault.label_moved
}
