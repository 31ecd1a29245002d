fn printer_with(take labels: List<Label>) -> Simulator { Simulator.new(labels) }

fn good_labels(count: Size) -> List<Label> { List.filled(count, Label {}) }

test "more power reaches the label's own chip, and then its neighbor's" {
  with Printer = printer_with(good_labels(3)) {
    expect Printer.move_to(38) == :at(LabelId(0))
    expect Printer.listen(3) == :nothing
    expect Printer.listen(each(4, 28)) is :one(reply) and reply.chip == chip_in(0)
    expect Printer.listen(29) == :several
  }
}

test "a chip with only just enough power can be missed, but not twice running" {
  with Printer = Simulator.new(good_labels(2), Model { marginal_misses: 100 }) {
    _ = Printer.move_to(38)
    for _ in 0..2 {
      expect Printer.listen(4) == :nothing
      expect Printer.listen(4) is :one(_)
      expect Printer.listen(5) is :one(_)
    }

    expect Printer.listen(29) is :one(_)
    expect Printer.listen(29) == :several
  }
}

test "a chip can be missed several times running, with as many decibels to spare" {
  with Printer = Simulator.new(good_labels(1), Model { marginal_misses: 100, longest_miss: 3 }) {
    _ = Printer.move_to(38)
    for power in 4..=6 { expect Printer.listen(power) == :nothing }
    expect Printer.listen(4) is :one(_)
    expect Printer.listen(7) is :one(_)
  }
}

test "a chip in the dead zone is silent" {
  with Printer = printer_with(good_labels(1)) {
    _ = Printer.move_to(18)
    expect Printer.listen(30) == :nothing
    _ = Printer.move_to(15)
    expect Printer.listen(30) is :one(_)
  }
}

test "a smooth field fades between whole decibels, and the meter stays within one" {
  // Four steps lose 0.8 dB each way, so the true strength is -21.6.
  with Printer = Simulator.new(good_labels(1), Model { steps_per_decibel: 5, is_smooth: true }) {
    _ = Printer.move_to(42)
    expect Printer.listen(4) == :nothing
    var readings = Set<Strength>()
    for _ in 0..50 {
      if Printer.listen(5) is :one(reply) { readings.add(reply.strength) }
    }

    expect readings.keys().sorted() == [-22, -21]
  }
}

test "a write to a neighbor lands, and is counted as stray" {
  var printer = printer_with(good_labels(2))
  with Printer = edit printer {
    _ = Printer.move_to(76)
    expect Printer.write(LabelId(0), chip_in(1), 30, 2, 7) == :done
    expect Printer.read(chip_in(1), 30) == :words([0, 0, 7, 0])
  }

  expect printer.stray_writes == 1 and printer.labels[0].words == record.blank
}

test "each defect spoils a write in its own way" {
  cases: List<(Defect, Printer.read)> = [
    (:dead, :no_reply),
    (:locked, :words([0, 0, 0, 0])),
    (:stuck_word(1), :words([0, 0, 7, 0])),
    (:dies_after(2), :no_reply),
    (:dies_after(3), :words([0, 7, 7, 0])),
  ]

  for (defect, expected) in cases {
    with Printer = printer_with([Label { defect }]) {
      _ = Printer.move_to(38)
      for address in 1..=2 { _ = Printer.write(LabelId(0), chip_in(0), 10, address, 7) }
      expect Printer.read(chip_in(0), 10) == expected
    }
  }
}

test "only the current label is marked, until the roll runs out" {
  var printer = printer_with([Label {}, Label { jams: true }])
  with Printer = edit printer {
    expect Printer.print(LabelId(0), 42) == :done
    expect Printer.cross_out(LabelId(0)) == :not_current
    expect Printer.write(LabelId(0), chip_in(0), 30, 2, 7) == :not_current
    expect Printer.cross_out(LabelId(1)) == :jammed
    expect Printer.cross_out(LabelId(1)) == :done
    expect Printer.move_to(0) == :out_of_paper
  }

  expect printer.labels.map(label => label.face) == [:printed(42), :crossed_out]
}
