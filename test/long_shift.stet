// Issues 100,000 labels from a roll on which one in fifty is bad, and checks the rules, the waste
// and the delay.
import random
import ../bagtag { Driver }
import ../calibration { calibrate }
import ../printer { Printer }
import ../record
import ../simulator { Defect, Label, Model, Simulator }

const bag_count = 100_000

const defects: List<Defect> = [:dead, :locked, :stuck_word(0), :stuck_word(3), :dies_after(2)]

fn number_of(bag: Int) -> Int { 9_999_999_999 - bag * 99_991 }

fn main() -> u8 {
  var rng = random.new(1), labels = List<Label>()
  for _ in 0..bag_count * 11 / 10 {
    labels.push(Label {
      defect: if rng.below(50) == 0 { rng.choice(defects) } else { none },
      sensitivity: i8(if rng.below(200) == 0 { 15 } else { rng.between(-3, 3) }),
      shift: i8(rng.between(-3, 3)),
    })
  }

  var printer = Simulator.new(labels, Model { missed_replies: 2, torn_writes: 2 })
  var driver = with Printer = edit printer { Driver.new(calibrate().spot) }
  calibration_time = printer.elapsed
  with Printer = edit printer {
    for bag in 0..bag_count { _ = driver.issue(number_of(bag)) }
  }

  var printed = 0, wrong = 0, voided = 0, wasted = 0
  for label in printer.labels[..printer.current] {
    if label.face is :printed(bag) {
      if bag != number_of(printed) or record.decode(label.words) != bag { wrong += 1 }
      printed += 1
    } else {
      if label.face != :crossed_out { wrong += 1 }
      if label.defect is none { wasted += 1 }
      voided += 1
    }
  }

  delay = (printer.elapsed - calibration_time) / bag_count
  Console.print("{printed} printed, {wrong} wrong, {printer.stray_writes} stray writes")
  Console.print("{voided} voided, of which {wasted} were good")
  Console.print("{calibration_time} to calibrate, and {delay} for each bag")
  is_right = printed == bag_count and wrong == 0 and printer.stray_writes == 0
  if is_right and wasted <= 10 and delay < 500ms { 0 } else { 1 }
}
