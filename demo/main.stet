// A check-in desk with a simulated printer. Each argument is a bag's ten-digit number. With none,
// it checks in a few bags of its own, one of them twice.
import ../bagtag { Driver, NotIssued }
import ../calibration { calibrate }
import ../printer { Printer, PrinterFault }
import ../record { BagNumber }
import ../simulator { Label, Model, Simulator }

const sample_bags: List<BagNumber> = [
  125_000_001, 125_000_002, 125_000_003, 125_000_002, 125_000_004,
]

// The first few labels have more than their share of trouble.
fn sample_roll(good_labels: Size) -> List<Label> {
  troubled: List<Label> = [
    Label {},
    Label { defect: :dies_after(1) },
    Label {},
    Label { defect: :dead },
    Label { sensitivity: 15 },  // It answers for the dead label before it.
    Label { defect: :stuck_word(3) },
  ]

  troubled + List.filled(good_labels, Label {})
}

fn check_in(edit driver: Driver, bag: BagNumber) -> Text {
  issued = driver.issue(bag) catch e {
    return match e {
      NotIssued(:already_issued) => "refused, since it already has a label"
      NotIssued(:in_doubt) => "look at the printer, which may or may not have printed it"
      NotIssued(:too_many_voids(flaws)) => "no label, after voiding {flaws}"
      NotIssued(:needs_calibration) => "no label, since this roll has to be calibrated first"
      PrinterFault(fault) => "no label, since the printer stopped: {fault}"
    }
  }

  if issued.voided.is_empty() { "issued" } else { "issued, after voiding {issued.voided}" }
}

fn print_roll(printer: Simulator) {
  for at, label in printer.labels[..printer.current] {
    face = if label.face is :printed(bag) { record.digits(bag) } else { "XXXXXXXXXX" }
    chip = record.decode(label.words).map(bag => record.digits(bag)) else "no bag"
    Console.print("label {at}: [{face}]  chip: {chip}")
  }

  Console.print("Writes to neighbors: {printer.stray_writes}")
}

fn main() -> u8 {
  var bags = List<BagNumber>()
  for argument in Env.args() {
    bag = record.parse(argument) else {
      Log.line("Each argument has to be a bag's ten digits, such as 0125000001.")
      return 2
    }

    bags.push(bag)
  }

  if bags.is_empty() { bags = sample_bags }
  var printer =
    Simulator.new(sample_roll(bags.size + 9), Model { missed_replies: 1, torn_writes: 1 })

  found = with Printer = edit printer { calibrate() }
  Console.print("Radio power against paper position. Only the label's own chip answers at + and #.")
  Console.print(found.picture())
  Console.print("Writing at @: step {found.spot.position}, power {found.spot.powers.middle()}.")
  Console.print("Calibration took {printer.elapsed}.\n")

  var driver = Driver.new(found.spot)
  for bag in bags {
    start = printer.elapsed
    outcome = with Printer = edit printer { check_in(edit driver, bag) }
    Console.print("bag {record.digits(bag)}: {outcome} ({printer.elapsed - start})")
  }

  Console.print("")
  print_roll(printer)
  0
}
