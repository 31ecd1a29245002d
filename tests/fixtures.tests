// The bags, labels and calibration that most tests begin with, and ways to see what the printer
// did.

import ../calibration { Spot }
import ../printer { Printer }
import ../safe_map { Band }
import ../simulator { Face, Label, Simulator }

pub const bag_1 = 125_000_001
pub const bag_2 = 125_000_002
pub const bag_3 = 125_000_003
pub const bag_4 = 125_000_004

pub const good = Label {}
pub const dead = Label { defect: :dead }
pub const jams = Label { jams: true }

// What calibration finds on the simulator's usual stock.
pub const usual_spot = Spot {
  pitch: 76,
  position: 44,
  powers: Band { low: 13, high: 19 },
  min_strength: -31,
}

// The usual stock, with enough good labels after these for any calibration.
pub fn roll_starting(first: [Label]) -> Simulator { Simulator.new(first + List.filled(9, good)) }

pub fn faces(labels: [Label]) -> List<Face> { labels.map(label => label.face) }

// The faces of just those labels that were printed or crossed out.
pub fn marks(labels: [Label]) -> List<Face> { faces(labels).filter(face => face != :blank) }

pub fn commands_sent() -> Int {
  Printer.setup.calls.size
    + Printer.move_to.calls.size
    + Printer.listen.calls.size
    + Printer.read.calls.size
    + Printer.write.calls.size
    + Printer.print.calls.size
    + Printer.cross_out.calls.size
}
