# bagtag
This package drives a printer of baggage labels that have radio chips. The chips lie only inches apart on the roll, so the driver first finds a place where it can write one without touching its neighbors. For each bag, it writes the number to the chip, reads it back, and then prints the label. If the chip is bad, it crosses the label out and tries the next.

The package comes with a simulated printer and memory, and has never driven real hardware. Add it with `stet add DIR airport/bagtag`, where DIR is this folder.

## An example
This program calibrates a roll and checks in two bags. The first chip is dead, and the printer jams on the third label, which leaves the second bag *in doubt*: the driver can't tell whether its label came out.

```stet
import airport/bagtag { Driver, Issued, NotIssued }
import airport/bagtag/calibration { calibrate }
import airport/bagtag/printer { Printer, PrinterFault }
import airport/bagtag/record { BagNumber, digits }
import airport/bagtag/simulator { Label, Simulator }

// A real desk waits here until someone has looked.
fn ask_for_look(bag: BagNumber) {
  Console.print("Look for a label for {digits(bag)}, and destroy it if there is one.")
}

fn look_and_forget(edit driver: Driver, bag: BagNumber) {
  loop {
    ask_for_look(bag)
    driver.forget(bag) catch NotIssued(:in_doubt) { continue }
    return
  }
}

fn issue_label(edit driver: Driver, bag: BagNumber) -> Issued {
  loop {
    return driver.issue(bag) catch NotIssued(:in_doubt) {
      look_and_forget(edit driver, bag)
      continue
    }
  }
}

fn check_in(edit driver: Driver, bag: BagNumber) -> Text {
  issued = issue_label(edit driver, bag) catch e {
    return match e {
      NotIssued(:already_issued) => "already has a label."
      NotIssued(_) => "has to wait until the roll is calibrated again."
      PrinterFault(fault) => "has to wait until the printer works ({fault})."
    }
  }

  "has its label, after voiding {issued.voided}."
}

fn main() {
  roll = [Label { defect: :dead }, Label {}, Label { jams: true }] + List.filled(9, Label {})
  with Printer = Simulator.new(roll) {
    var driver = Driver.new(calibrate().spot)  // If the roll is refused, the program stops here.
    for bag in [125_000_001, 125_000_002, 125_000_001] {
      Console.print("{digits(bag)} {check_in(edit driver, bag)}")
    }
  }
}
```
```text
0125000001 has its label, after voiding [no_chip].
Look for a label for 0125000002, and destroy it if there is one.
0125000002 has its label, after voiding [].
0125000001 already has a label.
```

To see calibration's map and the labels that come out, run `stet build demo/main.stet -o tmp/desk`, and then `tmp/desk` with any bags' numbers.

## Calibrating
Call `calibrate()` once for each stock. A new roll of the same stock doesn't need it. It steps along a sample of three labels, raising the radio's power at each position, and maps where only a label's own chip answers. The *spot* is the middle of the widest region that has 3 dB of power to spare each way. Its settings are in `calibration.Options`.

It fails with `UnusableRoll` if there's no safe spot. If a label is fed out meanwhile, it fails with `PrinterFault.label_moved`, and you should calibrate again. It uses up no labels, and winds the paper back unless the printer has jammed or stopped answering.

## Issuing a bag
Use one driver for each printer. `driver.issue(bag)` moves the label to the spot, and listens until exactly one chip answers, loudly enough to be the label's own. It writes four words to that chip by its factory identity. The last is a seal, without which `record.decode` finds no bag in the chip. One call uses at most `max_labels` labels, which is 5 by default.

| If `issue` fails with | Then |
|-|-|
| `PrinterFault` | Nothing was printed for the bag. See to the printer, and call again. |
| `NotIssued.needs_calibration` | The labels are another length, and none was touched. Calibrate, set `driver.spot`, and call again. |
| `NotIssued.too_many_voids` | The roll may be bad or have changed. Calibrate, set `driver.spot`, and call again. |
| `NotIssued.already_issued` | The bag has its label. To replace it, destroy it and call `forget`. |
| `NotIssued.in_doubt` | The print wasn't confirmed. Look at the printer. If no label came out, or once it's destroyed, call `forget` and then `issue`. |

A driver knows only the bags that it has issued or been given with `remember`, and keeps them until they're forgotten. `driver.list()` returns them with their statuses, in order of number.

## Forgetting bags
A print that wasn't confirmed may only be held up, so `driver.forget(bag)` first crosses out its label if that's still in the printer. Unless the driver knows that the bag's label was crossed out, `forget` fails once with `in_doubt`. Look again for that bag's label, and call it again. A restart asks for a new look. It can also fail with `PrinterFault` or `needs_calibration`, and whenever it fails, the bag keeps its status.

`driver.forget_many(bags)` takes numbers in any order, even repeated or unknown ones. It forgets each bag that it can, and gives back the rest in order of number, each with a reason. It's safe to make the same call again.

| If the reason is | Then |
|-|-|
| `:in_doubt` | Look again for this bag's label before you call again. |
| `:needs_calibration` | The bag is in doubt, and its label can't be crossed out. Calibrate, and call again. |
| `:printer(fault)` | The bag is in doubt. See to the printer, look for its label, and call again. |
| `:memory(fault)` | The driver couldn't save, so it stopped, and gave back every later number too, even one with no status. See to the memory, and call again. |

## Surviving a power cut
A `Driver` loses its bags at a restart, so a desk that has a memory should use a `SavingDriver`, from the module `saving`. It has the same calls and saves each change, except that you change its calibration with `set_spot(spot)` and read it with `spot()`. Use one for each memory. `SimulatedMemory` lets you try it with cuts and faults.

Call `SavingDriver.start(spot)` once, when the desk is installed. After each restart, call `SavingDriver.open()`, and deal with any bags that it lists as in doubt.

| If a call fails with | Then |
|-|-|
| `NotOpened.no_record` | No record has been started, or starting didn't finish. |
| `NotOpened.damaged` | Part of the record is lost. Find out which bags have labels, call `start`, and `remember` them. |
| `MemoryFault` | No bag's label was printed and no status changed, though an unanswered write may show after a restart. See to the memory, and call again. |
| `RecordFull` | No label was touched. Forget bags whose flights are gone, and call again. A memory of 128 KB holds 2,047. |

After a cut, a bag whose chip was being written has no status, and the next `issue` crosses out its label. A bag that the printer had been told to print is in doubt, unless the confirmation had been saved. A cut during `forget_many` may leave only some of its bags forgotten.

A label is crossed out only once that has been saved. If it wasn't known to have left the printer, the first `issue` after a restart crosses out the current label, even a good one.

## Using real hardware
Provide the port `Printer` in printer.stet, and `Memory` in memory.stet, whose comments say what each operation has to do. **Both have to keep commands in order,** even across a reconnection or a restart: one that timed out must never be carried out after a later one has been answered. Otherwise a label can be issued whose chip doesn't hold its number. A memory may answer `done` only once the bytes would survive a cut, and `refused` only if nothing changed.

## Limits
The driver tells a label's own chip from a neighbor's only by how loud it is. Within these four limits, calibration either refuses the roll or finds a spot where no neighbor is loud enough. **Beyond them, a bag's number may go into a neighbor's chip.**
- Chips may be up to 2 steps out of place, up to 2 dB more or less sensitive, or dead, in any number and anywhere on the roll. If they stray further, raise `max_shift`.
- Labels are 20 to 110 steps long, with the chip 30% to 70% of the way along.
- The field fades by a decibel every 1 to 6 steps, smoothly or in whole decibels. It has at most one dead zone, which is up to 5 steps wide and at least 6 steps from the antenna.
- The radio measures strength to within 1 dB, and doesn't miss a neighbor eight times running.

These limits are about the stock.
- **A change of stock that keeps the label length isn't noticed.** Until you calibrate, a neighbor may be written.
- **Stock has to arrive blank,** with all four words zero, or its labels are voided. The chip's layout and the printer's commands are this package's own, and aren't IATA's RP 1740c.
- **Tight stock is refused.** A chip has to be clearly fainter at its label's ends, so about one drawn stock in twelve is refused as `chip_at_edge`, though it could be written safely. `strength_tolerance: 2` accepts those, but is a weaker check that a dead label hasn't adopted a neighbor. Stock that's safe only while the dead zone covers a neighbor exactly is refused too. About one accepted stock in 8,000 has a tenth to a third of its good labels voided.
- **Too many dead chips at a roll's start get it refused.** Calibration tries up to three samples, and needs two live chips in one of them. Take the dead labels off, and calibrate again.
- **Labels over 64 steps are tried at every other step,** so calibration can miss a dead zone that's one step wide. If the spot is beside it, about one good label in five is voided. `positions: 128` avoids that, but doubles the time and may move the spot.

These are about labels that were spoiled.
- **A crossed-out label's chip may still name its bag,** as it can after an unconfirmed print, a power cut or a memory fault. Throw those labels away.
- **After a restart, the driver can't tell whether a label in doubt is still in the printer,** since `forget` doesn't read the chip. It leaves the label for the next `issue` to cross out. A jammed print may be on it, so if you feed it out by hand, destroy it.
- **A driver with no record of a cross can print over it,** if the label jammed while its chip was blank. So after a jam, take that label out before you use a new `Driver` or call `start`.

These are about the saved record.
- **Starting replaces any record.** A desk that calls `start` in place of `open` loses its bags, and can give one a second label.
- **Once `start` has failed, drop any earlier driver,** since its record may be partly erased. Call `open` or `start` again.
- **One block that refuses writes can stop the desk,** and writes aren't spread to even out wear. A restart doesn't help, and `start` fails and may end the record. Keep the driver's `list()`, replace the memory, call `start`, and `remember` those bags.
- **A memory that has shrunk isn't noticed,** and the bags in its lost blocks can get second labels. Never change a memory's size under a record. If it has changed, treat the record as damaged.
- **A change that was refused halfway may show after a restart.** That happens if the memory takes its first write, refuses all later ones, and then has the block with the old value scrambled. No bag is lost that the desk didn't ask to forget.

## Speed
In the simulator, with three-inch labels at 200 mm/s, a bag takes about 0.45 s. Calibration takes 14 s, or two or three times that for tight stock. If a write to the memory takes 5 ms, saving adds 20 ms for each label that's printed or voided, and 10 ms for each bag that's forgotten. Starting a record of 128 KB takes 20 s, and opening one reads every block.

## What's proved
These hold whatever the printer and the memory answer. They don't say where a chip really is, so **it isn't proved that the chip which gets written is the label's own.** Nor is it proved that any work gets done, since code that refused every roll and voided every label would meet them all.

The first list is proved of a `Driver`, for the spot that it's given. A `SavingDriver` sends the printer only what the `Driver` inside it does, but it's only tested that it passes on that driver's answers, and keeps all that it knows between calls.
- No label is written or marked unless the printer has reported the calibrated length in that call.
- Each write names the one chip that has just answered alone and loudly enough, and was read as blank. The radio is used only at the spot, and never above its safe power.
- A chip is sealed only once it has been read as the whole number. A label is printed only if its chip was last read as exactly that number, with no write since.
- A label that was written and not printed is crossed out before another is begun, after a try at clearing any seal. If a fault comes first, the driver remembers the label until it's crossed out or has left the printer.
- `issue` prints at most once, and succeeds exactly when the printer confirms that. After any other print, the bag is in doubt. No bag is printed again until it has been forgotten.
- A bag in doubt is forgotten only when no print is held up, and only after a confirmed cross on its own label, or an `in_doubt` answer from forgetting that very bag.
- A call of `issue` keeps to `max_labels`, and sends at most 95 radio commands for each label that it's allowed.

With either driver, `forget_many` forgets exactly the named bags that it doesn't give back, and keeps the rule above for bags in doubt. It gives a bag back only if that's in doubt or the memory has failed.

The memory keeps two copies of each entry. **It isn't proved that a restart brings back what was saved,** but these are.
- In issuing, the printer is told to print or cross out a label only once the memory has confirmed both copies of that. Starting, `set_spot`, remembering a bag and forgetting one that has a status succeed only once both copies are confirmed.
- A call that fails because of the memory has sent no print, and has changed no status or calibration in the driver. A confirmed print always succeeds.
- A full record refuses a new bag before the paper is moved, and forgetting a bag that has a status makes room.
- Opening never starts a record or uses the printer, and writes nothing if it fails.
- What's encoded for a chip or for the memory decodes as itself.

These are proved of calibration.
- It never writes or marks a label, or asks for more power than the printer has. It accepts or refuses a roll only if every move reported the same label, and then winds the paper back.
- The map has only places where each sampled label's supposed chip answered alone, or that label was taken to be dead and nothing answered. The spot is the middle of a safe rectangle on it, and none with the power margin is wider.
- The strength that a reply has to reach is louder than the sample shows that either neighbor could be, allowing for `max_shift`. That relies on the rule for `Strength` in printer.stet, and on which chips really lie in their labels.

## What's only tested
Tests run the driver on generated rolls, with bad chips, jams, lost and late commands and power cuts, and then look at the simulator's paper and chips. They're the only check of the following.
- Calibration takes the right chip for each label's own, and finds missed replies, so that no neighbor is written. This rests on the simulator's physics, and is tried on 58,000 stocks within the limits, and on 300,000 rolls where half the chips are dead.
- Stock with ample room is accepted, and wastes at most one good label in 200 bags, apart from the limits above.
- A desk that looks whenever it's told to never gets two labels for a bag, and one more look is always enough.
- A label that was left unfinished does get crossed out, even after a restart, and clearing a seal works. A `SavingDriver` never issues a label that it told the printer to cross out.
- Opening brings back what was saved, wherever the power was cut. One scrambled block is repaired, and a damaged record is refused.

The driver trusts the printer and the memory to keep to their ports, a chip to keep what it was last read as holding, and a scrambled block to fail its 64-bit checksum. It panics only if one of its own checks on its map or its record fails, though the simulators also check their indexes and sums as they run. NOTES.md has the rules that every change has to keep.
