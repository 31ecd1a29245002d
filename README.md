# bagtag
A driver for printers of baggage labels that have radio chips. It writes the chip in one label without touching its neighbors on the roll, reads it back, and then prints the label or crosses it out. It can keep its record of bags through a power cut. A simulated printer and memory come with it.

Add it with `stet add DIR airport/bagtag`, where DIR is this folder.

```stet
import airport/bagtag { Driver }
import airport/bagtag/calibration { calibrate }
import airport/bagtag/printer { Printer }
import airport/bagtag/simulator { Label, Simulator }

fn main() {
  roll = [Label { defect: :dead }] + List.filled(20, Label {})
  with Printer = Simulator.new(roll) {
    var driver = Driver.new(calibrate().spot)
    issued = driver.issue(125_000_001)
    Console.print("issued, after voiding {issued.voided}")  // issued, after voiding [no_chip]
  }
}
```

The demo draws the calibration map, checks in some bags, and shows the labels that came out:

    stet build demo/main.stet -o tmp/desk
    tmp/desk
    tmp/desk 0125000001 0125000002

## How it works
**Once for each stock,** `calibrate()` steps along three labels, raising the radio's power at each position, and maps where only a label's own chip answers. It takes the middle of the widest region that has 3 dB of power to spare each way, passing over any place where a neighbor could be as loud as the label's own chip, and winds the paper back. It fails with `UnusableRoll` if there's no such region, and with `PrinterFault.label_moved` if a label is fed out meanwhile: calibrate again. Where missed replies could change the spot, it listens again on the way back, and corrects the map. `calibration.Options` has its settings.

**For each bag,** `driver.issue(bag)` checks that the labels are still the length that was calibrated, moves the label to that spot, and listens until exactly one chip answers, loudly enough to be the label's own. It writes four words to that chip by its factory identity, reading back after each. The last is a seal, without which `record.decode` finds no bag in a chip. A label that fails is crossed out, and the next is tried, up to `max_labels` (5).

| If `issue` fails with | Then |
|-|-|
| `PrinterFault` | Nothing was printed for the bag. See to the printer, and call again. |
| `NotIssued.needs_calibration` | The labels are another length, and none was touched. Calibrate, set `driver.spot`, and call again. |
| `NotIssued.too_many_voids` | The roll may be bad or have changed. Calibrate, set `driver.spot`, and call again. |
| `NotIssued.in_doubt` | The print wasn't confirmed. Look at the printer. If no label came out, or once it's destroyed, call `driver.forget(bag)`, and then `issue`. |
| `NotIssued.already_issued` | The bag has its label. To replace it, destroy it and call `forget`. |

A print that wasn't confirmed may only be held up. So if its label is still in the printer, `forget` crosses that out first. Unless the driver knows that the bag's label was crossed out, `forget` fails once with `in_doubt`: look again for that bag's label, and call it again. No other call counts as that look, and a restart asks for a new one. It can also fail with `PrinterFault` or `needs_calibration`. Whenever it fails, the bag is still in doubt.

A new roll of the same stock needs no calibration. **A change of stock that keeps the label length isn't noticed, and needs calibrating.** Until that's done, a number may go into a neighbor's chip.

Use one driver for each printer. It knows only its own bags, and any that it's given with `remember`, and keeps them until `forget`. `driver.list()` returns them with their statuses, in order of number. A `Driver` loses them at a restart, so a desk that has a memory should use a `SavingDriver`.

For a real printer, provide the port `Printer` in printer.stet, whose comments say what each operation has to do. **It has to keep commands in order,** even across a reconnection or a restart: one that timed out must never be carried out after a later one has been answered. Otherwise a label can be issued whose chip doesn't hold its number.

## Forgetting several bags
Both kinds of driver have `forget_many`. It takes numbers in any order, and doesn't mind one that's repeated or has no status. It forgets each bag that it can, and gives back the rest in order of number, with their statuses unchanged. So an empty answer means that all are gone.

```stet
for (bag, reason) in driver.forget_many([125_000_003, 125_000_001]) {
  Console.print("{bag} wasn't forgotten: {reason}")
}
```

| If the reason is | Then |
|-|-|
| `:in_doubt` | A label may have come out since you looked. Look again for this bag's label before you call again. |
| `:needs_calibration` | The bag is in doubt, and its label can't be crossed out. Calibrate, and call again. |
| `:printer(fault)` | The bag is in doubt. See to the printer, look for its label, and call again. |
| `:memory(fault)` | A `SavingDriver` couldn't save, so it stopped. Every later number is given back too, even one with no status. See to the memory, and call again. |

A `SavingDriver` saves each bag by itself, so a cut may leave only some forgotten. It's safe to make the same call again.

## Through a power cut
A `SavingDriver` keeps its bags and its calibration in a memory that survives without power. It has the same calls as a `Driver`, and they save themselves. To change its calibration, call `driver.set_spot(spot)`, and to read it, `driver.spot()`.

```stet
import airport/bagtag/calibration { calibrate }
import airport/bagtag/memory { Memory }
import airport/bagtag/printer { Printer }
import airport/bagtag/saving { SavingDriver }
import airport/bagtag/simulated_memory { SimulatedMemory }
import airport/bagtag/simulator { Label, Simulator }

fn main() {
  with Printer = Simulator.new(List.filled(20, Label {})), Memory = SimulatedMemory.new() {
    // Once, when the desk is installed. This replaces whatever the memory holds.
    var driver = SavingDriver.start(calibrate().spot)
    _ = driver.issue(125_000_001)

    // After each restart. Any bag that's in doubt is then settled as above.
    driver = SavingDriver.open()
    Console.print("{driver.list()}")  // [(125000001, issued)]
  }
}
```

| If a call fails with | Then |
|-|-|
| `NotOpened.no_record` | No record has been started, or starting didn't finish. `open` never starts one. |
| `NotOpened.damaged` | Part of the record is lost. Find out which bags have labels, call `start`, and `remember` them. |
| `MemoryFault` | No bag's label was printed, and no status changed, though an unanswered write may show after a restart, as may a change that was refused halfway (see Limits). See to the memory, and call again. If it was `start` that failed, don't use an earlier driver (see Limits). |
| `RecordFull` | No label was touched. `forget` bags whose flights are gone, and call again. 128 KB holds 2,047. |

After a cut, a bag whose chip was being written has no status, and the next `issue` crosses out its label. One that the printer had been told to print is in doubt, or issued if the confirmation had been saved. A print that's confirmed succeeds even if the memory then fails. The next call that can save makes up for it, but a restart before then may bring the bag back in doubt.

A cross is saved before the printer is told to make it. If it wasn't known to have left the printer, the first `issue` after a restart crosses out the current label, whichever that is. So a restart after a failed or interrupted call may cost one good label, and any other restart costs none.

For a real memory, provide the port `Memory` in memory.stet, and use one driver for each memory. Like a printer, **it has to keep commands in order.** It may answer `done` only once the bytes would survive a cut, and `refused` only if nothing changed. This one shows the shape, though its list wouldn't survive:

```stet
import airport/bagtag/memory { Block, Memory }

type Chip { blocks: List<Block> }

Chip is Memory {
  fn block_count(self) -> Memory.block_count { :ok(@blocks.size) }
  fn read_block(self, block: Size) -> Memory.read_block { :ok(@blocks[block]) }

  fn write_block(edit self, block: Size, bytes: Block) -> Memory.write_block {
    @blocks[block] = bytes
    :done
  }
}
```

Each entry is kept in two blocks of 32 bytes, with a checksum in each, so `open` can repair one that's scrambled. Writes aren't spread to even out wear. To try faults, `SimulatedMemory` has `cut_power`, `fail_writes`, `scramble` and `restore`.

## Limits
The driver tells a label's own chip from a neighbor's only by how loud it is. Within these limits, calibration either refuses the roll or finds a spot where no neighbor is loud enough, even if the labels that it sampled were perfect. **Beyond them the driver can't tell,** and may issue a label whose number went into a neighbor's chip.
- **Chips** are up to 2 steps out of place, up to 2 dB more or less sensitive, or dead, in any number and anywhere on the roll. For stock whose chips stray further, raise `max_shift` in `calibration.Options`.
- **Labels** are 20 to 110 steps long, with the chip 30% to 70% of the way along.
- **The field** fades by a decibel every 1 to 6 steps, smoothly or in whole decibels. It has at most one dead zone, which is up to 5 steps wide and at least 6 steps from the antenna.
- **The radio** measures strength to within 1 dB. Calibration allows for missed replies, but not for a neighbor's being missed eight times running.

Some costs remain within those limits. The settings are in `calibration.Options`.
- **Tight stock is refused.** Calibration wants 3 dB of power to spare each way, and a chip that's clearly fainter at its label's ends. About one drawn stock in twelve is refused as `chip_at_edge` for lack of the second, though it could be written safely. `strength_tolerance: 2` accepts those, but is a weaker check that a dead label hasn't adopted a neighbor. Stock that's safe only while the dead zone covers a neighbor exactly is refused too. About one accepted stock in 8,000 has so little room that a tenth to a third of its good labels are voided.
- **A roll with too many dead chips at its start is refused,** however much room its stock has. Calibration samples the first three labels, then the next three, and then three more, and needs two live chips in one of those samples. Take the dead labels off the roll, and calibrate again.
- **Labels over 64 steps are tried at every other step,** so calibration can step over a dead zone that's one step wide. If the spot is beside it, about one good label in five is voided. `positions: 128` avoids that, but doubles the time and may move the spot.
- **A crossed-out label's chip may name its bag,** as it does after a print that jammed or wasn't confirmed, and can after a power cut or a memory fault. Two chips then answer for the bag. No setting helps, so throw those labels away.
- **After a restart, the driver can't tell whether a label in doubt is still in the printer.** So `forget` asks for another look, and leaves it for the next `issue` to cross out. A print that jammed may be on it, so if you feed that label out by hand, destroy it.
- **A driver with no memory can print a bag over a cross.** That happens if the printer marks a label and jams while its chip is still blank, and the desk then restarts. So after a jam, take that label out before you use a new `Driver`. The same goes for `SavingDriver.start`, which replaces the record of the cross.

A saved record has limits of its own.
- **Starting replaces any record,** since that's the only way on from a damaged one. A desk that calls `start` where it should have called `open` loses its bags, and can then give one a second label.
- **Once starting a record has failed, the earlier driver mustn't be used.** Its record may be partly erased, so its bags could be lost at the next restart, and get second labels. Drop that driver, and call `open` or `start` again.
- **One block that refuses writes can stop the desk.** Issuing and forgetting then fail with `MemoryFault`, a restart doesn't help, and `start` fails and may end the record. Keep the driver's `list()`, replace the memory, call `start`, and `remember` those bags.
- **A memory that has shrunk isn't noticed.** The record opens without the bags that were in the lost blocks, and they can get second labels. So never change a memory's size under a record. If it has changed, find out which bags have labels, call `start`, and `remember` them.
- **A change that was refused halfway may show after a scramble.** That happens if the memory takes the change's first write, refuses every write from then on, and then has the block with the old value scrambled. It looks just like a cut, so the record opens with the change made. The other bags are as they were, and no bag is lost that the desk didn't ask to forget.

The printer's commands and the chip's layout are this package's own. The chip holds a seal word and the bag's number, which isn't IATA's RP 1740c encoding. Stock has to arrive blank, with all four words zero, since a label whose chip holds anything else is voided as partly written.

## Speed
In the simulator, with three-inch labels at 200 mm/s, calibration takes 14 s. Tight stock, which has to be checked for missed replies, can take two or three times as long. A bag takes about 0.45 s, of which 0.38 s is moving paper. In a shift of 100,000 bags, with one bad label in fifty and a noisy radio, no good label was wasted. Simulating that whole shift takes about 25 ms.

With a memory that takes 5 ms for a write, saving adds 20 ms to issuing a bag, another 20 ms for each label that it voids, and 10 ms to forgetting one, whether alone or with others. Starting a record writes every block, which takes 20 s for 128 KB. Opening reads every block.

## What's proved
These hold whatever the printer and the memory answer. They don't say where a chip really is, so **it isn't proved that the chip which gets written is the label's own.** Nor is it proved that any work gets done: a driver that voided every label or refused every record, or a calibration that refused every roll, would meet them all. `issue` takes its `spot` as given.

**Issuing a label**

These are proved of a `Driver`. A `SavingDriver` has one inside it, and sends the printer nothing else. But it isn't proved to pass on that driver's list, `max_labels`, results and reasons unchanged, or to keep track of an unfinished label or an unconfirmed print between calls, except across `set_spot`.
- No label is written, printed or crossed out unless the printer has reported, in that call, the length that was calibrated. A bag is refused as needing calibration exactly when it reports another, unless the bag is already issued or in doubt, which is then the reason given.
- Each write names the one chip that has just answered alone at the calibrated spot, loudly enough, and that was read as blank.
- Every listen, read and write is made with the paper at the spot, and with no more power than the top of its safe region. That includes retries, and clearing a seal.
- A label is printed only if that chip's last reading was exactly the number to be printed, with no write since. The seal is written only after the chip has been read as the whole number, with no write since. That goes for bag 0 too.
- Within a call, a label that was written is crossed out before another is begun. If it may have been sealed, the driver first tries to clear the seal. If a fault comes first, the driver remembers the label until it's crossed out or has left the printer, and a later call can't print on it as it stands.
- A call prints at most once, and succeeds exactly when the printer confirms that. The bag is then issued, and after any other print it's in doubt. A driver never prints for a bag again until it's told to forget it.
- A bag in doubt is forgotten only if, since it was last printed or remembered, the printer has confirmed crossing out its label, or `forget` or `forget_many` has reported `in_doubt` for that very bag.
- While a print may be held up, no bag in doubt is forgotten. That begins with an unconfirmed print, or `remember` of a bag in doubt. It ends when the printer confirms printing or crossing out a label, or answers a move that shows it's too late for that. `forget` reports `in_doubt` only once it has ended.
- A call uses at most `max_labels` labels, and sends at most 95 radio commands for each of those it's allowed. It fails with `too_many_voids` only after that many.
- The list has every bag with its status, and no others, in order of number.
- A number that's encoded decodes as itself, and a chip with no seal decodes as no bag.

**Forgetting several bags,** with either kind of driver
- A bag that wasn't named, or is given back, keeps its status, and the other named bags have none. The answer has only bags that were named, once each and in order of number.
- A bag is given back only if the memory has failed, or if it's in doubt and either needs another look or a print may still be held up. A bag in doubt is forgotten only if its label was crossed out, or the desk was told to look for it in an earlier call.
- With a memory, each bag that isn't given back has been through a `forget` that succeeded. Once the memory has failed, no other bag is tried, and all the rest are given back with that reason.

**Saving**

The memory keeps two copies of each bag, and of the calibration. **It isn't proved that a restart brings back what was saved.**
- The printer is told to print a bag only once the memory has confirmed both copies of it, in doubt. Starting, changing the calibration, remembering a bag, and forgetting one that has a status, succeed only once both copies are confirmed.
- In issuing, the printer is told to cross out a label only once the memory has confirmed both copies of that, and a change of calibration keeps it. A driver that's opened with a cross on record has an unfinished label. Forgetting crosses out only a label that the printer was told to print.
- A call that fails because of the memory has sent no print, and has changed no status or calibration in the driver. A confirmed print always succeeds.
- A new bag is refused as `RecordFull` exactly when the record has no room and no other reason came first, and the paper isn't moved. Forgetting a bag that has a status makes room for another.
- A change to one bag leaves the others and the calibration as they were, in the running driver.
- The code that saves a change writes only that change, in its own place, or what a block should already have held. If a write goes unanswered, it writes that block again before any other. It isn't proved that no other code writes to the memory, or that a repair which fails is still waiting at the next call.
- Opening never calls `start` or uses the printer, and writes nothing if it fails.
- A bag or a calibration that's encoded for the memory decodes as itself.

**Calibrating**
- It never writes or marks a label, or asks for more power than the printer has. It winds the paper back when it accepts or refuses a roll or fails because a label moved, and tries to when the roll runs out.
- It accepts or refuses a roll only if every move reported the same label, and fails with `label_moved` only if one didn't.
- The map comes from three labels in a row. It has a position and a power only if, on each label, the chip that was taken for its own answered alone there, or it was taken to be dead and nothing answered. It has all of those, except at a position where a neighbor could pass for the label's own chip.
- Those measurements are what the printer answered. A check for missed replies may then lower the range of powers at a position, but never raises it, and leaves its top where eight tries heard no other chip.
- The spot is the middle of a safe rectangle on that map, and no safe rectangle with the power margin is wider.
- The spot's `min_strength`, which a reply has to reach, is louder than the sample shows that either neighbor could be. That allows for chips that are `max_shift` steps out of place, and for seven missed replies in a row unless the sample was checked for them. It holds whether or not the field fades in whole decibels. It relies on the rule for `Strength` in printer.stet, and on the check that a chip really lies in its label, which is only tested.
- The chips that were taken for the labels' own all reached `min_strength`. It's at most `strength_tolerance` below the faintest of them, or a decibel below what one gave within about twice `max_shift` steps of the spot.

## What's only tested
Tests run the driver on generated rolls and stock, with defective chips, jams, torn writes, lost commands and late writes and prints, and then look at the simulator's paper and chips.
- That calibration takes the right chip for each label's own, that its check finds missed replies, and so that a chip which answers alone and loudly is in the current label. This rests on the simulator's physics. test/any_stock.stet checks it on 58,000 stocks drawn from within the limits above, over half of them with missed replies and with dead zones of any width that's allowed, and a fifth with smooth fields. test/dead_chips.stet checks it on 300,000 rolls of very tight stock, where half the chips are dead.
- That stock with a safe place is accepted, and good labels do get issued, with little waste and delay. The script works out from each stock's shape whether it has ample room, and none that has may be refused while some sample has two live chips, or waste more than one good label in 200 bags. That leaves out the waste from a dead zone that calibration stepped over (see Limits). For tighter stock it only counts the refusals and the waste.
- That opening brings back what was saved, and so that no cut loses a bag, undoes a call or stops a record from opening. That a confirmed print is saved as issued, and that a damaged record is refused. Tests cut the power at each command and write of three bags, try every outcome of the first four writes of two changes, and mix cuts, faults and bad labels at random.
- That a restart doesn't bring back a bag that `forget_many` forgot. That it does forget a bag in doubt whose label can be crossed out, and which reason it gives for one that it can't.
- That a cross stays on record until its label has left, and so that a `SavingDriver` never issues a label that it told the printer to cross out. That a restart costs at most one good label, and only after a failure.
- That a scrambled block is noticed and repaired. test/full_record.stet scrambles each block of a full record, and checks its room and the delay.
- That a desk which follows the steps for `in_doubt` never gets two labels for a bag, whatever it does in between, and whether it forgets bags singly or together. That one more look is always enough.
- That a remembered label is crossed out, and that one left partly written by an earlier driver is too. That clearing a seal works.
- Which of two regions as wide is taken, which power a retry uses, and which reason a refused roll is given.

The driver trusts the printer and the memory to keep to their ports, a chip to keep what it was last read as holding, and a scrambled block to fail its 64-bit checksum. It has never driven real hardware. It panics only if one of two checks on its own map fails, or one of three on its record, though the simulators also have run-time checks on their indexes and sums.
