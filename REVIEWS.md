# Reviews
The three bugs below have been fixed, and `forget` now asks for a look for each bag. README.md's limits give the other questions' answers.

## 2027-01-09, at 9e65cab
One bug was found.

### Bug: with two dead chips in a row, a label is issued whose number went into its neighbor's chip
**Input.** The stock and its chips are within README.md's limits, and all of calibration's options are the defaults. Call `calibrate()`, and then issue 0125000001 and 0125000002 at its spot, with either kind of driver. Labels are counted from 0.

```stet
dead = Label { defect: :dead }
good = List.filled(40, Label {})

// A. It goes wrong with seed 0, and with 123 of the seeds from 0 to 999.
Simulator.new(
  [Label {}, Label {}, Label { shift: 2 }, dead, dead, Label { shift: -2 }] + good,
  Model { pitch: 26, chip_offset: 18, steps_per_decibel: 4, dead_zone: DeadZone { from: 6, to: 10 } },
)

// B. It goes wrong with seed 25, and with 12 of those seeds.
Simulator.new(
  [Label { sensitivity: -2, shift: 2 }, dead, dead, Label { sensitivity: 2, shift: -2 }] + good,
  Model { pitch: 20, chip_offset: 7, dead_zone: DeadZone { from: -10, to: -6 } },
  seed: 25,
)
```

**Right answer.** Calibration refuses the roll, as it does with all the other seeds and with a perfect roll of either stock. Or else it finds a spot where no neighbor is loud enough, and the dead labels are crossed out. README.md promises one or the other within its limits, which allow dead chips. SPEC.md says that neighbors aren't touched, and that a label is issued only when its chip matches its printed number (rules 1 and 2 in NOTES.md).

**What it did.** Calibration accepted the roll, and both calls of `issue` succeeded, with no warning. The simulator counted 3 stray writes each time.
- A: the spot is step 5. Label 3 is printed 0125000002, though its chip is dead. The number is in the chip of label 2, which had just been crossed out.
- B: the spot is step 11. Label 2 is printed 0125000002, though its chip is dead. The number is in the chip of label 3, the next on the roll, which is then voided as `not_blank`.

The spot stays in use, so it happens again beside later dead chips. It's rare: I saw it only on labels of 20 to 36 steps, with a dead zone near the antenna and at least two dead chips among the first labels. With `power_margin: 0`, a few more such stocks got a spot where a neighbor is loud enough.

### For the owner to decide
I saw each of these. README.md or NOTES.md allows them, but they could hurt a user.
1. **Should a driver go on working after `start` has failed on its memory?** Issue 0125000001 and 0125000002. Call `fail_writes(after: 4)`, so that `driver = SavingDriver.start(spot)` fails and the desk still has its old driver, and then `restore()`. That driver lists both bags, and issues 0125000003, but after a restart `open` fails with `no_record`. If the desk also called `set_spot`, the record opens with no warning and without 0125000001, which then gets a second label. NOTES.md says that a failed start may have ended the old record. README.md says that no status changed, and neither says to stop using the old driver.
2. **Should `forget` always ask for a second look?** A print goes unconfirmed, the desk looks and sees nothing, and the label then comes out. The desk issues another bag before it calls `forget` or `forget_many`. That succeeds at once, and the bag gets a second label. README.md's only guard is the words "straight away".
3. **Should a change of stock that keeps the label length be noticed?** Calibrate 38-step labels with the chip at 26 and 2 steps to the decibel. Then load ones with the chip at 12 and 6 steps to the decibel, the first of them dead. Neither has a dead zone. The dead label is issued, and its number goes into the next one's chip.

Three limits that the owner has already settled behave as README.md says: starting replaces a record, a change that was refused halfway can show after a scramble, and a jammed label's chip still names its bag.

### What else was tried, with no bug found
- **Calibration,** on some 15 million drawn rolls, judging each spot from the simulator's physics. I varied the printer's power, missed replies, dead chips and every option. With the default options, the bug above was the only way to an unsafe spot. Extreme options and label lengths gave no panic.
- **A `SavingDriver`,** in 200,000 shifts of 150 calls, which mixed `issue`, `forget`, `forget_many` and `set_spot` with late and lost printer commands, jams, bad chips, memory faults, and cuts during calls and during opening. No bag was lost, came back or got two labels, and the record always opened.
- **Size.** Forgetting a full record, with repeats and 100,000 unknown numbers, takes 0.2 s of computing. A million bags on a `Driver` take 0.1 s.
- **README.md's examples,** from a program that imports the package, and the demo, with the lowest and highest numbers, repeats, bad arguments and 50,000 bags.

### What's called proved
In a scratch copy, `stet prove` passed with all seven of these slips, so README.md now says less.
- `SavingDriver.list` leaves out a bag, and `open` ignores `max_labels`.
- Forgetting one bag also writes over the calibration's block, and issuing one drops the repairs that were waiting.
- Opening takes an entry with both copies scrambled for an empty one, and a confirmed print is never saved as issued.
- `set_spot` loses track of a print that may be held up. The 155 tests pass with this slip too, though it could give a bag two labels. The committed code gets it right.

## 2027-01-09, second review, at afbfbaa
Two more bugs were found, by trying printers that keep to the port but don't behave just as the simulator does. Both use default options and stock within README.md's limits, and neither needs two dead chips. The driver is unchanged in both, and the printer is an edited copy of simulator.stet. Labels are counted from 0.

### Bug 1: if the field fades smoothly, a dead label is issued and its number goes into a neighbor's chip
**Input.** The simulator rounds the field's loss down to whole decibels, which a real field doesn't do. In a copy, take out that rounding, and keep the meter within 1 dB, as printer.stet asks:

```stet
// `loss` returns an F64, and ends with:
F64(distance.abs()) / F64(@model.steps_per_decibel) + if is_in_dead_zone { 40.0 } else { 0.0 }

// `is_awake` ends with:
is_alive and F64(min(power, @model.max_power) + label.sensitivity - @model.wake_power) >= @loss(index)

// `strength` gives any whole number within 1 dB, as it does now:
exact = -20.0 - 2.0 * @loss(index)
i8(@rng.between((exact - 1.0).ceil().to_int_clamped(-128, 127), (exact + 1.0).floor().to_int_clamped(-128, 127)))
```

Call `calibrate()` on this roll, and issue 0125000001 to 0125000007 at its spot.

```stet
Simulator.new(
  List.filled(5, Label {}) + [Label { defect: :dead }, Label { shift: 1 }] + List.filled(20, Label {}),
  Model { pitch: 36, chip_offset: 18, steps_per_decibel: 5, dead_zone: DeadZone { from: -25, to: -21 } },
)
```

**Right answer.** The roll is refused, or else label 5 is crossed out and 0125000006 goes on label 6. README.md promises that for a field that fades by a decibel every 1 to 6 steps, "even if the labels that it sampled were perfect". It doesn't ask for the field to fade in whole decibels. SPEC.md and rules 1 and 2 rule out what happened.

**What it did.** Calibration chose step 29, with a `min_strength` of -30, and every call succeeded. Label 5 is printed 0125000006, though its chip is dead. That number is in the chip of label 6, which is then crossed out.

It goes wrong with 984 of the seeds from 0 to 999, including 0, and with none on the bundled simulator. About one accepted stock in 6,000 did this when the sampled chips varied, and one in 35,000 when they were perfect. I saw it on labels of 21 to 62 steps, and also with fades such as 4.7 steps to the decibel and with dead zones only 6 dB deep.

### Bug 2: a label that's fed out during calibration isn't noticed, and the spot can then write a neighbor
**Input.** Someone presses the printer's feed button once while it calibrates. In a copy of the simulator, with its physics unchanged, begin the 22nd call of `move_to` with `_ = @mark(:blank)`. That call and every later one report the new `LabelId`, as the port asks. Call `calibrate()` on this roll, and issue 0125000001 at its spot.

```stet
Simulator.new(
  [Label {}, Label { defect: :dead }, Label { sensitivity: 2, shift: -2 }] + List.filled(20, Label {}),
  Model { pitch: 84, chip_offset: 57, steps_per_decibel: 6, dead_zone: DeadZone { from: 44, to: 48 } },
)
```

**Right answer.** Calibration fails with `PrinterFault.label_moved`, which printer.stet defines as "something else fed a label out while the driver was working on it", or it finds a safe spot. With no feed it finds one with each of 1,000 seeds (step 56 with seed 0), and the dead label is crossed out. Nothing in README.md says that a feed spoils a calibration, and rules 1 and 2 still apply.

**What it did.** Calibration succeeded, with step 16 and a `min_strength` of -37, and so did `issue`. Label 1 is printed 0125000001, though its chip is dead. The number is in the chip of label 0, which was fed out blank and hasn't been torn off.

It goes wrong with 606 of the seeds from 0 to 999, including 0, but on this stock and with seed 0 only for a feed at that moment. With a feed at a random moment and one dead chip among the first four, 123 of 200,000 drawn stocks got a spot that issues a dead label. With no dead chip there, none of 400,000 did.

### For the owner to decide
I saw each of these. The documents allow them, or put them down to the desk or the memory.
1. **Should one worn block stop the desk for good?** Issue three bags, forget the first, and have the memory refuse writes to block 2 alone. Every new bag then fails with `MemoryFault`, and after that so does forgetting another, though the rest of the memory works. A restart doesn't help, and wastes another label. `start` fails too, and ends the record. README.md says that wear isn't evened out, but not what it leads to.
2. **Should `open` notice that the memory has shrunk?** Issue ten bags, and then have `block_count` give 16 in place of 4,096, as a provider might if its file were cut short. The record opens with no warning and without the last three bags, and one of those then gets a second label. memory.stet says that the count never changes, but nothing checks it.
3. **Should `forget` ask for another look for each bag in doubt?** Two bags are in doubt, the desk looks, and the second one's label then comes out. `forget` of the first fails with `in_doubt`, but `forget` of the second then succeeds, and it gets a second label. `forget_many` guards against this. It's close to the first review's question 2.

### What else was tried, with no bug found
- **1.2 million drawn stocks on the bundled simulator,** judged for safety: calibrating in the middle of a roll, a dead chip in every sample, every other chip dead, a sample that's all at one extreme, other wake and maximum powers, chips up to 8 steps out of place with `max_shift` raised, and 6% to 15% of replies missed.
- **Rule 6,** on some 620,000 of those that had ample room. None was refused. Apart from the dead zone that README.md excepts, four wasted more than one good label in 80 bags. Each wasted two, with 14% or 15% of replies missed.
- **Edges:** a print in doubt on a roll's last label and then a new roll, memories of 2 to 5 blocks, and `stet release` of the package.

As the issue asked, I skipped the check of what README.md calls proved.
