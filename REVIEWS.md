# Reviews
## 2027-01-09, at 9e65cab
One bug was found.

### Bug: with two dead chips in a row, a label is issued whose number went into its neighbor's chip
**Input.** The stock and its chips are within README.md's limits, and all of calibration's options are the defaults. Call `calibrate()`, and then issue 0125000001 and 0125000002 at its spot, with either kind of driver. Labels are counted from 0.

```stet
dead = Label { defect: :dead }
good = List.filled(40, Label {})

// A. It goes wrong with seed 0, and with 123 of the seeds from 0 to 999.
Simulator.new(
  [Label {}, Label {}, Label { shift: 2 }, dead, dead, Label { shift: -2 }] + good,
  Model { pitch: 26, chip_offset: 18, steps_per_decibel: 4, dead_zone: DeadZone { from: 6, to: 10 } },
)

// B. It goes wrong with seed 25, and with 12 of those seeds.
Simulator.new(
  [Label { sensitivity: -2, shift: 2 }, dead, dead, Label { sensitivity: 2, shift: -2 }] + good,
  Model { pitch: 20, chip_offset: 7, dead_zone: DeadZone { from: -10, to: -6 } },
  seed: 25,
)
```

**Right answer.** Calibration refuses the roll, as it does with all the other seeds and with a perfect roll of either stock. Or else it finds a spot where no neighbor is loud enough, and the dead labels are crossed out. README.md promises one or the other within its limits, which allow dead chips. SPEC.md says that neighbors aren't touched, and that a label is issued only when its chip matches its printed number (rules 1 and 2 in NOTES.md).

**What it did.** Calibration accepted the roll, and both calls of `issue` succeeded, with no warning. The simulator counted 3 stray writes each time.
- A: the spot is step 5. Label 3 is printed 0125000002, though its chip is dead. The number is in the chip of label 2, which had just been crossed out.
- B: the spot is step 11. Label 2 is printed 0125000002, though its chip is dead. The number is in the chip of label 3, the next on the roll, which is then voided as `not_blank`.

The spot stays in use, so it happens again beside later dead chips. It's rare: I saw it only on labels of 20 to 36 steps, with a dead zone near the antenna and at least two dead chips among the first labels. With `power_margin: 0`, a few more such stocks got a spot where a neighbor is loud enough.

### For the owner to decide
I saw each of these. README.md or NOTES.md allows them, but they could hurt a user.
1. **Should a driver go on working after `start` has failed on its memory?** Issue 0125000001 and 0125000002. Call `fail_writes(after: 4)`, so that `driver = SavingDriver.start(spot)` fails and the desk still has its old driver, and then `restore()`. That driver lists both bags, and issues 0125000003, but after a restart `open` fails with `no_record`. If the desk also called `set_spot`, the record opens with no warning and without 0125000001, which then gets a second label. NOTES.md says that a failed start may have ended the old record. README.md says that no status changed, and neither says to stop using the old driver.
2. **Should `forget` always ask for a second look?** A print goes unconfirmed, the desk looks and sees nothing, and the label then comes out. The desk issues another bag before it calls `forget` or `forget_many`. That succeeds at once, and the bag gets a second label. README.md's only guard is the words "straight away".
3. **Should a change of stock that keeps the label length be noticed?** Calibrate 38-step labels with the chip at 26 and 2 steps to the decibel. Then load ones with the chip at 12 and 6 steps to the decibel, the first of them dead. Neither has a dead zone. The dead label is issued, and its number goes into the next one's chip.

Three limits that the owner has already settled behave as README.md says: starting replaces a record, a change that was refused halfway can show after a scramble, and a jammed label's chip still names its bag.

### What else was tried, with no bug found
- **Calibration,** on some 15 million drawn rolls, judging each spot from the simulator's physics. I varied the printer's power, missed replies, dead chips and every option. With the default options, the bug above was the only way to an unsafe spot. Extreme options and label lengths gave no panic.
- **A `SavingDriver`,** in 200,000 shifts of 150 calls, which mixed `issue`, `forget`, `forget_many` and `set_spot` with late and lost printer commands, jams, bad chips, memory faults, and cuts during calls and during opening. No bag was lost, came back or got two labels, and the record always opened.
- **Size.** Forgetting a full record, with repeats and 100,000 unknown numbers, takes 0.2 s of computing. A million bags on a `Driver` take 0.1 s.
- **README.md's examples,** from a program that imports the package, and the demo, with the lowest and highest numbers, repeats, bad arguments and 50,000 bags.

### What's called proved
In a scratch copy, `stet prove` passed with all seven of these slips, so README.md now says less.
- `SavingDriver.list` leaves out a bag, and `open` ignores `max_labels`.
- Forgetting one bag also writes over the calibration's block, and issuing one drops the repairs that were waiting.
- Opening takes an entry with both copies scrambled for an empty one, and a confirmed print is never saved as issued.
- `set_spot` loses track of a print that may be held up. The 155 tests pass with this slip too, though it could give a bag two labels. The committed code gets it right.
