# Notes
## Open questions
- **How little room still counts as a safe place?** Calibration wants 3 dB of power to spare each way, and a chip that's clearly fainter at its label's ends. About one drawn stock in twelve is refused as `chip_at_edge` for lack of the second, though it could be written safely. `Options { strength_tolerance: 2 }` accepts those, but is a weaker check that a dead label hasn't adopted a neighbor. Stock that's safe only while the dead zone covers a neighbor exactly is refused too, since a sample can't show whether its own chips are in place. The other way round, about one accepted stock in 8,000 has so little room that a tenth to a third of its good labels are voided.
- **Should calibration try every step of a long label?** On labels over 64 steps it tries every other one, and can step over a dead zone that's one step wide. If the spot is beside it, about one good label in five is voided. `Options { positions: 128 }` avoids that, but doubles the time and may move the spot.
- **May a crossed-out label's chip still name its bag?** It does after a print that jammed or wasn't confirmed, so two chips answer for the bag until that label is thrown away. The driver could clear the seal first, but it would then have to write to a label that the printer had already been told to print.

## Rules that must always hold
1. Writing my label never changes the chip in another label. Each write goes to one chip, which was singled out by its factory identity.
2. A label is issued only when its own chip holds exactly the number that's printed on it.
3. A partly written label is crossed out, and never issued.
4. No bag gets two issued labels, however often the driver or the desk tries again.
5. The driver writes from the middle of the widest region where exactly one chip answers, and doesn't write at all if there's no such region. A place where a neighbor could pass for the label's own chip is no part of one.
6. Stock that has a safe place to write isn't refused, a good label isn't wasted, and a bad roll can't make one bag use up labels or time without end.
7. No label is written, printed or crossed out unless the printer reports the label length that was calibrated.

## Other rules
- A bag's number is ten digits, and any ten will do. Leading zeros are printed.
- Of two safe regions that are as wide, calibration takes the one that needs less power, and then the earlier one.
- If a neighbor could pass at the widest region's middle, that one position comes off the map, and the widest region that's left is tried.
- A reply may be 6 dB fainter than the sample's faintest chip, or a decibel fainter than that chip was 4 steps from the spot if that allows more. Where a neighbor could be that loud, as little as 2 dB is allowed.
- If allowing for seven missed replies in a row would change the spot, calibration checks the sample for them, with eight tries at the top of each band. A tight stock may still be accepted one time, and refused or given another spot the next.
- If `positions` puts the map's columns over 2 steps apart, neighbors are taken to come closer, since a dead zone could hide one. More stock is then refused.
- If the roll runs out during calibration, the paper is wound back. After a jam, or if the printer doesn't answer, it's left where it is.
- One dead chip among the three sample labels is allowed. If a sample gives no spot, the next three labels are tried, up to nine labels in all, and the last sample's reason is reported.
- Stock whose chips lie right at the labels' ends is refused, since nothing says which label owns one.
- A weak chip gets more power, but never more than the top of the safe region. If a neighbor answers too, the power is lowered until only one chip does.
- A printer that doesn't answer stops the call. That wastes one label if writing had begun, and otherwise none.
- Before it crosses out a label that it may have sealed, the driver tries to clear the seal. It can't if the chip has died, and doesn't after a printer fault or an unconfirmed print, so a crossed-out label's chip may still name its bag. Throw those labels away.
