# Notes
## Rules that must always hold
1. **No neighbor is written.** Writing a label never changes the chip in another. Each write goes to one chip, which was singled out by its factory identity.
2. **The chip matches the print.** A label is issued only when its own chip holds exactly the number that's printed on it.
3. **A spoiled label is never issued.** One that's partly written is crossed out, even after a restart. With a memory, one that the printer was told to cross out stays unusable across restarts too, until a new record is started. A restart after a failed or interrupted call may cost one good label, and any other costs none.
4. **No bag gets two labels,** however often the driver or the desk tries again, so long as the desk looks whenever it's told to. So a bag in doubt is forgotten only if the driver knows that its label was crossed out, or has told the desk to look again for that very bag when its label could no longer come out. No other call counts as that look. With a memory, this holds across restarts, until a new record is started.
5. **The driver writes from the safest place.** That's the middle of the widest region where exactly one chip answered at each position that calibration tried, leaving out any place where a neighbor could pass for the label's own chip. If there's no such region, it doesn't write at all. No label is written, printed or crossed out unless the printer reports the label length that was calibrated.
6. **Good stock isn't wasted.** Stock that has ample room to write isn't refused, unless dead chips leave no sample that can be judged, and its good labels aren't voided, except beside a dead zone that calibration stepped over. Tight stock may be refused, or waste labels. A bad roll can't make one bag use up labels or time without end.
7. **No bag is lost.** Wherever the power is cut, and however often, a bag whose label may have come out is still on record, unless the desk asked to forget it or to start a new record. No bag is dropped to make room: a full record refuses a new bag before any label is touched, and forgetting a bag frees its room for good.
8. **A record opens whole or not at all.** Once it has been started, and until the desk starts another in its place, power cuts alone never stop it from opening. If one block has been scrambled, opening gives the whole record, or refuses it as damaged. Opening never starts a record, and touches no label.
9. **What a call reports is what stays saved.** No cut undoes a call that has succeeded, and a call that can't save prints no bag's label and changes no status. A call that forgets several bags keeps this rule for each by itself: a named bag that isn't given back is gone for good, and every other bag keeps its status. These are the only exceptions:
   - A print that the printer has confirmed succeeds even if it can't be saved, and its bag may then come back in doubt.
   - A change whose write was cut short or went unanswered may show after a restart, so a change of calibration leaves the old one or the new. A change that was refused halfway may show if a block is then scrambled.
   - If starting is cut short or fails, the memory holds its old record whole, no record, or the new one.

## Other rules
- A bag's number is ten digits, and any ten will do. Leading zeros are printed.
- Of two safe regions that are as wide, calibration takes the one that needs less power, and then the earlier one.
- If a neighbor could pass at the widest region's middle, that one position comes off the map, and the widest region that's left is tried.
- A reply may be 6 dB fainter than the sample's faintest chip, or a decibel fainter than that chip was 4 steps from the spot if that allows more. Where a neighbor could be that loud, as little as 2 dB is allowed.
- If allowing for seven missed replies in a row would change the spot, calibration checks the sample for them, with eight tries at the top of each band. A tight stock may still be accepted one time, and refused or given another spot the next.
- If `positions` puts the map's columns over 2 steps apart, neighbors are taken to come closer, since a dead zone could hide one. More stock is then refused.
- After a jam in calibration, or if the printer doesn't answer, the paper is left where it is. If winding back fails, that fault is the one reported.
- If no sample gives a spot, the last one's reason is reported.
- A chip shows how loud a neighbor could be only if it fades toward both ends of its label, over more steps than a dead zone could cover, or if one that does shows that no neighbor is as loud. A sample with no such chip for one side is refused as having no safe region.
- Stock whose chips lie right at the labels' ends is refused, since nothing says which label owns one.
- A bag that's issued or in doubt is refused as that, whatever else is wrong. A change of label length is reported next, and a full record last.
- A weak chip gets more power, up to the top of the safe region. If a neighbor answers too, the power is lowered until only one chip does.
- A printer that doesn't answer stops the call. That wastes one label if writing had begun, and otherwise none.
- A label's seal isn't cleared before its cross if its chip has died, or after a printer fault, a memory fault, a power cut or an unconfirmed print.
- A bag is saved as in doubt once its chip is written, just before the printer is told to print. So a cut between those two brings it back in doubt, though nothing was printed.
- A memory that fails during a bag may waste that one label. Until the memory works again, or the desk restarts, no other label is touched.
- If a cross wasn't confirmed, a restart may cost a good label until the next bag has been issued, even if other calls have succeeded since, or the calibration has changed.
- After a save has failed, every call that saves first repairs what that one left, and fails if it can't. That includes forgetting a bag that has no status, but not `forget_many` with no numbers.
- Opening succeeds even if the memory refuses its repairs. The next call that saves makes them.
- Forgetting any bag in doubt first deals with a print that may be held up, even another bag's. If it's too late to cross that out, the call fails as in doubt, even for a bag that needed no look. It may also cross the label out and then fail to save.
- `forget_many` takes the bags in order of number. A printer that fails for one bag in doubt is tried again for the next.
- Remembering a new bag is refused when the record is full.
- A record doesn't include `max_labels`, which is given each time that it's opened.
