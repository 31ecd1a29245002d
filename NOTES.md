# Notes
## Open questions
- After a restart, should `forget` read the current label's chip, and cross the label out if it names the bag? Today it only asks for another look, since the port lets no print happen after a later answer. A label that was printed as it jammed stays in the printer until the next `issue`, and could be fed out by hand. README.md has this among its limits.

## Rules that must always hold
1. Writing my label never changes the chip in another label. Each write goes to one chip, which was singled out by its factory identity.
2. A label is issued only when its own chip holds exactly the number that's printed on it.
3. A partly written label is crossed out, and never issued, even after a restart.
4. No bag gets two issued labels, however often the driver or the desk tries again, so long as the desk looks whenever it's told to. With a memory, that holds across restarts, until a new record is started.
5. The driver writes from the middle of the widest region where exactly one chip answered at each position that calibration tried, and doesn't write at all if there's no such region. A place where a neighbor could pass for the label's own chip is no part of one.
6. Stock that has ample room to write isn't refused, unless dead chips leave no sample that can be judged, and its good labels aren't wasted, except beside a dead zone that calibration stepped over. Tight stock may be refused, or waste labels. A bad roll can't make one bag use up labels or time without end.
7. No label is written, printed or crossed out unless the printer reports the label length that was calibrated.
8. Wherever the power is cut, and however often, a bag whose label may have come out is still on record, unless the desk asked to forget it or to start a new record.
9. Power cuts alone never stop a record from opening, once it has been started and until the desk starts another. Starting replaces any record.
10. No cut undoes a call that has succeeded, except that a bag whose confirmed print couldn't be saved may come back in doubt. A cut during a change of calibration leaves the old one or the new.
11. A call that can't save prints no bag's label and changes no status, though an unanswered write may show after a restart, and so may a change that was refused halfway, if a block is then scrambled. A print that the printer has confirmed succeeds anyway, and starting may already have ended the old record.
12. If one block has been scrambled, opening gives the whole record, perhaps with a change that was refused halfway, or refuses it as damaged. Opening never starts a record, and touches no label.
13. No bag is dropped to make room. A full record refuses a new bag before any label is touched, and forgetting a bag frees its room for good.
14. When several bags are forgotten in one call, a bag that wasn't named keeps its status, and so does one that's given back. Rules 10 and 11 hold for each bag by itself, so a cut or a failing memory may leave only some forgotten.
15. A bag that was named in that call and isn't given back has no status, and a restart doesn't bring it back.
16. Unless the driver knows that its label was crossed out, a bag in doubt is forgotten only after the desk has been told to look again for that very bag, when its label could no longer come out. No other call counts as that look.
17. With a memory, a label that the printer was told to cross out is never issued, even after a restart, until a new record is started. A restart after a failed or interrupted call may cost one good label, and any other costs none.

## Other rules
- A bag's number is ten digits, and any ten will do. Leading zeros are printed.
- Of two safe regions that are as wide, calibration takes the one that needs less power, and then the earlier one.
- If a neighbor could pass at the widest region's middle, that one position comes off the map, and the widest region that's left is tried.
- A reply may be 6 dB fainter than the sample's faintest chip, or a decibel fainter than that chip was 4 steps from the spot if that allows more. Where a neighbor could be that loud, as little as 2 dB is allowed.
- If allowing for seven missed replies in a row would change the spot, calibration checks the sample for them, with eight tries at the top of each band. A tight stock may still be accepted one time, and refused or given another spot the next.
- If `positions` puts the map's columns over 2 steps apart, neighbors are taken to come closer, since a dead zone could hide one. More stock is then refused.
- If the roll runs out or a label is fed out during calibration, the paper is wound back. After a jam, or if the printer doesn't answer, it's left where it is. If winding back fails, that fault is the one reported.
- One dead chip among the three sample labels is allowed. If a sample gives no spot, the next three labels are tried, up to nine labels in all, and the last sample's reason is reported.
- A chip shows how loud a neighbor could be only if it fades toward both ends of its label, over more steps than a dead zone could cover, or if one that does shows that no neighbor is as loud. A sample with no such chip for one side is refused as having no safe region.
- Stock whose chips lie right at the labels' ends is refused, since nothing says which label owns one.
- A weak chip gets more power, but never more than the top of the safe region. If a neighbor answers too, the power is lowered until only one chip does.
- A printer that doesn't answer stops the call. That wastes one label if writing had begun, and otherwise none.
- Before it crosses out a label that it may have sealed, the driver tries to clear the seal. It can't if the chip has died, and doesn't after a printer fault, a memory fault, a power cut or an unconfirmed print.
- A bag is saved as in doubt once its chip is written, just before the printer is told to print. So a cut between those two brings it back in doubt, though nothing was printed.
- A memory that fails during a bag may waste that one label, and a bad label isn't crossed out unless that can be saved first. Until the memory works again, or the desk restarts, no other label is touched.
- If a cross wasn't confirmed, a restart may cost a good label until the next bag has been issued, even if other calls have succeeded since.
- After a save has failed, every call that saves first repairs what that one left, and fails if it can't. That includes forgetting a bag that has no status.
- Opening succeeds even if the memory refuses its repairs. The next call that saves makes them.
- Forgetting a bag in doubt may cross out its label and then fail to save. The bag is still in doubt.
- A call that forgets several bags takes them in order of number. A printer that fails for one bag in doubt is tried again for the next.
- Forgetting any bag in doubt first deals with a print that may be held up, even another bag's. If it's too late to cross that out, the call fails as in doubt, even for a bag that needed no look.
- Once the memory has failed, a call that forgets several bags gives back every later number, even one with no status, since an unanswered write could bring that bag back. With no numbers, it doesn't use the memory at all.
- Remembering a new bag is refused when the record is full.
- If starting is cut short or fails, the memory holds its old record whole, no record, or the new one.
- A record doesn't include `max_labels`, which is given each time that it's opened.
