# Notes

## Open questions
None.

## Rules that must always hold
README.md explains the words load, group, stray and conflict.

1. A disk is certified only when it was scanned at destruction, or its entire group was accounted for. One whose whole group was accounted for is certified, whatever happened to other groups.
2. One missing disk puts every unscanned member of its group in doubt. An auditor is shown every disk that the shortfall could involve, and the handoffs between which it happened.
3. The number missing is exact. It's never the number in doubt, and no loss is counted twice.
4. No disk drops out of the records, and no record is changed or removed. A strike, a restoration, a correction and a rescan are each a further record, and a correction keeps the number that the disk had. Asking for a certificate changes no record and no status.
5. Each record is made by someone whose job it is. Nobody who counts or rescans a bin is told what it should hold.
6. After a restoration or a correction, every status, and every number missing or in doubt, is what it would have been had the slip never been made, and each rescan had found the same disks.
7. A stray explains one extra disk at its load's handoffs, but only where it could have been. If it's one of our disks, it explains no count from before it was scanned in. It explains none at all if a standing report on a bin that was shredded earlier also read it, unless a rescan found it in between.
8. A disk that a rescan finds is certified only by what happens after that rescan. A disk of a rescanned load that no rescan has found and no standing report has read is in doubt, and is counted as missing exactly once.
9. Every disk that ever belonged in a bin is in its certificate's `serials` or `taken_by_rescan`, and never both. A certificate names no disk twice, and `disks` is the number that it names.
10. How busy the server is changes no status, within the limits that README.md gives.

## Other rules
### Bins and scans
- A label names one filling of a bin, and is never used again. A container that comes back gets a new one.
- Serial numbers are compared without regard to case, and shown in capitals. Labels are compared exactly.
- Scanning a disk again into the same open bin does nothing. If any disk of a scan is in another bin, the whole scan is refused. That includes one that was scanned into this bin, and that a rescan has since found.
- A scan is never taken back.
- A merge is final. It empties sealed bins into a new bin, which is then sealed, so merging one bin gives it a new label. A bin is never split, though a rescan can find its disks in another.

### Counts
- Counts are taken to have happened in the order that they arrive. So a bin's handoffs have to be recorded before it's merged or shredded.
- A short handoff puts its group in doubt at once, before anything is shredded.
- Any contractor may report on any sealed bin. It's shredded whole, in one report, whose total includes the disks that were read. A serial number that's listed twice counts once.
- A bin was shredded at its first report, even if that has been struck and replaced. If it has been restored, it's the first report since then.
- A count that's too high cancels no other bin's shortfall, and clears no earlier one. If a load's strays can't explain all of its extra disks, each handoff that's too high is a conflict.
- While a conflict stands, the number missing takes each short count at its word, as far as the readings allow.
- The handoffs to examine are the short one and the last count before it, in each merged bin that could have lost a disk. If the load has a stray, a disk that was read elsewhere or a conflict, they're all of the group's handoffs up to the short one. For a conflict, they're all of the load's.

### Strays
- A stray doesn't count toward its bin's total.
- A stray that's one of our disks is certified, and explains its own bin's earliest shortfall. If that bin was shredded with no shortfall, its total was false, and its unscanned disks go from destroyed to in doubt.
- Such a disk isn't expected at any handoff after the bin that it was read in was shredded. A later handoff that still includes it is too high.
- A missing disk that turns up is sent to the shredder in a sealed bin with nothing scanned into it, where the contractor has to read it.
- A disk that two reports read stays certified, but the report on its own load is then a conflict, until one of the two is struck.
- A serial number that's first scanned in after the bin was shredded isn't the disk that was read. The reading doesn't certify it, and goes on explaining an extra disk, like a stray that's never scanned in.

### Strikes and corrections
- A struck count is treated as never made, and a strike is final. Once a report is struck it certifies nothing, and its bin takes a new report or a restoration, and nothing else.
- A disk's serial number can be corrected to one that no disk now has, whatever state its bin is in, and again or back. It's the same disk, with the same bin and time of scan. Every report, earlier or later, is judged as if it had been scanned with the new number.
- A corrected disk's old number is free to be scanned. Looking up a number that no disk now has finds the disk that last had it.

### Rescans
- Every load is judged as if a rescanned bin had been shredded at that moment, with just the listed disks in it, all of them read. So the rules on a report's strays, shortfall and conflicts go for a rescan too.
- A rescan's new bin is sealed, and holds just the disks listed, whichever bins they were meant to be in. Each number has to be one that a disk has now. The old bin takes nothing more, and can't be restored, but its load's handoffs can still be struck.
- Each disk that a rescan finds leaves its old groups, and is judged from then on as if it had first been scanned into the new bin, at that moment. So as a stray, it explains only later handoffs.
- A discrepancy of a rescanned load stays listed while its count is short or in conflict, even with no disk left in doubt.
- A report doesn't certify a disk that a rescan found after the report's bin was shredded, even if the report is replaced later. If it read that disk, the disk was read twice, in the load that it belonged to when that bin was shredded.
- A rescan names disks, and a later correction doesn't change which, even if two disks had each other's numbers. The one that was really there is then in doubt until another rescan finds it, or a report reads it. A rescan's strays are shown by the numbers that they have now.
- A found disk's `bins` are those that it belonged in up to the rescan, and then the new bin. They leave out a bin that it was only a stray in, and one that its old bin was merged into afterward.

### Certificates
- A listed discrepancy holds up a certificate only if it puts one of that bin's own disks in doubt. A rescan isn't a report, so a rescanned load's bins never have one.
- A disk that a rescan has found goes with its new bin, and its status doesn't hold up its old bin's certificate. It's also listed as taken by a bin that the old one is merged into, even afterward, unless the new one is merged into that too.

### Accounts
- A request that had begun when its token was replaced may still be saved, for up to 30 seconds.
