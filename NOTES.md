# Notes

## Open questions
None.

## Rules that must always hold
1. A disk is certified only when it was scanned at destruction, or its entire group was accounted for.
2. One missing disk puts every unscanned member of its group in doubt.
3. The number missing is exact. It's never the number in doubt, and no loss is counted twice.
4. A disk whose whole group was accounted for is certified, whatever happened to other groups.
5. An auditor is shown every disk that a shortfall could involve, and the handoffs between which it happened.
6. No disk drops out of the records, and no record is changed or removed. A correction is a further record, which keeps the number that the disk had.
7. Each record is made by someone whose job it is, and nobody who counts is told what to expect.
8. A restoration or a correction stays on record, and removes no disk and no record.
9. After one, every status, and every number missing or in doubt, is what it would have been had the slip never been made, and each rescan had found the same disks.
10. A stray never explains a count that was made before it was scanned in.
11. A disk that a rescan finds is certified only by what happens after that rescan.
12. A disk of a rescanned load that no rescan has found and no standing report has read is in doubt, and is counted as missing exactly once.
13. A rescan removes no disk and no record, and tells the technician nothing of what the bin should have held.
14. Asking for a certificate changes no record and no status.
15. A certificate names no disk twice, and `disks` is the number that it names.
16. A disk that an earlier report read, and no rescan has found since, never explains another load's extra disk.
17. Every disk that ever belonged in a bin is in its certificate's `serials` or `taken_by_rescan`, and never both.
18. How busy the server is changes no status, within the limits that README.md gives.

## Other rules
A load is a bin and all the bins that were merged into it.
- Only auditors read, and any contractor may report on any sealed bin.
- A scan is never taken back, and a merge is final.
- A label names one filling of a bin, and is never used again. A container that comes back gets a new one.
- Serial numbers are compared without regard to case, and shown in capitals. Labels are compared exactly. A serial number with `.` or `..` as a part between slashes can't be looked up by its path, and is only found in lists.
- Scanning a disk again into the same open bin does nothing. If any disk of a scan is in another bin, the whole scan is refused. That includes one that was scanned into this bin, and that a rescan has since found.
- A merge empties sealed bins into a new bin, which is then sealed. Merging one bin gives it a new label. A bin is never split, though a rescan can find its disks in another.
- Counts are taken to have happened in the order that they arrive. So a bin's handoffs have to be recorded before it's merged or shredded.
- A group is the disks that were in the bin when it was counted.
- A short handoff puts its group in doubt at once, before anything is shredded.
- A count that's too high, unless strays explain it, is a conflict. It cancels no other bin's shortfall, and clears no earlier one.
- A bin is shredded whole, in one report. Its total includes the disks that were read, and a serial number that's listed twice counts once.
- A bin was shredded at its first report, even if that has been struck and replaced. If it has been restored, it's the first report since then.
- A stray is a serial number in a report that wasn't scanned into that bin or one that was merged into it. It doesn't count toward the bin's total, and it explains one extra disk at the bin's handoffs. If it's one of our disks, that's only at those recorded after it was scanned in. And it's at none if a standing report on a bin that was shredded earlier also read it, unless a rescan found it in between.
- If a load's strays can't explain all of its extra disks, each handoff that's too high is a conflict.
- A stray that's one of our disks is certified, and explains its own bin's earliest shortfall. If that bin was shredded with no shortfall, its total was false, and its unscanned disks go from destroyed to in doubt.
- Such a disk isn't expected at any handoff after the bin that it was read in was shredded. A later handoff that still includes it is too high.
- A missing disk that turns up is sent to the shredder in a sealed bin with nothing scanned into it, where the contractor has to read it.
- A disk that two reports read stays certified, but the report on its own load is then a conflict, until one of the two is struck.
- A serial number that's first scanned in after the bin was shredded isn't the disk that was read. The reading doesn't certify it, and goes on explaining an extra disk, like a stray that's never scanned in.
- A count that's lower than the number of its disks that were later read is a conflict, like one that's too high. A conflict puts all the unscanned disks of its load in doubt. While it stands, the number missing takes each short count at its word, as far as the readings allow.
- The handoffs to examine are the short one and the last count before it, in each merged bin that could have lost a disk. If the load has a stray, a disk that was read elsewhere or a conflict, they're all of the group's handoffs up to the short one. For a conflict, they're all of the load's.
- A struck count stays on record, and is treated as never made. A strike is final. Once a report is struck it certifies nothing, and its bin takes a new report or a restoration, and nothing else.
- An auditor can restore a shredded bin once all of its reports are struck. It's then sealed again.
- An auditor can correct a disk's serial number to one that no disk now has, whatever state its bin is in, and again or back. It stays the same disk, in the same bin, scanned at the same time. Every report, earlier or later, is judged as if it had been scanned with the new number.
- A corrected disk's old number is free to be scanned. Looking up a number that no disk now has finds the disk that last had it.
- A technician can rescan a sealed bin into a new one, which is then sealed and holds just the disks listed, whichever bins they were meant to be in. Each number has to be one that a disk has now. The old bin takes nothing more, and a rescan can't be struck or its bin restored. Its load's handoffs can still be struck.
- Every load is judged as if the rescanned bin had been shredded at that moment, with just the listed disks in it, all of them read. So what's said above of a report's strays, shortfall and conflicts goes for a rescan too.
- But a rescan certifies nothing. Each disk that it finds leaves its old groups, and is judged from then on as if it had first been scanned into the new bin, at that moment. So as a stray, it explains only later handoffs. The new bin starts a new load.
- A discrepancy of a rescanned load stays listed while its count is short or in conflict, even with no disk left in doubt.
- A report doesn't certify a disk that a rescan found after the report's bin was shredded, even if the report is replaced later. If it read that disk, the disk was read twice, in the load that it belonged to when that bin was shredded.
- A rescan names disks, and a later correction doesn't change which, even if two disks had each other's numbers. The one that was really there is then in doubt until another rescan finds it, or a report reads it. A rescan's strays are shown by the numbers that they have now.
- A found disk's `bins` are those that it belonged in up to the rescan, and then the new bin. They leave out a bin that it was only a stray in, and one that its old bin was merged into afterward.
- A bin has a certificate while its load has a standing report and none of its own disks is in doubt, whatever discrepancies are listed. A rescan isn't a report, so a rescanned load's bins never have one.
- A certificate's disks are those that now belong in the bin, or in one that was merged into it. So a disk that a rescan has found goes with its new bin. Its old bin's certificate lists it as taken, and isn't held up by its status. So does that of a bin that the old one is merged into, even afterward, unless the new one is merged into it too.
- A request that had begun when its token was replaced may still be saved, for up to 30 seconds.
