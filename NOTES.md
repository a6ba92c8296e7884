# Notes

## Open questions
- **What is a disk's group after a merge?** We take it to be the disks that were in a bin when it was counted. So if a bin comes up short, is merged with a good one, and every later count matches, the good bin's disks are certified. That trusts the earlier count. If it was too low by mistake, or because a disk had moved to the other bin, it takes the blame for a disk that the other bin really lost, and that disk is certified. That's so even if the other bin was never counted by itself. The stricter reading would doubt the whole merged bin.
- **Does a surplus in one bin cancel a shortfall in another of the same load?** We say no. Bins of 3 and 3 that are counted as 2 and 4, merged, and shredded as 6 could have had a disk moved, or one lost and a stranger added. So all six are in doubt and 1 is reported missing, though perhaps none is, until an auditor strikes those counts.
- **Does a later, fuller count clear a shortfall?** We say no, since the extra disk could be any disk. The doubt stays until the missing disk's serial number is read at a shredder, or an auditor strikes the mistaken count.
- **What does a count that's too high mean?** The spec only speaks of short ones. A disk that nobody scanned in could stand in for a lost one, so we record the count, and doubt every unscanned disk that shares a bin with it, then or later.
- **Can a scan be taken back?** We say no, so that no disk can be dropped quietly. So a mistyped serial number shows as a missing disk for good. The owner may want auditors to be able to strike a scan.
- **Can a report on the wrong bin, or a mistaken merge, be taken back?** We say no. The report can be struck, but its bin stays shredded, so that bin's real handoffs and merges are refused from then on. If it's really merged, the merged bin's total is too high and is a conflict. The owner may want a strike to be able to return a bin to sealed.
- **Must a stray have been able to be there?** We don't ask. Any stray explains one extra disk at any of its load's handoffs, even one that was only scanned in after that handoff. If the extra disk was really another, which then took a lost one's place, the lost disk is certified. The stricter reading would keep the conflict until an auditor strikes the count.
- **Who may read the findings, and report on a bin?** Only auditors read. Any contractor's account may report on any sealed bin, and by listing serial numbers can certify any disk, or put another load in doubt.

## Rules that must always hold
1. A disk is certified only when it was scanned at destruction, or its entire group was accounted for.
2. One missing disk puts every unscanned member of its group in doubt.
3. The number missing is exact. It's never the number in doubt, and no loss is counted twice.
4. A disk whose whole group was accounted for is certified, whatever happened to other groups.
5. An auditor is shown every disk that a shortfall could involve, and the handoffs between which it happened.
6. No disk drops out of the records, and no record is changed or removed.
7. Each record is made by someone whose job it is, and nobody who counts is told what to expect.

## Other rules
A load is a bin and all the bins that were merged into it.
- A label names one filling of a bin, and is never used again. A container that comes back gets a new one.
- Serial numbers are compared without regard to case, and shown in capitals. Labels are compared exactly. A serial number with `.` or `..` as a part between slashes can't be looked up by its path, and is only found in lists.
- Scanning a disk again into the same open bin does nothing. If any disk of a scan is in another bin, the whole scan is refused.
- A merge empties sealed bins into a new bin, which is then sealed. Merging one bin gives it a new label. A bin is never split.
- Counts are taken to have happened in the order that they arrive, and bear the time of arrival. So a bin's handoffs have to be recorded before it's merged or shredded.
- A short handoff puts its group in doubt at once, before anything is shredded.
- A bin is shredded whole, in one report. Its total includes the disks that were read, and a serial number that's listed twice counts once.
- A stray is a serial number in a report that wasn't scanned into that bin or one that was merged into it. It doesn't count toward the bin's total, and it explains one extra disk at the bin's handoffs.
- A stray that's one of our disks is certified, and explains its own bin's earliest shortfall. If that bin was shredded with no shortfall, its total was false, and its unscanned disks go from destroyed to in doubt.
- Such a disk isn't expected at any handoff after the first report on the bin that it was read in. A later handoff that still includes it is too high.
- A missing disk that turns up is sent to the shredder in a sealed bin with nothing scanned into it, where the contractor has to read it.
- A disk that two reports read stays certified, but the report on its own load is then a conflict, until one of the two is struck.
- A reading doesn't certify a disk that's scanned in afterward.
- A count that's lower than the number of its disks that were later read is a conflict, like one that's too high. A conflict puts all the unscanned disks of its load in doubt. While it stands, the number missing takes each short count at its word, as far as the readings allow.
- The handoffs to examine are the short one and the last count before it, in each merged bin that could have lost a disk. If the load has a stray, a disk that was read elsewhere or a conflict, they're all of the group's handoffs up to the short one. For a conflict, they're all of the load's.
- A struck count stays on record, and is treated as never made. A strike is final. Once a report is struck it certifies nothing, and its bin takes a new report and nothing else.
- A request that had begun when its token was replaced may still be saved, for up to 30 seconds.
