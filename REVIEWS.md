# Reviews

## 2027-01-09, of commit c93372d
One bug, a passing timeout. No status, number or certificate went against SPEC.md or NOTES.md, and nothing was lost.

### The bug: a large shortfall's list of disks times out
Input, all through the API, on Postgres 15 with autovacuum on:
1. On an empty database, fill 60 bins with 5 disks each, and hand each off as 5. Rescan every fourth with all 5, and shred the rest as 5 with 2 read.
2. Wait until autovacuum has analyzed `found_disk`, which takes up to a minute.
3. Fill C with 100,000 disks, and rescan it into D with all of them. Shred D as 99,999, with 50,000 read.
4. At once, ask for `GET /discrepancies/:id/disks`, with that report's id.

The right answer is the first page of the 50,000 disks in doubt. SPEC.md gives auditors that group, and README.md allows reports and rescans of this size.

The program gave 504 `the request took too long` after 30 s, and again with `?limit=1`. After autovacuum's next run, a minute later, the same request took 0.25 s. It was seen in three runs with autovacuum on. It wasn't seen with 1.3 million disks already on record. With autovacuum off, and one disk on record at the last analysis, the list for a short handoff of 100,000 took 14 s with no rescan.

### For the owner to decide
Each was seen on the running server, and follows from README.md or NOTES.md. Bins A and B hold A1 to A3 and B1 to B3, unless it says otherwise.

A certificate can name a lost disk:
1. **A low count takes the blame for another bin's loss.** A is miscounted as 2, A and B are merged, and B1 is lost. The load is shredded as 5. A is in doubt, and B's certificate names B1. One honest slip is enough, and the certificate doesn't say that its load was short.
2. **A misread number clears a loss.** A loses A3, and is shredded as 2. B is shredded as 3, with one of its disks misread as A3. A's certificate names A3, and B is in doubt instead.
3. **A total or a correction is taken on trust.** A loses A3, and is shredded as 3. Its certificate names A3. If the report read A1, A2 and a stranger Z9, an auditor who corrects A3 to Z9 gets a certificate too.

A certificate can mislead the team that filled the bin:

4. **It silently leaves out a disk that a rescan took, even one that's then lost.** A holds A1 and A2. A rescan of another bin finds A1, and its new bin H is shredded without it. A is shredded as 1. A's certificate is given, and names only A2, while `GET /disks?bin=A` shows A1 in doubt. A rescan that falsely lists a lost disk frees a certificate in the same way.
5. **A destroyed disk can be on no certificate.** A is rescanned into H with A1 and A2, and H is shredded. A3 turns up, and is read in an empty bin W, as NOTES.md prescribes. All three are destroyed, but A gives `not_shredded`, H names A1 and A2, and W names none.
6. **It can cite a report that didn't destroy the disk.** A is shredded as 2, and A3 is later read in W. A's certificate names three disks, and cites only the report of 2. This is the open question in NOTES.md.

Records that disagree with each other, or with what happened:

7. **A disk is read twice, and nothing is listed.** A1 is in an open bin, and two other bins' reports read it. It's destroyed, with no discrepancy until its own load is reported on. A technician who then scans it into its bin again gets 200, and it stays destroyed.
8. **A stray that's scanned in after it was shredded raises nothing.** A is handed off as 4, and shredded as 4 with X read. X is then scanned into B. X waits, A keeps its certificate, and nothing is listed.
9. **A disk that moves within a load is reported missing.** A and B are honestly counted as 2 and 4, merged, and shredded as 6. All are in doubt, and 1 is missing, until those true counts are struck.
10. **A disk that's scanned twice, once mistyped, is missing.** K0 and KO are one disk, and its bin is shredded as 1 with K0 read. KO can't be corrected to K0, or taken back, so the bin gets no certificate.

### What was tried
- 1000 random histories of scans, merges, handoffs, reports, rescans, strikes, restorations and corrections, four at a time on the built server. Each status, discrepancy, paged group, list of strays and certificate matched a separate model that works from the whole history.
- Odd serial numbers, labels, text, numbers and paging. A serial number's slashes have to be sent as `%2F`. Like `a/../b`, the numbers `a\..\b` and `a/..;/b` can't be looked up by path.
- Strangers and each role asking for a certificate, and retries with an `Idempotency-Key`, across a restart too.
- 5500 certificates from a second copy of the server, while the report was struck and replaced 400 times. Five reports of 100,000 at once, and `kill -9` during another, which was then retried.
- A scan, a rescan and a report of 290,000 disks, a load of 30,000 bins, a report that bears on 100,000 loads, merges 1200 deep, and 1.4 million disks on record. No such request took over 11 s.
