# Reviews

## 2027-01-09, of commit c93372d
One bug, a passing timeout. No status, number or certificate went against SPEC.md or NOTES.md, and nothing was lost.

### The bug: a large shortfall's list of disks times out
Input, all through the API, on Postgres 15 with autovacuum on:
1. On an empty database, fill 60 bins with 5 disks each, and hand each off as 5. Rescan every fourth with all 5, and shred the rest as 5 with 2 read.
2. Wait until autovacuum has analyzed `found_disk`, which takes up to a minute.
3. Fill C with 100,000 disks, and rescan it into D with all of them. Shred D as 99,999, with 50,000 read.
4. At once, ask for `GET /discrepancies/:id/disks`, with that report's id.

The right answer is the first page of the 50,000 disks in doubt. SPEC.md gives auditors that group, and README.md allows reports and rescans of this size.

The program gave 504 `the request took too long` after 30 s, and again with `?limit=1`. After autovacuum's next run, a minute later, the same request took 0.25 s. It was seen in three runs with autovacuum on. It wasn't seen with 1.3 million disks already on record. With autovacuum off, and one disk on record at the last analysis, the list for a short handoff of 100,000 took 14 s with no rescan.

### For the owner to decide
Each was seen on the running server, and follows from README.md or NOTES.md. Bins A and B hold A1 to A3 and B1 to B3, unless it says otherwise.

A certificate can name a lost disk:
1. **A low count takes the blame for another bin's loss.** A is miscounted as 2, A and B are merged, and B1 is lost. The load is shredded as 5. A is in doubt, and B's certificate names B1. One honest slip is enough, and the certificate doesn't say that its load was short.
2. **A misread number clears a loss.** A loses A3, and is shredded as 2. B is shredded as 3, with one of its disks misread as A3. A's certificate names A3, and B is in doubt instead.
3. **A total or a correction is taken on trust.** A loses A3, and is shredded as 3. Its certificate names A3. If the report read A1, A2 and a stranger Z9, an auditor who corrects A3 to Z9 gets a certificate too.

A certificate can mislead the team that filled the bin:

4. **It silently leaves out a disk that a rescan took, even one that's then lost.** A holds A1 and A2. A rescan of another bin finds A1, and its new bin H is shredded without it. A is shredded as 1. A's certificate is given, and names only A2, while `GET /disks?bin=A` shows A1 in doubt. A rescan that falsely lists a lost disk frees a certificate in the same way.
5. **A destroyed disk can be on no certificate.** A is rescanned into H with A1 and A2, and H is shredded. A3 turns up, and is read in an empty bin W, as NOTES.md prescribes. All three are destroyed, but A gives `not_shredded`, H names A1 and A2, and W names none.
6. **It can cite a report that didn't destroy the disk.** A is shredded as 2, and A3 is later read in W. A's certificate names three disks, and cites only the report of 2. This is the open question in NOTES.md.

Records that disagree with each other, or with what happened:

7. **A disk is read twice, and nothing is listed.** A1 is in an open bin, and two other bins' reports read it. It's destroyed, with no discrepancy until its own load is reported on. A technician who then scans it into its bin again gets 200, and it stays destroyed.
8. **A stray that's scanned in after it was shredded raises nothing.** A is handed off as 4, and shredded as 4 with X read. X is then scanned into B. X waits, A keeps its certificate, and nothing is listed.
9. **A disk that moves within a load is reported missing.** A and B are honestly counted as 2 and 4, merged, and shredded as 6. All are in doubt, and 1 is missing, until those true counts are struck.
10. **A disk that's scanned twice, once mistyped, is missing.** K0 and KO are one disk, and its bin is shredded as 1 with K0 read. KO can't be corrected to K0, or taken back, so the bin gets no certificate.

### What was tried
- 1000 random histories of scans, merges, handoffs, reports, rescans, strikes, restorations and corrections, four at a time on the built server. Each status, discrepancy, paged group, list of strays and certificate matched a separate model that works from the whole history.
- Odd serial numbers, labels, text, numbers and paging. A serial number's slashes have to be sent as `%2F`. Like `a/../b`, the numbers `a\..\b` and `a/..;/b` can't be looked up by path.
- Strangers and each role asking for a certificate, and retries with an `Idempotency-Key`, across a restart too.
- 5500 certificates from a second copy of the server, while the report was struck and replaced 400 times. Five reports of 100,000 at once, and `kill -9` during another, which was then retried.
- A scan, a rescan and a report of 290,000 disks, a load of 30,000 bins, a report that bears on 100,000 loads, merges 1200 deep, and 1.4 million disks on record. No such request took over 11 s.

## 2027-01-09, a second review, of commit c945f26
Two bugs, both seen through the API alone, on Postgres 15 with autovacuum on. The bug above is still open, and wasn't tried again.

### Bug 1: after one large report, the next large load's report can't be saved
1. On an empty database, fill 2000 bins with 100 disks each, and hand each off 8 times as 100.
2. Merge 1000 of them into T, and shred T as 100,000, with 90 of each bin's disks read. That takes 3 s.
3. Wait 70 s, by when autovacuum has analyzed `reading`.
4. Merge the other 1000 into U, hand U off as 100,000, and report on it as on T.

The right answer is 201 in a few seconds, as for T. Every count is true, and README.md allows merges and reports of this size, and says that such a report holds other writes up for a few seconds.

The merge took 19 s and the handoff 22 s. The report got 503 `it can't be done now` after 30 s, so U's disks weren't certified. It didn't pass with time, as the first review's bug did: the report failed again 70 s later, and again after `vacuum analyze` and a restart of the server. Each try held up another caller's `POST /bins` for 29 s.

- With 5 handoffs for each bin, the report failed in one run and took 28 s in another. `GET /bins/T` went from 0.5 s before step 3 to 11 s after it, and a shortfall of T's from 0.2 s to 14 s.
- With two reports like T's on record, U's merge itself got 503.
- It wasn't seen with three such reports on record, at 5 handoffs, or with ten small ones beside T's. So it's a young database that's at risk.

### Bug 2: on a busy server, counts are recorded out of the order that they arrive
1. Fill A with A1 to A3, and B with B1 to B3. Fill a third bin with 100,000 disks.
2. Report on the third, with all read. While that runs, send 15 other writes, such as `POST /bins`.
3. Without waiting for replies, hand A off as 3, and a second later as 2.
4. Once all have been answered, merge A and B into M, and shred M as 5.

NOTES.md says that counts are taken to have happened in the order that they arrive, and bear the time of arrival. So the right answer is one shortfall, with A's three disks in doubt, and a certificate for B.

In 5 of 12 runs the program recorded the 2 before the 3. It listed a conflict that never happened, put all six disks in doubt, and refused B's certificate as `in_doubt`. In all 12, the two counts' `recorded_at` were within about a millisecond, though they arrived a second apart. The first's was 1.7 to 2.5 s late.

A count can also be turned away. If step 3 is a handoff of A as 2, and a second later the merge of A and B, the handoff got 409 `bin_merged` in 7 of 12 runs. That short count can then never be recorded against A. With up to 12 writes waiting, the order was kept.

### For the owner to decide
Each was seen on the running server. Bins A and B hold A1 to A3 and B1 to B3. The numbers go on from the first review's.

11. **A rescan under the wrong label can't be undone.** A technician lists A's disks in a rescan of B. B's three are then missing, and B can't be reported on or restored, nor the rescan struck.
12. **One wrong number in a rescan withdraws another bin's certificate.** A is shredded as 3 with A1 read, and has its certificate. A rescan of B lists A1 in place of one of its own. A then gives `in_doubt`, and once the new bin is shredded, its certificate names A1.
13. **A disk that moves unread hides a loss.** A loses A3, and B3 falls into A. A is counted and shredded as 3, and B as 2, with none read. A's certificate names A3, and only B is in doubt. README.md names this gap.
14. **`recorded_by` doesn't show who made a report.** An admin can replace a contractor's token and report with it, and the certificate has the contractor's name. Two accounts can have the same name, and a name can be a single space.
15. **An account can be left with nobody knowing its id.** If the reply to `POST /accounts` is lost, a retry with the same `Idempotency-Key` gives 409 `already_done`, and says to fetch the current state. No route lists accounts.
16. **A bin can be too large to rescan, or to report on in full.** 100,000 serial numbers of 20 characters can be scanned in two requests. Their rescan and their report each give 413, and neither can be sent in parts.
17. **An empty list can pass for a clean bin.** `GET /disks?bin=` gives 200 with no items for an unknown label, a label in the wrong case, and a bin that a merge made, whatever that holds.

### What else was tried, and held
- 1500 honest histories with 2823 lost disks, and with disks that moved, merges and rescans, against what really happened. Each loss was in doubt, and lay in a bin and between handoffs that its discrepancy said to examine. Each disk's `bins` and each `read_elsewhere` was right, and so was the number missing.
- Upgrades from the builds of f86fd31, 06d92bc and 7e43436, each after 200 random histories. Statuses, discrepancies and certificates matched those of a new database. So did the answers sampled after `pg_dump` and `pg_restore`.
- 600 handoffs, retried with keys while the database's connections were cut 22 times. Each was recorded once. A key that's used again for another request, a body cut short, and a token that's replaced during a slow upload.
- 1967 serial numbers full of quotes, braces, slashes and percent signs, through a scan, a rescan, a report and a certificate. No lookup found the wrong disk. 20 with a dot beside a slash, a backslash or a semicolon can't be looked up by path, much as the first review found.
- The lists and lookups on a bin of 100,000, among 300 and 4000 small ones, before and after an analysis, and after many small requests. None took over 1.5 s.
