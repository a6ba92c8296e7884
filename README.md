# Retired drives to the shredder

An HTTP service on Postgres that follows retired disks through sealed bins, and labels each one `destroyed`, `waiting` or `in_doubt`. A disk is certified as destroyed if the contractor read its serial number, or if its bin was shredded and the counts account for its entire group. When a count comes up short, auditors get the number missing, the disks that it could involve and the handoffs to examine. A technician can then rescan the bin into a fresh one, to learn which disk is gone. Once a bin is shredded, an auditor can get its certificate of destruction in one request. NOTES.md has the finer rules.

## Running it
It needs Postgres 14 or later. Build it with `stet build`, and start it:

    export ADMIN_TOKEN=$(openssl rand -hex 16)
    kit/bin/with-database tmp/main &

That serves http://127.0.0.1:8080, on a development database. In production, run the program by itself, and set DATABASE_URL, and HOST, PORT and HOSTS as needed. Copies can share a database. When you upgrade from a build whose certificates have no `taken_by_rescan`, stop it first, since it would go on certifying by older rules. The new build assesses every shredded or rescanned load again before it serves, and that can withdraw certificates. If the `disk` table has no `after_count` column, it puts the scans and counts that are already on record in order by their times, and takes a count to have come first if they're the same.

Here bin A loses a disk, and is then merged with bin B and shredded:

    post() { curl -s "127.0.0.1:8080$2" -H "Authorization: Bearer $1" --json "${3:-}"; echo; }
    get() { curl -s "127.0.0.1:8080$1" -H "Authorization: Bearer $auditor"; echo; }
    hire() { post "$ADMIN_TOKEN" /accounts "{\"name\":\"$1\",\"role\":\"$2\"}" | sed 's/.*"token":"\([^"]*\)".*/\1/'; }
    technician=$(hire Tess technician) handler=$(hire Hal handler)
    contractor=$(hire Cory contractor) auditor=$(hire Ada auditor)

    for bin in A B; do
      post $technician /bins "{\"label\":\"$bin\"}"
      post $technician /bins/$bin/disks "{\"serials\":[\"${bin}1\",\"${bin}2\",\"${bin}3\"]}"
      post $technician /bins/$bin/seal
    done
    post $handler /bins/A/handoffs '{"from":"Hall","to":"Dock","count":3}'
    post $handler /bins/A/handoffs '{"from":"Dock","to":"Truck","count":2}'
    post $handler /merges '{"bins":["A","B"],"into":"M"}'
    post $contractor /bins/M/destruction '{"total":5,"serials":["A1"]}'

    get /summary                # {"disks":6,"destroyed":4,"waiting":0,"in_doubt":2,"missing":1}
    get /discrepancies/2        # the two handoffs of A
    get /discrepancies/2/disks  # A2 and A3
    get /bins/B/certificate     # B1, B2 and B3, shredded in M
    get /bins/A/certificate     # 409 in_doubt

## Routes
| Role | Route | Body, or what it shows |
|-|-|-|
| admin | `POST /accounts` | `name`, `role`. The reply has the account's `id` and `token` |
| admin | `POST /accounts/:id/token` | Replaces the token. Account 1's is ADMIN_TOKEN, so change that setting instead |
| technician | `POST /bins` | `label` |
| technician | `POST /bins/:label/disks` | `serials` |
| technician | `POST /bins/:label/seal` | |
| technician | `POST /bins/:label/rescan` | `serials`, every disk found in a sealed bin, and `into`, a new label. The reply has the count's `id` |
| handler | `POST /merges` | `bins`, up to 1000, and `into`, a new label |
| handler | `POST /bins/:label/handoffs` | `from`, `to`, `count`. The reply has the count's `id` |
| contractor | `POST /bins/:label/destruction` | `total`, and the `serials` that could be read. The reply has the count's `id` |
| auditor | `POST /counts/:id/strike` | `reason`. Sets aside a mistaken handoff count or report, but not a rescan |
| auditor | `POST /bins/:label/restore` | `reason`. Makes a shredded bin sealed again, once all of its reports are struck |
| auditor | `POST /corrections` | `serial`, `to`, `reason`. Gives a mistyped disk its right number, and judges every report by that |
| auditor | `GET /summary` | How many disks have each status, and how many are missing |
| auditor | `GET /disks?status=&bin=` | Disks, by status or by a bin that they were scanned or rescanned into |
| auditor | `GET /disks/:serial` | Its status, its bins, its `corrections`, and the `basis` of its certificate or the `discrepancies` that put it in doubt |
| auditor | `GET /bins/:label` | Its merges, counts, strays and `restorations`, and any `rescanned_into` or `rescanned_from` |
| auditor | `GET /bins/:label/certificate` | Its certificate of destruction: `bin`, `shredded_in`, the `report` with its `recorded_by` and `recorded_at`, the `serials`, the number of `disks`, those `taken_by_rescan`, and where any were `read_elsewhere` |
| auditor | `GET /discrepancies` | Each count that's short, or that conflicts with the other records |
| auditor | `GET /discrepancies/:id` | One of those, with `handoffs_to_examine` and `bins_to_examine`, its load's `strays`, and where its load's disks were `read_elsewhere` |
| auditor | `GET /discrepancies/:id/disks` | The disks that it could involve |

A discrepancy has its count's id. It gives the number `missing` apart from the number `in_doubt`. The first adds up across discrepancies, and the second doesn't, since groups overlap. A conflict has a `surplus` of disks that nothing explains, an `undercount` of disks that were later read, or disks that were `read_twice`, in two reports. A report's `counted` includes `strays`, the serial numbers that don't belong in the bin, and its `expected` doesn't.

A rescan is a count of the `kind` `rescan`. It's judged like a report that read all that it counted, and `read_twice`, `strays` and `read_elsewhere` take it for one. But it certifies nothing. Each disk that it finds is waiting in the new bin, which starts a new load, even if the disk had been certified.

A certificate is for a bin that was shredded, or was merged at any depth into one that was. It names the disks of that bin and of all that were merged into it, by their present numbers, in ASCII order and in one reply. It leaves out the report's strays. A disk that a rescan has taken into a bin that isn't one of those is in `taken_by_rescan` instead, with its present `serial` and `status`, and the `bin` that it was last rescanned into. A disk that was read in another load is still named, and `read_elsewhere` has the `serial`, `report` and `bin` of each such reading that certifies it. Both lists are in ASCII order, and readings of one disk are in order of report. It's refused with 409 `not_shredded` if the load has no standing report, and otherwise with 409 `in_doubt` if any of its disks is. It isn't stored, so a later record can change or withdraw it. One of 100,000 disks takes 0.1 to 0.5 s, or up to a second if each was scanned in between other bins' disks. A request for one may use 10 s of CPU time and 2 GiB, which is enough for three million.

A list has up to 1000 `items`. Pass its `next` as `after` for more. A body may be 2 MiB. To retry a write safely, send the same `Idempotency-Key` header. Writes happen one at a time, and a report or a rescan of 100,000 serial numbers holds the others up for a few seconds. Such times don't hang on the database's age, or on how fresh Postgres's statistics are. The exception is a table that Postgres last saw with pages but no rows, as when it's analyzed by hand during its very first write. Large requests can then time out until it's next analyzed.

Writes take effect in the order that they arrive, however many are waiting, and each record bears the time that its request arrived, by the server's clock. The limits are these:
- A write arrives once the server has all of its body and has looked up its token. That takes milliseconds, so writes that are sent a second apart keep their order. But a slow upload can be overtaken, and so can a write that reaches a server or a database that's stalled for a second or more. A certificate of a million disks can stall one of the server's cores for that long.
- Each copy of the server keeps its own order. Between copies, a write is only sure to follow another if it's sent after that one's reply. So send all writes to one copy, or have callers wait for each reply.
- A write has 30 s, including its wait. If that runs out, it gets 503, and later writes go ahead without it. A retry arrives anew.
- The server has room for some 3,000 waiting writes for each GiB of its memory. Any more get in as there's room, in no set order.

## What's proved, and what's tested
A load is a bin and all that was merged into it. A disk is unread if no standing report has read its serial number, and no rescan has found it. A count's group is the disks of its own bin, or of the whole load if it's in conflict.

The proofs cover the reasoning about one load, and not the database work on either side of it. So it's only tested that the right records are gathered and the answers saved. That includes working out which disks were read, read twice or found by a rescan, when each stray was scanned in, and whether it had already been shredded. To the proofs, a rescan is a report that read all that it counted, and each disk that it found is a new disk of the new bin.

**Proved for any merges and any counts, true or false** (src/load.stet, src/findings.stet and src/trail.stet):
- A count is listed as a discrepancy just when it's short or in conflict, with the right bin, group and numbers. It isn't short if disks that turned up in other loads explain it.
- An unread disk is in doubt just when it's in the group of a listed discrepancy. The rest wait until the load is shredded, and are then certified.
- A discrepancy's `in_doubt` is the number of unread disks in its group.
- No more unread disks are certified than the report says were shredded unread.
- The number missing takes each short count at its word, except that a disk which was read is never missing. It's never more than the number in doubt. In a shredded load with no conflict, it's exactly the disks that should have been shredded there, less the report's total without its strays.
- The handoffs to examine include the short one, and go back to the last count in each merged bin that had an unread disk to lose. For a conflict they include all of the load's. That they go further back when disks have moved between loads, and no further otherwise, is only tested.

**Proved of counts that match, and of those that can't be right** (src/load_rules.stet):
- A load whose handoffs find all of its disks, and whose report matches with no disk read twice, has no discrepancy, and is certified once it's shredded.
- If a handoff counts more disks than its bin had left unshredded, and strays don't make up the difference, every unread disk of the load is in doubt. A stray that an earlier report read makes up none of it, and nor does one that was scanned in between that handoff and the shredding. Counts' ids are taken to give their order.
- If two reports read one disk of a shredded load, every unread disk of that load is in doubt.
- In a rescanned load, each unread disk is in doubt, and the number missing is the number of those.

**Proved about what really happened** (src/load_rules.stet):
- If the report's total is true and no handoff is too low, the unread disks of every bin that lost one are in doubt, and the number missing is the number lost. That holds even if a handoff is too high.
- If all that goes wrong is that disks are lost for good, true counts raise no conflict. The case where one turns up in another load is only tested.

Both suppose that:
- No disk moves between two bins of the load, or comes back after it has left.
- The contractor read every disk that didn't belong in the load.
- Every serial number that a report or a rescan lists was really there, in other loads too.

"What counts can't show", below, says what can happen otherwise.

**Proved of a certificate, once the disks that ever belonged in its bin, their statuses and where they are now have been worked out** (src/certificates.stet):
- It's given just when all of the disks that the bin still holds are destroyed, and it names them and no others.
- It lists the rest as taken by rescans, each with its status and bin, and lists no others.
- It names none twice, they're in ASCII order, and `disks` is how many it names.

It's also proved that a request changes no record until it has called for the lock that writers share, and that asking for a certificate makes no call that writes.

**Checked by the database at each commit:**
- No disk, count, reading, strike, restoration, correction, rescan or record of what a rescan found is removed. None is changed, but for a disk's serial number and what a reading is matched to.
- A disk's number only changes by a correction that has the old number and the new. A reading only leaves or joins a disk as its latest correction says. That all of the right readings do is only tested.
- No bin is removed, reopened or relabeled, and who opened and sealed it stays on record.
- A shredded bin is only sealed again by a restoration, and no bin is restored while it has a report that stands.
- A rescan is never struck, and its bin stays rescanned.
- A change that bears on a load, or touches its findings, has then reassessed that load. Triggers mark it in `stale_bin`, and the check trusts that only `findings.reassess` clears a mark.

**Only tested:**
- All of the SQL, and the code that sorts its rows into loads. It reads a load's records, works out when a bin was shredded, matches readings to disks, saves the findings, certifies the disks that were read, lists and counts the disks in doubt, marks loads as stale, and takes the lock.
- What moved disks and false counts lead to, in thousands of simulated warehouses where it's known which disks were lost. A disk that moves to another load and is read there raises no conflict. Given a true report, moves within a load and false handoffs never make the number missing too low, and only make it too high along with a conflict. A false total doesn't clear a loss that a handoff noticed.
- That handoffs are in conflict just when no order of disks leaving could explain them, in small loads with no strays. And that high handoffs are in conflict just when no placing of the strays could explain them, in small loads with no losses.
- That a stray explains a handoff just when it could have been there, in random histories where reports and rescans share the same few disks.
- That a disk which a rescan finds is certified only by what happens afterward, and that the loads are otherwise judged as if its bin had been shredded. Random histories are played with rescans, and with reports and scans in their place.
- Which report and which disks a certificate has, whether those disks are destroyed, and which were taken by rescans or read elsewhere. After random histories, each bin's certificate is compared with one that's put together from the other routes, and no row may have changed.
- That no reply or refusal tells a handler or a contractor what a bin holds, and that a rescan's doesn't tell a technician. How long a reply takes isn't compared, and a very large bin's does take longer.
- That once its slips are set right, a history has the statuses and numbers that it would have had without them. Random histories are played both ways.
- That writes keep their order and their times. Random ones are sent to an idle server and to one that's held up, and the built server is tried with 700 waiting.
- The roles, races, retries and crashes, and the built server at full size, with statistics that are missing, stale or lopsided.

**What counts can't show:**
- Restorations and corrections are taken on trust. An auditor who corrects a lost disk to a number that a report read certifies it, and one can restore a bin that really was shredded. Each stays on record, with who made it and why.
- Rescans are taken on trust too, and can't be struck. A technician who lists a disk that isn't there clears its old bin's shortfall, and the loss only shows if the new bin is then counted short. One who lists a disk that really was shredded withdraws its certificate. Each stays on record, with who made it and when.
- A lost disk is certified if it's swapped for another whose serial number is never read, or if no handoff missed it and the contractor's total wrongly includes it.
- A misread serial number that happens to be a lost disk's certifies that disk, and clears its bin's shortfall. The bin that it was read in comes up short instead.
- A disk that moves between two bins of one load looks like a loss from one and a stranger in the other. If bins of 3 and 3 are honestly counted as 2 and 4, merged, and shredded as 6, all are in doubt and 1 is reported missing, until an auditor strikes those counts.
- Such a move, or a handoff that's too low, can also take the blame for a real loss from another bin of the load. The number missing may then be right, but the wrong bin is in doubt, and the lost disk is certified.
