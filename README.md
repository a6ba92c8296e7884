# Retired drives to the shredder

A storage provider has to account for every disk that it takes out of service. This program is an HTTP service, on Postgres, that follows those disks in sealed bins all the way to the shredder. It works out which of them can be certified as destroyed, and it tells an auditor where to look when one goes missing.

Four kinds of people use it, and an admin gives each of them an account.

1. A **technician** scans disks into a bin and seals it.
2. A **handler** counts the bin's disks each time that it changes hands, and may merge several bins into a new one.
3. A **contractor** shreds the bin. Their report gives the total, and any serial numbers that they could still read.
4. An **auditor** sees what became of each disk, looks into counts that don't match, and gets each bin's certificate of destruction.

If you're new here, read the next three sections. The ones after them, on [routes](#routes), [checks](#how-each-rule-is-checked), [limits](#limits), [timings](#timings) and [upgrades](#deploying-and-upgrading), are there for when you need them. NOTES.md has the finer rules.

## How it reasons
These words are used throughout.

- A **load** is a bin together with all the bins that were merged into it.
- A **count** is the number of disks that someone found in a bin, at a handoff or at the shredder. If it was a mistake, an auditor can **strike** it. Until then, it **stands**.
- A count's **group** is the disks that were in the bin when it was counted. If the count is short, any of them could be the one that's gone.
- A **stray** is a serial number in a report that wasn't scanned into any bin of that load. It may be a disk that fell into the wrong bin.
- A **conflict** is a count that lost disks can't explain. It's too high, and strays don't make up the difference. Or it's lower than the number of its disks that were later read. Or it's the report on a load that has a disk which two reports read. A conflict's group is its whole load.
- A **discrepancy** is a count that's short or in conflict.

Every disk has one of three statuses.

- It's `destroyed` if the contractor read its serial number, or if its load was shredded and the counts account for its entire group.
- It's `in_doubt` if it wasn't read, and it's in the group of a discrepancy.
- Otherwise it's `waiting` to be shredded.

So one missing disk can put many in doubt, and the service always gives those two numbers separately. To learn which disk is really gone, a technician can **rescan** a sealed bin, by scanning all that's in it into a fresh one. That's a count too.

## Trying it
You need Stet, Postgres 14 or later, openssl, and curl 7.82 or later. Run these commands in one shell, from the top of the project.

First build the server, and start it on a new, empty development database. It listens on http://127.0.0.1:8080, and the last line waits until it's ready.

```sh
stet build
export ADMIN_TOKEN=$(openssl rand -hex 16)
DATA=$(mktemp -d) kit/bin/with-database tmp/main > tmp/server.log 2>&1 &
server=$!
curl -s -o /dev/null --retry 60 --retry-delay 1 --retry-connrefused 127.0.0.1:8080/healthz
```

Next, make an account for each role, and keep its token.

```sh
post() { curl -s "127.0.0.1:8080$2" -H "Authorization: Bearer $1" --json "${3:-}"; echo; }
get() { curl -s "127.0.0.1:8080$1" -H "Authorization: Bearer $auditor"; echo; }
hire() { post "$ADMIN_TOKEN" /accounts "{\"name\":\"$1\",\"role\":\"$2\"}" | sed 's/.*"token":"\([^"]*\)".*/\1/'; }
technician=$(hire Tess technician) handler=$(hire Hal handler)
contractor=$(hire Cory contractor) auditor=$(hire Ada auditor)
```

Now fill bins A and B with three disks each. A loses a disk between two handoffs, and is then merged with B. The contractor shreds the five that are left, and can only read A1.

```sh
for bin in A B; do
  post $technician /bins "{\"label\":\"$bin\"}"
  post $technician /bins/$bin/disks "{\"serials\":[\"${bin}1\",\"${bin}2\",\"${bin}3\"]}"
  post $technician /bins/$bin/seal
done
post $handler /bins/A/handoffs '{"from":"Hall","to":"Dock","count":3}'
post $handler /bins/A/handoffs '{"from":"Dock","to":"Truck","count":2}'
post $handler /merges '{"bins":["A","B"],"into":"M"}'
post $contractor /bins/M/destruction '{"total":5,"serials":["A1"]}'
```

The auditor asks for the totals.

```sh
get /summary
```
```json
{"disks":6,"destroyed":4,"waiting":0,"in_doubt":2,"missing":1}
```

One disk is missing, and it could be A2 or A3, so both are in doubt. A1 is destroyed because it was read. B's disks are destroyed too, because the loss happened before the merge. The first two requests below show the two handoffs to examine, and the two disks. The third gives B's certificate, which names B1, B2 and B3. The last is refused with the code `in_doubt`.

```sh
get /discrepancies/2
get /discrepancies/2/disks
get /bins/B/certificate
get /bins/A/certificate
```

When you're done, stop the server.

```sh
kill $server
```

## What's proved, and what's only tested
Stet proves some rules for every possible input, and tests try the rest on chosen and random cases.

**The reasoning about one load is proved.** Whatever its merges and counts are, the right counts are listed as discrepancies, with the right numbers. A disk that wasn't read is in doubt just when it's in the group of one of them. Given a bin's disks and their statuses, its certificate is proved to name each disk once, and to be refused unless all of them are destroyed.

**The work in the database is only tested.** That covers gathering a load's records, matching serial numbers to disks, saving the answers, and finding a certificate's disks and their statuses. Roles, races, retries, the order of writes and speed are only tested too. The database itself refuses to remove a record.

**No proof can make a false record true.** For example, a lost disk is certified if no handoff missed it and the contractor's total wrongly includes it. Read [What counts can't show](#what-counts-cant-show) before you rely on a certificate.

[How each rule is checked](#how-each-rule-is-checked) has the full list, with what each proof supposes. To run the checks, use `stet prove --thorough` and then `stet test --thorough --scripts`.

## Routes
Each request has the header `Authorization: Bearer TOKEN`, and only the role that's shown may send it.

| Role | Route | Body, or what it shows |
|-|-|-|
| admin | `POST /accounts` | `name`, `role`. The reply has the account's `id` and `token` |
| admin | `POST /accounts/:id/token` | Replaces the token. Account 1's is ADMIN_TOKEN, so change that setting instead |
| technician | `POST /bins` | `label` |
| technician | `POST /bins/:label/disks` | `serials` |
| technician | `POST /bins/:label/seal` | |
| technician | `POST /bins/:label/rescan` | `serials`, every disk found in a sealed bin, and `into`, a new label. The reply has the count's `id` |
| handler | `POST /merges` | `bins`, up to 1000, and `into`, a new label |
| handler | `POST /bins/:label/handoffs` | `from`, `to`, `count`. The reply has the count's `id` |
| contractor | `POST /bins/:label/destruction` | `total`, and the `serials` that could be read. The reply has the count's `id` |
| auditor | `POST /counts/:id/strike` | `reason`. Sets aside a mistaken handoff count or report, but not a rescan |
| auditor | `POST /bins/:label/restore` | `reason`. Makes a shredded bin sealed again, once all of its reports are struck |
| auditor | `POST /corrections` | `serial`, `to`, `reason`. Gives a mistyped disk its right number, and judges every report by that |
| auditor | `GET /summary` | How many disks have each status, and how many are missing |
| auditor | `GET /disks?status=&bin=` | Disks, by status or by a bin that they were scanned or rescanned into |
| auditor | `GET /disks/:serial` | Its status, its bins, its `corrections`, and the `basis` of its certificate or the `discrepancies` that put it in doubt |
| auditor | `GET /bins/:label` | Its merges, counts, strays and `restorations`, and any `rescanned_into` or `rescanned_from` |
| auditor | `GET /bins/:label/certificate` | Its certificate of destruction: `bin`, `shredded_in`, the `report` with its `recorded_by` and `recorded_at`, the `serials`, the number of `disks`, those `taken_by_rescan`, and where any were `read_elsewhere` |
| auditor | `GET /discrepancies` | Each count that's short, or that conflicts with the other records |
| auditor | `GET /discrepancies/:id` | One of those, with `handoffs_to_examine` and `bins_to_examine`, its load's `strays`, and where its load's disks were `read_elsewhere` |
| auditor | `GET /discrepancies/:id/disks` | The disks that it could involve |

A list has up to 1000 `items`, or fewer if you give a `limit`. Pass its `next` as `after` to get the next page. To retry a write safely, send the same `Idempotency-Key` header.

### Discrepancies
A discrepancy has its count's id. It gives the number `missing` apart from the number `in_doubt`. The first adds up across discrepancies, and the second doesn't, since groups overlap.

A conflict has a `surplus` of disks that nothing explains, an `undercount` of disks that were later read, or disks that were `read_twice`, in two reports. A report's `counted` includes its strays, and its `expected` doesn't.

### Rescans
A rescan is a count of the `kind` `rescan`. It's judged like a report that read all that it counted, and `read_twice`, `strays` and `read_elsewhere` take it for one. But it certifies nothing. Each disk that it finds is waiting in the new bin, even if it had been certified. That bin starts a new load.

### Certificates
A certificate is for a bin that was shredded, or was merged at any depth into one that was. It isn't stored, so a later record can change or withdraw it. It comes in one reply, with three lists.

- `serials` names the disks of that bin and of all that were merged into it, by their present numbers. It leaves out the report's strays.
- A disk that a rescan has taken into a bin that isn't one of those is in `taken_by_rescan` instead. That gives its present `serial` and `status`, and the `bin` that it was last rescanned into.
- A disk that was read in another load is still named in `serials`. `read_elsewhere` has the `serial`, `report` and `bin` of each such reading that certifies it.

The lists are in ASCII order, and readings of one disk are in order of report.

A certificate is refused with 409 `not_shredded` if the load has no standing report. Otherwise, it's refused with 409 `in_doubt` if any of its disks is in doubt.

## How each rule is checked
In this section, a disk is unread if no standing report has read its serial number, and no rescan has found it.

### Proved
The proofs cover the reasoning about one load, and not the database work on either side of it. To the proofs, a rescan is a report that read all that it counted, and each disk that it found is a new disk of the new bin.

**These hold for any merges and any counts, true or false.** They're in src/load.stet, src/findings.stet and src/trail.stet.
- A count is listed as a discrepancy just when it's short or in conflict, with the right bin, group and numbers. It isn't short if disks that turned up in other loads explain it.
- An unread disk is in doubt just when it's in the group of a listed discrepancy. The rest wait until the load is shredded, and are then certified.
- A discrepancy's `in_doubt` is the number of unread disks in its group.
- No more unread disks are certified than the report says were shredded unread.
- The number missing takes each short count at its word, except that a disk which was read is never missing. It's never more than the number in doubt. In a shredded load with no conflict, it's exactly the disks that should have been shredded there, less the report's total without its strays.
- The handoffs to examine include the short one, and go back to the last count in each merged bin that had an unread disk to lose. For a conflict they include all of the load's. That they go further back when disks have moved between loads, and no further otherwise, is only tested.

**These hold of counts that match, and of those that can't be right.** They're in src/load_rules.stet.
- A load whose handoffs find all of its disks, and whose report matches with no disk read twice, has no discrepancy, and is certified once it's shredded.
- If a handoff counts more disks than its bin had left unshredded, and strays don't make up the difference, every unread disk of the load is in doubt. A stray that an earlier report read makes up none of it, and nor does one that was scanned in between that handoff and the shredding. Counts' ids are taken to give their order.
- If two reports read one disk of a shredded load, every unread disk of that load is in doubt.
- In a rescanned load, each unread disk is in doubt, and the number missing is the number of those.

**These two compare the answers with what really happened.** They're in src/load_rules.stet too.
- If the report's total is true and no handoff is too low, the unread disks of every bin that lost one are in doubt, and the number missing is the number lost. That holds even if a handoff is too high.
- If all that goes wrong is that disks are lost for good, true counts raise no conflict. The case where one turns up in another load is only tested.

Both of them suppose three things, and [What counts can't show](#what-counts-cant-show) says what can happen otherwise.
- No disk moves between two bins of the load, or comes back after it has left.
- The contractor read every disk that didn't belong in the load.
- Every serial number that a report or a rescan lists was really there, in other loads too.

**These hold of a certificate.** They suppose that the disks that ever belonged in its bin, their statuses and where they are now have been worked out correctly. They're in src/certificates.stet.
- It's given just when all of the disks that the bin still holds are destroyed, and it names them and no others.
- It lists the rest as taken by rescans, each with its status and bin, and lists no others.
- It names none twice, they're in ASCII order, and `disks` is how many it names.

It's also proved that a request changes no record until it has called for the lock that writers share, and that asking for a certificate makes no call that writes.

### Checked by the database at each commit
- No disk, count, reading, strike, restoration, correction, rescan or record of what a rescan found is removed. None is changed, but for a disk's serial number and what a reading is matched to.
- A disk's number only changes by a correction that has the old number and the new. A reading only leaves or joins a disk as its latest correction says. That all of the right readings do is only tested.
- No bin is removed, reopened or relabeled, and who opened and sealed it stays on record.
- A shredded bin is only sealed again by a restoration, and no bin is restored while it has a report that stands.
- A rescan is never struck, and its bin stays rescanned.
- A change that bears on a load, or touches its findings, has then reassessed that load. Triggers mark it in `stale_bin`, and the check trusts that only `findings.reassess` clears a mark.

### Only tested
- All of the SQL is only tested, and so is the code that sorts its rows into loads. It matches readings to disks, and works out which disks were read, read twice or found by a rescan. It works out when a bin was shredded, when each stray was scanned in, and whether that had already been shredded. It also saves the answers, certifies the disks that were read, lists and counts the disks in doubt, marks loads as stale, and takes the lock.
- Moved disks and false counts are tried in thousands of simulated warehouses, where it's known which disks were lost. A disk that moves to another load and is read there raises no conflict. Given a true report, moves within a load and false handoffs never make the number missing too low, and only make it too high along with a conflict. A false total doesn't clear a loss that a handoff noticed.
- In small loads with no strays, handoffs are in conflict just when no order of disks leaving could explain them. In small loads with no losses, high handoffs are in conflict just when no placing of the strays could explain them.
- A stray explains a handoff just when it could have been there. That's tried in random histories where reports and rescans share the same few disks.
- A disk that a rescan finds is certified only by what happens afterward, and the loads are otherwise judged as if its bin had been shredded. Random histories are played with rescans, and again with reports and scans in their place.
- A certificate has the right report and the right disks, with their right statuses, and says which were taken by rescans or read elsewhere. After random histories, each bin's certificate is compared with one that's put together from the other routes, and no row may have changed.
- No reply or refusal tells a handler or a contractor what a bin holds, and a rescan's doesn't tell a technician. How long a reply takes isn't compared, and a very large bin's does take longer.
- Once its slips are set right, a history has the statuses and numbers that it would have had without them. Random histories are played both ways.
- Writes keep their order and their times. Random ones are sent to an idle server and to one that's held up, and the built server is tried with 700 waiting.
- Tests also cover the roles, races, retries, crashes and upgrades. They run the built server at full size, with statistics that are missing, stale or lopsided.

## Limits
### What counts can't show
- Restorations and corrections are taken on trust. An auditor who corrects a lost disk to a number that a report read certifies it, and one can restore a bin that really was shredded. Each stays on record, with who made it and why.
- Rescans are taken on trust too, and can't be struck. A technician who lists a disk that isn't there clears its old bin's shortfall, and the loss only shows if the new bin is then counted short. One who lists a disk that really was shredded withdraws its certificate. Each stays on record, with who made it and when.
- A lost disk is certified if it's swapped for another whose serial number is never read, or if no handoff missed it and the contractor's total wrongly includes it.
- A misread serial number that happens to be a lost disk's certifies that disk, and clears its bin's shortfall. The bin that it was read in comes up short instead.
- A disk that moves between two bins of one load looks like a loss from one and a stranger in the other. If bins of 3 and 3 are honestly counted as 2 and 4, merged, and shredded as 6, all are in doubt and 1 is reported missing, until an auditor strikes those counts.
- Such a move, or a handoff that's too low, can also take the blame for a real loss from another bin of the load. The number missing may then be right, but the wrong bin is in doubt, and the lost disk is certified.

### What a certificate doesn't tell you
- A destroyed disk can be on no certificate. Suppose that a rescan of bin A misses a disk, which turns up later and is read in an empty bin. The disk is then destroyed. But A was rescanned and so has no certificate, and the empty bin's leaves the disk out as a stray.
- `recorded_by` is only an account's name. Two accounts can share one, and an admin can replace an account's token and use it.

### Sizes
- A request's body may be 2 MiB, which holds about 100,000 serial numbers of 16 characters. A bin can be filled by several scans, so it can be too large to rescan, or to report on in full. Neither of those can be sent in parts.
- A label or a serial number may have 100 characters, and a handoff's `from` and `to` may each have 200. A count may be up to 1,000,000,000.
- A request for a certificate may use 10 s of CPU time and 2 GiB, which is enough for three million disks.

### Looking up disks
- `GET /disks?bin=` is empty for an unknown label, and for a bin that a merge made, whatever it holds. So an empty list doesn't show that a bin is clear.
- A slash in a serial number has to be sent as `%2F`. A number with `.` or `..` as a part between slashes can't be looked up by its path, and is only found in lists. The same goes for some with a dot beside a backslash or a semicolon.

### The order of writes
Writes take effect in the order that they arrive, however many are waiting. Each record bears the time that its request arrived, by the server's clock. That has these limits.

- A write arrives once the server has all of its body and has looked up its token. That takes milliseconds, so writes that are sent a second apart keep their order. But a slow upload can be overtaken, and so can a write that reaches a server or a database that's stalled for a second or more. A certificate of a million disks can stall one of the server's cores for that long.
- Each copy of the server keeps its own order. Between copies, a write is only sure to follow another if it's sent after that one's reply. So send all writes to one copy, or have callers wait for each reply.
- A write has 30 s, including its wait. If that runs out, it gets 503, and later writes go ahead without it. A retry arrives anew.
- The server has room for some 3,000 waiting writes for each GiB of its memory. Any more get in as there's room, in no set order.

## Timings
- Writes happen one at a time. A report or a rescan of 100,000 serial numbers holds the others up for a few seconds.
- A certificate of 100,000 disks takes 0.1 to 0.5 s. It can take up to a second if each was scanned in between other bins' disks.
- These times don't depend on the database's age, or on how fresh Postgres's statistics are, with one exception. That's a table which Postgres last saw with pages but no rows, as when it's analyzed by hand during its very first write. Large requests can then time out until it's next analyzed.

## Deploying and upgrading
In production, run the program by itself, without kit/bin/with-database. Several copies can share a database. It takes these settings from the environment.

| Setting | What it is |
|-|-|
| ADMIN_TOKEN | The first admin's token, of at least 16 bytes |
| DATABASE_URL | The address of the Postgres database |
| HOST and PORT | Where it listens, which is 127.0.0.1 and 8080 unless they're set |
| HOSTS | The names that it answers to |

The server brings its database up to date when it starts. Two upgrades need care.

- If the old build's certificates have no `taken_by_rescan`, stop it first, since it would go on certifying by older rules. The new build assesses every shredded or rescanned load again before it serves, and that can withdraw certificates.
- If the `disk` table has no `after_count` column, the new build puts the scans and counts that are already on record in order by their times. It takes a count to have come first if the two times are the same.
