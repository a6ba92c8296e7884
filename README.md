# Retired drives to the shredder

An HTTP service on Postgres that follows retired disks through sealed bins, and labels each one `destroyed`, `waiting` or `in_doubt`. A disk is certified as destroyed if the contractor read its serial number, or if its bin was shredded and the counts account for its entire group. When a count comes up short, auditors get the number missing, the disks that it could involve and the handoffs to examine. NOTES.md has the finer rules.

## Running it
It needs Postgres 14 or later. Build it with `stet build`, and start it:

    export ADMIN_TOKEN=$(openssl rand -hex 16)
    kit/bin/with-database tmp/main &

That serves http://127.0.0.1:8080, on a development database. In production, run the program by itself, and set DATABASE_URL, and HOST, PORT and HOSTS as needed. Copies can share a database.

Here bin A loses a disk, and is then merged with bin B and shredded:

    post() { curl -s "127.0.0.1:8080$2" -H "Authorization: Bearer $1" --json "${3:-}"; echo; }
    get() { curl -s "127.0.0.1:8080$1" -H "Authorization: Bearer $auditor"; echo; }
    hire() { post "$ADMIN_TOKEN" /accounts "{\"name\":\"$1\",\"role\":\"$2\"}" | sed 's/.*"token":"\([^"]*\)".*/\1/'; }
    technician=$(hire Tess technician) handler=$(hire Hal handler)
    contractor=$(hire Cory contractor) auditor=$(hire Ada auditor)

    for bin in A B; do
      post $technician /bins "{\"label\":\"$bin\"}"
      post $technician /bins/$bin/disks "{\"serials\":[\"${bin}1\",\"${bin}2\",\"${bin}3\"]}"
      post $technician /bins/$bin/seal
    done
    post $handler /bins/A/handoffs '{"from":"Hall","to":"Dock","count":3}'
    post $handler /bins/A/handoffs '{"from":"Dock","to":"Truck","count":2}'
    post $handler /merges '{"bins":["A","B"],"into":"M"}'
    post $contractor /bins/M/destruction '{"total":5,"serials":["A1"]}'

    get /summary                # {"disks":6,"destroyed":4,"waiting":0,"in_doubt":2,"missing":1}
    get /discrepancies/2        # the two handoffs of A
    get /discrepancies/2/disks  # A2 and A3

## Routes
| Role | Route | Body, or what it shows |
|-|-|-|
| admin | `POST /accounts` | `name`, `role`. The reply has the account's `id` and `token` |
| admin | `POST /accounts/:id/token` | Replaces the token |
| technician | `POST /bins` | `label` |
| technician | `POST /bins/:label/disks` | `serials` |
| technician | `POST /bins/:label/seal` | |
| handler | `POST /merges` | `bins`, up to 1000, and `into`, a new label |
| handler | `POST /bins/:label/handoffs` | `from`, `to`, `count`. The reply has the count's `id` |
| contractor | `POST /bins/:label/destruction` | `total`, and the `serials` that could be read. The reply has the count's `id` |
| auditor | `POST /counts/:id/strike` | `reason`. Sets aside a mistaken handoff count or report |
| auditor | `GET /summary` | How many disks have each status, and how many are missing |
| auditor | `GET /disks?status=&bin=` | Disks, by status or by the bin that they were scanned into |
| auditor | `GET /disks/:serial` | Its status, its bins, and the `basis` of its certificate or the `discrepancies` that put it in doubt |
| auditor | `GET /bins/:label` | Its merges, counts and strays |
| auditor | `GET /discrepancies` | Each count that's short, or that conflicts with the other records |
| auditor | `GET /discrepancies/:id` | One of those, with `handoffs_to_examine` and `bins_to_examine` |
| auditor | `GET /discrepancies/:id/disks` | The disks that it could involve |

A discrepancy has its count's id. It gives the number `missing` apart from the number `in_doubt`. The first adds up across discrepancies, and the second doesn't, since groups overlap. A conflict has a `surplus` of disks that nothing explains, or an `undercount` of disks that were later read. A report's `counted` includes `strays`, the serial numbers that don't belong in the bin, and its `expected` doesn't.

A list has up to 1000 `items`. Pass its `next` as `after` for more. A body may be 2 MiB. To retry a write safely, send the same `Idempotency-Key` header. Writes happen one at a time, and a report of 100,000 serial numbers holds the others up for a few seconds.

## What's proved, and what's tested
A load is a bin and all that was merged into it. These are proved of the code that assesses one, for any merges and any counts, true or false:
- No more unscanned disks are certified than the contractor shredded without reading, and none before the load is shredded.
- An unscanned disk is in doubt just when it's in the group of a listed discrepancy. The rest of a shredded load is certified.
- In a shredded load with no conflict, the number missing is exactly the disks that should have been shredded there, less those that were.

It's also proved that a request writes nothing until it has called for the lock that writers share.

These are only tested:
- That each discrepancy is listed at the right count, that honest counts raise no conflict, and that the handoffs to examine surround the loss. Thousands of simulated warehouses, where it's known which disks were lost, check those.
- All of the SQL. It reads a load's records, saves the findings, certifies the disks that were read, lists and counts the disks in doubt, and takes the lock.
- The roles, races, retries and crashes, and the built server at full size.

The database checks at each commit that no disk, count, reading or strike is changed or removed, and that no bin is reopened.

Counts can't reveal a disk that's swapped for another whose serial number is never read. The service certifies it.
