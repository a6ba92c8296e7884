// Keeps each load's assessment in the database, so that auditors can list and total the findings.
// They follow from the records alone. Whatever changes a load's records has to call `reassess`, in
// the same transaction.
import sql { Row }
import server/db { Tx }
import ./access
import ./load { Bin, Handoff, Load, Status }
import ./pile { Finding }

// Replaces the findings of the load that this bin is part of.
pub fn reassess(edit tx: Tx, bin_id: Int) {
  load = read_load(edit tx, bin_id)
  found = load.assess()

  for status in Status.all {
    var ids = List<Int>()
    for at, bin in load.bins {
      if found.statuses[at] == status { ids.push(bin.id) }
    }

    tx.execute("""
      update {access.bins()} set unread_status = {status}
      where id = any({ids}) and unread_status <> {status}
      """)
  }

  rows = found.discrepancies.map(discrepancy => {
    group = load.group_of(discrepancy)
    DiscrepancyRow {
      count_id: discrepancy.count_id,
      group_id: load.bins[group].id,
      finding: discrepancy.finding,
      in_doubt: found.piles[group].unscanned(),
    }
  })

  tx.execute("delete from discrepancy where group_id = any({load.bins.map(bin => bin.id)})")
  _ = tx.insert_all_into("discrepancy", rows)
}

data DiscrepancyRow is Row { count_id: Int, group_id: Int, finding: Finding, in_doubt: Size }

data BinRow is Row { id: Int, merged_into: Int? }
data DisksRow is Row { bin_id: Int, unread: Size }
data CountRow is Row { id: Int, bin_id: Int, counted: Size }

// Reads the records of the load that this bin is part of.
pub fn read_load(edit tx: Tx, bin_id: Int) -> Load {
  // A bin is merged into a newer one, so the order of ids is the order that a Load needs.
  rows = tx.all<BinRow>("""
    with recursive
      onward as (
        select id, merged_into from {access.bins()} where id = {bin_id}
        union all
        select bin.id, bin.merged_into from {access.bins()} join onward on bin.id = onward.merged_into),
      load as (
        select id, merged_into from onward where merged_into is null
        union all
        select bin.id, bin.merged_into from {access.bins()} join load on bin.merged_into = load.id)
    select id, merged_into from load order by id
    """)
  ids = rows.map(row => row.id)
  var bins = rows.map(row => {
    Bin { id: row.id, merged_into: row.merged_into.map(id => position(ids, id)) }
  })

  disks = tx.all<DisksRow>(
    "select bin_id, count(*) as unread from disk where bin_id = any({ids}) group by bin_id"
  )
  for row in disks { bins[position(ids, row.bin_id)].unread = row.unread }

  counts = tx.all<CountRow>(
    "select id, bin_id, counted from bin_count where bin_id = any({ids}) order by id"
  )
  for row in counts {
    bins[position(ids, row.bin_id)].handoffs.push(Handoff {
      count_id: row.id,
      counted: row.counted,
    })
  }

  Load { bins }
}

fn position(sorted_ids: [Int], id: Int) -> Size { sorted_ids.partition_point(other => other < id) }
