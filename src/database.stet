// What a request begins with, before it reads or writes. schema.stet shows today's tables, and
// migrations.stet has the steps that build them.
part migrations

import server/db { Tx }
import server/db_rules
import server/idempotency_sql
import server/row

// Every change begins with this, so changes happen one at a time, across all copies of the server.
// A lock for each load wouldn't do, since merges join loads and a report can bear on any of them.
// Serializable transactions would, but a large load's is then retried until it fails, for as long
// as small ones keep arriving.
pub fn take_turn(edit tx: Tx) {
  plan_by_index(edit tx)
  _ = row.required(tx.one<Int>("select id from turn for update"))
}

// Sets what `arrival()` gives, for the rest of the transaction.
pub fn set_arrival(edit tx: Tx, time: Moment) {
  _ = tx.one<Text>("select set_config('request.arrival', {time}::timestamptz::text, true)")
}

// Bins differ so much in size that Postgres's statistics, and a plan that's kept from one bin, say
// nothing of the next. So it's left no choice that could cost much. It reads by index, and a
// statement that goes through a load's disks looks up what it needs for each in a subquery.
// `offset 0` keeps Postgres from making that a join, which it might then run by reading all of one
// side again for each row of the other. Merge joins are off since, with an old range of ids, it
// expects one to end at once, and doesn't care what feeds it.
pub fn plan_by_index(edit tx: Tx) {
  _ = tx.one<Text>("""
    select set_config('plan_cache_mode', 'force_custom_plan', true)
      || set_config('enable_seqscan', 'off', true) || set_config('enable_material', 'off', true)
      || set_config('enable_mergejoin', 'off', true) || set_config('jit', 'off', true)
    """)
}
