// The database as it is today, and the terms that every statement rests on. The server never runs
// this. It runs migrations.stet, and schema.tests checks that the two build the same thing.
//
// - A *count* is a handoff, a report of destruction or a rescan. It *stands* until it's struck.
// - Counts' ids are the clock that puts records in order, and times are only for people to read.
//   `after_count` is the id of the last count before a record was made, or 0 if there was none.
// - `shredded_at` is on that clock too, so it's a count's id and not a time. It's that of the bin's
//   first report since it was last restored, even if that one has been struck and replaced.
// - A disk has a *stay* in the bin that it's scanned into, and a new one for each rescan that finds
//   it. A stay goes on through merges. `after_rescan` says which of a disk's stays is meant, by the
//   id of the rescan that began it, or 0 for the first.
// - A *reading* is a serial number in a report, and a *find* is a disk in a rescan. A *sighting* is
//   either. It's of the stay that the disk was in when that bin was shredded or rescanned.
// - *Findings* aren't records. They're what findings.stet works out from those, and rewrites.
import server/db
import server/db_rules
import server/idempotency_sql

pub const today: List<db.Step> = tables + views + rules + stale_marks

// ## Tables

const tables: List<db.Step> = [
  idempotency_sql.create_table,
  // The first admin's token is a setting, and a stored one would outlast a change of that.
  db.step(
    "account",
    """
      create table account (
        id bigserial primary key,
        name text not null,
        role text not null,
        token_hash bytea unique,
        check (id <> 1 or token_hash is null))
      """,
  ),
  // A record bears the time that its request arrived, which `database.set_arrival` gives. Its
  // transaction may begin long after that.
  db.step(
    "arrival",
    """
      create function arrival() returns timestamptz language sql stable
        as $$ select coalesce(nullif(current_setting('request.arrival', true), '')::timestamptz, now()) $$
      """,
  ),
  // `unread_status` is a finding. It's the status of each stay that began in this bin, and that has
  // no standing sighting.
  db.step(
    "bin",
    """
      create table bin (
        id bigserial primary key,
        label text not null unique,
        state text not null,
        opened_by bigint not null references account,
        opened_at timestamptz not null default arrival(),
        sealed_by bigint references account,
        sealed_at timestamptz,
        merged_into bigint references bin,
        unread_status text not null default 'waiting',
        check ((state = 'open') = (sealed_at is null)),
        check (merged_into > id),
        check ((state = 'merged') = (merged_into is not null)));
      create index bin_by_merged_into on bin (merged_into)
      """,
  ),
  // Only a handoff has parties.
  db.step(
    "count",
    """
      create table bin_count (
        id bigserial primary key,
        bin_id bigint not null references bin,
        kind text not null,
        counted bigint not null check (counted >= 0),
        from_party text,
        to_party text,
        recorded_by bigint not null references account,
        recorded_at timestamptz not null default arrival());
      create index bin_count_by_bin on bin_count (bin_id, id);

      create function last_count() returns bigint language sql stable
        as 'select coalesce(max(id), 0) from bin_count'
      """,
  ),
  // A disk's `serial` is its latest number, and its corrections keep the earlier ones. `bin_id` is
  // only where it was first scanned.
  db.step(
    "disk",
    """
      create table disk (
        id bigserial primary key,
        serial text not null unique,
        bin_id bigint not null references bin,
        scanned_by bigint not null references account,
        scanned_at timestamptz not null default arrival(),
        after_count bigint not null default last_count());
      create index disk_by_bin on disk (bin_id, id);

      create table correction (
        id bigserial primary key,
        disk_id bigint not null references disk,
        from_serial text not null,
        to_serial text not null check (to_serial <> from_serial),
        reason text not null,
        corrected_by bigint not null references account,
        corrected_at timestamptz not null default arrival());
      create index correction_by_disk on correction (disk_id, id);
      create index correction_by_from_serial on correction (from_serial, id)
      """,
  ),
  // `disk_id` and `after_rescan` are the stay that a reading is matched to. They're null and 0 if
  // no disk that had been scanned in by the shredding has that number. A correction matches the
  // readings of standing reports again.
  db.step(
    "reading",
    """
      create table reading (
        count_id bigint not null references bin_count,
        serial text not null,
        disk_id bigint references disk,
        after_rescan bigint not null default 0,
        primary key (count_id, serial));
      create index reading_by_disk on reading (disk_id);
      create index unmatched_reading_by_serial on reading (serial) where disk_id is null
      """,
  ),
  // A find ends one stay, which `after_rescan` names, and begins the next, in the bin `into_id`.
  db.step(
    "rescan",
    """
      create table rescan (
        count_id bigint primary key references bin_count,
        from_id bigint not null unique references bin,
        into_id bigint not null unique references bin check (into_id > from_id),
        unique (count_id, into_id));

      create table found_disk (
        count_id bigint not null,
        disk_id bigint not null references disk,
        after_rescan bigint not null check (after_rescan < count_id),
        into_id bigint not null,
        primary key (count_id, disk_id),
        unique (disk_id, after_rescan),
        foreign key (count_id, into_id) references rescan (count_id, into_id));
      create index found_disk_by_bin on found_disk (into_id, disk_id)
      """,
  ),
  db.step(
    "strike_and_restoration",
    """
      create table strike (
        count_id bigint primary key references bin_count,
        reason text not null,
        struck_by bigint not null references account,
        struck_at timestamptz not null default arrival());

      create table restoration (
        bin_id bigint not null references bin,
        after_count bigint not null default last_count(),
        reason text not null,
        restored_by bigint not null references account,
        restored_at timestamptz not null default arrival(),
        primary key (bin_id, after_count))
      """,
  ),
  // These are findings. `group_id` is the bin whose disks are in doubt.
  db.step(
    "discrepancy",
    """
      create table discrepancy (
        count_id bigint primary key references bin_count,
        group_id bigint not null references bin,
        expected bigint not null,
        missing bigint not null,
        surplus bigint not null,
        undercount bigint not null,
        in_doubt bigint not null check (in_doubt >= missing),
        read_twice bigint not null default 0);
      create index discrepancy_by_group on discrepancy (group_id)
      """,
  ),
  // The loads whose findings were saved under older rules. Startup reassesses them.
  db.step("outdated_load", "create table outdated_load (id bigint primary key references bin)"),
  // Its one row is the lock that `database.take_turn` takes.
  db.step("turn", "create table turn (id int primary key)"),
]

// ## Views
// Several are worded so that their plans don't hang on statistics (`database.plan_by_index`).

const views: List<db.Step> = [
  // `standing_reading` is asked about each disk in turn. As a join, it can read every count for
  // each of them. With a plain `min(id)`, Postgres may go through every bin's counts to find one
  // bin's first.
  db.step(
    "standing",
    """
      create view standing_count as
        select * from bin_count where not exists (select from strike where count_id = bin_count.id);

      create view standing_report as
        select id, bin_id, (
          select min(id + 0) from bin_count where bin_id = report.bin_id and kind = 'destruction'
            and id > all (select after_count from restoration where bin_id = report.bin_id)
          ) as shredded_at
        from standing_count report where kind = 'destruction';

      create view standing_reading as
        select * from reading where count_id not in (select count_id from strike);

      create view standing_sighting as
        select count_id, disk_id, after_rescan from standing_reading
        union all select count_id, disk_id, after_rescan from found_disk
      """,
  ),
  // `stay` has every stay, with the bin that it began in and when. `stay_of` looks one up by index,
  // where a join might not. `located_disk` has each disk with its present stay.
  db.step(
    "stay",
    """
      create view stay as
        select id as disk_id, 0::bigint as after_rescan, bin_id, after_count from disk
        union all select disk_id, count_id, into_id, count_id from found_disk;

      create function stay_of(disk_id bigint, after_rescan bigint) returns setof stay
        language sql stable
        as 'select * from stay where disk_id = $1 and after_rescan = $2 offset 0';

      create view located_disk as
        select disk.*, coalesce(last_find.count_id, 0) as after_rescan, last_find.into_id,
          coalesce(last_find.into_id, disk.bin_id) as present_bin_id
        from disk left join found_disk last_find on last_find.disk_id = disk.id
          and last_find.count_id >= (
            select count_id from found_disk where disk_id = last_find.disk_id
            order by after_rescan desc limit 1)
      """,
  ),
  // A reading decides whether its disk can explain a handoff of another load that read or found it
  // in the same stay. This gives the bins of those other counts, and the stay's own.
  db.step(
    "bins_sharing",
    """
      create function bins_sharing(count_id bigint, disk_id bigint, after_rescan bigint)
        returns table (bin_id bigint) language sql stable as '
          select bin_id from stay_of($2, $3)
          union all select (select bin_id from bin_count where id = seen.count_id)
          from standing_sighting seen where count_id <> $1 and disk_id = $2 and after_rescan = $3
          offset 0'
      """,
  ),
]

// ## Rules that are checked at each commit

const rules: List<db.Step> = [
  // No record is removed.
  db_rules.on_delete("bin_is_kept", "bin", "false"),
  db_rules.on_delete("disk_is_kept", "disk", "false"),
  db_rules.on_delete("correction_is_kept", "correction", "false"),
  db_rules.on_delete("count_is_kept", "bin_count", "false"),
  db_rules.on_delete("reading_is_kept", "reading", "false"),
  db_rules.on_delete("rescan_is_kept", "rescan", "false"),
  db_rules.on_delete("find_is_kept", "found_disk", "false"),
  db_rules.on_delete("strike_is_kept", "strike", "false"),
  db_rules.on_delete("restoration_is_kept", "restoration", "false"),
  // These never change.
  db_rules.on_update("correction_is_final", "correction", "false"),
  db_rules.on_update("count_is_final", "bin_count", "false"),
  db_rules.on_update("rescan_is_final", "rescan", "false"),
  db_rules.on_update("find_is_final", "found_disk", "false"),
  db_rules.on_update("strike_is_final", "strike", "false"),
  db_rules.on_update("restoration_is_final", "restoration", "false"),
  // The rest change only in these ways.
  db_rules.on_update(
    "bin_keeps_its_record",
    "bin",
    """
      new.label = old.label and new.opened_by = old.opened_by and new.opened_at = old.opened_at
        and (old.state = 'open' or new.sealed_by = old.sealed_by)
      """,
  ),
  db_rules.on_update(
    "bin_moves_on_or_is_restored",
    "bin",
    """
      (old.state = 'open' or new.sealed_at = old.sealed_at)
        and (old.state <> 'merged' or new.merged_into = old.merged_into)
        and (old.state <> 'shredded' or new.state = 'shredded' or new.state = 'sealed' and exists (
          select from restoration where bin_id = new.id and after_count >= all (
            select id from bin_count where bin_id = new.id)))
      """,
  ),
  db_rules.on_update(
    "bin_stays_rescanned",
    "bin",
    "old.state <> 'rescanned' or new.state = 'rescanned'",
  ),
  db_rules.on_update(
    "disk_is_only_corrected",
    "disk",
    """
      (new.id, new.bin_id, new.scanned_by, new.scanned_at, new.after_count)
          = (old.id, old.bin_id, old.scanned_by, old.scanned_at, old.after_count)
        and exists (
          select from correction where from_serial = old.serial and to_serial = new.serial
            and id = (select max(id) from correction where disk_id = new.id))
      """,
  ),
  // A rule that read `disk` or `reading` would cost a trigger for each row that's added to them.
  db_rules.on_update(
    "reading_is_only_matched_again",
    "reading",
    """
      new.count_id = old.count_id and new.serial = old.serial
        and exists (
          select from correction
          where id = (select max(id) from correction where disk_id = coalesce(old.disk_id, new.disk_id))
            and (old.disk_id is null and to_serial = new.serial
              or new.disk_id is null and from_serial = old.serial))
      """,
  ),
  // These limit what may be added.
  db_rules.on_insert(
    "restoration_follows_strikes",
    "restoration",
    """
      not exists (
        select from bin_count where bin_id = new.bin_id and kind = 'destruction'
          and not exists (select from strike where count_id = bin_count.id))
      """,
  ),
  db_rules.on_insert(
    "rescan_is_never_struck",
    "strike",
    "not exists (select from rescan where count_id = new.count_id)",
  ),
]

// ## No load is left with stale findings
// Any write to a load's records or findings marks a bin of it as stale. `findings.reassess` clears
// the marks, and nothing commits while one is left.

const stale_marks: List<db.Step> = [
  // Each trigger's argument is a query for the bins to mark, where $1 is the old row and $2 the
  // new.
  db.step(
    "stale_bin",
    """
      create table stale_bin (id bigint primary key);
      create function mark_stale() returns trigger language plpgsql as $$
        begin
          execute 'insert into stale_bin ' || tg_argv[0] || ' on conflict do nothing' using old, new;
          return null;
        end $$
      """,
  ),
  db_rules.always("nothing_is_stale", "stale_bin", "false"),
  db.step(
    "marks_for_merges_and_findings",
    """
      create trigger stale_on_insert after insert on bin for each row
        when (new.merged_into is not null or new.unread_status <> 'waiting')
        execute function mark_stale('select $2.id');
      create trigger stale_on_update after update on bin for each row
        when ((old.merged_into, old.unread_status) is distinct from (new.merged_into, new.unread_status))
        execute function mark_stale('select $2.id');
      create trigger stale_on_write after insert or update or delete on discrepancy for each row
        execute function mark_stale('select unnest(array_remove(array[$1.group_id, $2.group_id], null))')
      """,
  ),
  // An open bin with no counts has nothing to assess.
  db.step(
    "marks_for_scans_and_counts",
    """
      create trigger stale_on_insert after insert on disk referencing new table as added
        execute function mark_stale($$
          select id from bin where id = any(array(select distinct bin_id from added))
            and (state <> 'open' or exists (select from bin_count where bin_id = bin.id)) $$);
      create trigger stale_on_insert after insert on bin_count referencing new table as added
        execute function mark_stale('select bin_id from added');
      create trigger stale_on_insert after insert on restoration referencing new table as added
        execute function mark_stale('select bin_id from added')
      """,
  ),
  // A sighting bears on the bin that was counted, and on the load of its own stay. A reading also
  // bears on the others that share that stay. A find also bears on the new bin, as a scan does.
  db.step(
    "marks_for_sightings",
    """
      create trigger stale_on_insert after insert on reading referencing new table as added
        execute function mark_stale($$
          select bin_id from bin_count where id = any(array(select distinct count_id from added))
          union select bin_id from added, bins_sharing(count_id, disk_id, after_rescan) $$);
      create trigger stale_on_update after update on reading for each row
        execute function mark_stale($$
          select bin_id from bin_count where id = $2.count_id
          union select bin_id from bins_sharing($1.count_id, $1.disk_id, $1.after_rescan)
          union select bin_id from bins_sharing($2.count_id, $2.disk_id, $2.after_rescan) $$);
      create trigger stale_on_insert after insert on strike referencing new table as added
        execute function mark_stale($$
          select bin_id from bin_count where id = any(array(select count_id from added))
          union select bin_id from reading, bins_sharing(count_id, disk_id, after_rescan)
          where count_id = any(array(select count_id from added)) $$);
      create trigger stale_on_insert after insert on found_disk referencing new table as added
        execute function mark_stale($$
          select bin_id from bin_count where id = any(array(select distinct count_id from added))
          union select bin_id from added, stay_of(disk_id, after_rescan)
          union select id from bin where id = any(array(select distinct into_id from added))
            and (state <> 'open' or exists (select from bin_count where bin_id = bin.id)) $$)
      """,
  ),
]
