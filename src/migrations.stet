// The history of the database, oldest first. Later steps replace parts of earlier ones, so read
// schema.stet for today's tables and their terms. The comments here only say why a step was needed.
//
// At startup the server runs any step that it hasn't run before. To change a table, add one at the
// very end, and change schema.stet to match. Never edit one that has run. They're cut into lists
// where scenes/upgrades.tests starts from an older database.
part of database

pub const steps_before_read_twice: List<db.Step> = [
  db.app_id("b0958aed8f7b899f"),
  idempotency_sql.create_table,
  db.step(
    "create_account",
    """
      create table account (
        id bigserial primary key,
        name text not null,
        role text not null,
        token_hash bytea unique);
      insert into account (name, role) values ('admin', 'admin')
      """,
  ),
  db.step(
    "create_bin_and_disk",
    """
      create table bin (
        id bigserial primary key,
        label text not null unique,
        state text not null,
        opened_by bigint not null references account,
        opened_at timestamptz not null default now(),
        sealed_by bigint references account,
        sealed_at timestamptz,
        check ((state = 'open') = (sealed_at is null)));
      create table disk (
        id bigserial primary key,
        serial text not null unique,
        bin_id bigint not null references bin,
        scanned_by bigint not null references account,
        scanned_at timestamptz not null default now());
      create index disk_by_bin on disk (bin_id, id)
      """,
  ),
  db_rules.on_update("disk_is_final", "disk", "false"),
  db_rules.on_delete("disk_is_kept", "disk", "false"),
  db_rules.on_delete("bin_is_kept", "bin", "false"),
  db.step(
    "add_merges",
    """
      alter table bin
        add merged_into bigint references bin check (merged_into > id),
        add check ((state = 'merged') = (merged_into is not null));
      create index bin_by_merged_into on bin (merged_into)
      """,
  ),
  db_rules.on_update(
    "bin_only_moves_on",
    "bin",
    """
      (old.state = 'open' or new.sealed_at = old.sealed_at)
        and (old.state <> 'merged' or new.merged_into = old.merged_into)
        and (old.state <> 'shredded' or new.state = 'shredded')
      """,
  ),
  db.step(
    "create_bin_count",
    """
      create table bin_count (
        id bigserial primary key,
        bin_id bigint not null references bin,
        kind text not null,
        counted bigint not null check (counted >= 0),
        from_party text,
        to_party text,
        recorded_by bigint not null references account,
        recorded_at timestamptz not null default now());
      create index bin_count_by_bin on bin_count (bin_id, id)
      """,
  ),
  db_rules.on_update("count_is_final", "bin_count", "false"),
  db_rules.on_delete("count_is_kept", "bin_count", "false"),
  db.step(
    "add_findings",
    """
      alter table bin add unread_status text not null default 'waiting';
      create table discrepancy (
        count_id bigint primary key references bin_count,
        group_id bigint not null references bin,
        expected bigint not null,
        missing bigint not null,
        surplus bigint not null,
        undercount bigint not null,
        in_doubt bigint not null check (in_doubt >= missing));
      create index discrepancy_by_group on discrepancy (group_id)
      """,
  ),
  db.step(
    "create_reading",
    """
      create table reading (
        count_id bigint not null references bin_count,
        serial text not null,
        disk_id bigint references disk,
        primary key (count_id, serial));
      create index reading_by_disk on reading (disk_id)
      """,
  ),
  db_rules.on_update("reading_is_final", "reading", "false"),
  db_rules.on_delete("reading_is_kept", "reading", "false"),
  db.step(
    "create_strike",
    """
      create table strike (
        count_id bigint primary key references bin_count,
        reason text not null,
        struck_by bigint not null references account,
        struck_at timestamptz not null default now());
      create view standing_count as
        select * from bin_count where not exists (select from strike where count_id = bin_count.id)
      """,
  ),
  db_rules.on_update("strike_is_final", "strike", "false"),
  db_rules.on_delete("strike_is_kept", "strike", "false"),
  db.step("create_turn", "create table turn (id int primary key); insert into turn values (1)"),
  db.step(
    "create_standing_reading",
    """
      create view standing_reading as
        select * from reading where count_id not in (select count_id from strike)
      """,
  ),
  // An older build wouldn't clear the marks.
  db.step(
    "create_stale_bin",
    """
      create table stale_bin (id bigint primary key);
      create function mark_stale() returns trigger language plpgsql as $$
        begin
          execute 'insert into stale_bin ' || tg_argv[0] || ' on conflict do nothing' using old, new;
          return null;
        end $$;

      create trigger stale_on_insert after insert on bin for each row
        when (new.merged_into is not null or new.unread_status <> 'waiting')
        execute function mark_stale('select $2.id');
      create trigger stale_on_update after update on bin for each row
        when ((old.merged_into, old.unread_status) is distinct from (new.merged_into, new.unread_status))
        execute function mark_stale('select $2.id');
      create trigger stale_on_write after insert or update or delete on discrepancy for each row
        execute function mark_stale('select unnest(array_remove(array[$1.group_id, $2.group_id], null))');

      create trigger stale_on_insert after insert on disk referencing new table as added
        execute function mark_stale($$
          select id from bin where id = any(array(select distinct bin_id from added))
            and (state <> 'open' or exists (select from bin_count where bin_id = bin.id)) $$);
      create trigger stale_on_insert after insert on bin_count referencing new table as added
        execute function mark_stale('select bin_id from added');
      create trigger stale_on_insert after insert on reading referencing new table as added
        execute function mark_stale($$
          select bin_id from bin_count where id = any(array(select distinct count_id from added))
          union select bin_id from added join disk on disk.id = disk_id $$);
      create trigger stale_on_insert after insert on strike referencing new table as added
        execute function mark_stale($$
          select bin_id from added join bin_count on bin_count.id = count_id
          union select bin_id from added join reading using (count_id) join disk on disk.id = disk_id $$)
      """,
  ).block_rollback(),
  db_rules.always("nothing_is_stale", "stale_bin", "false"),
  db_rules.on_update(
    "bin_keeps_its_record",
    "bin",
    """
      new.label = old.label and new.opened_by = old.opened_by and new.opened_at = old.opened_at
        and (old.state = 'open' or new.sealed_by = old.sealed_by)
      """,
  ),
]

pub const steps_before_after_count: List<db.Step> = steps_before_read_twice + [
  db.step("add_read_twice", "alter table discrepancy add read_twice bigint not null default 0"),
  // Every load is assessed again, for disks that were read twice. An older build would put the old
  // findings back.
  db.step(
    "create_outdated_load",
    """
      create table outdated_load (id bigint primary key references bin);
      insert into outdated_load select id from bin where merged_into is null
      """,
  ).block_rollback(),
  db.step(
    "first_admin_has_no_stored_token",
    """
      update account set token_hash = null where id = 1;
      alter table account add check (id <> 1 or token_hash is null)
      """,
  ),
]

pub const steps_before_shared_stays: List<db.Step> = steps_before_after_count + [
  // `after_count` puts a scan in order with the counts. Their times can't, since each is from
  // before its change took its turn. But they're all that there is for the disks already on
  // record.
  db_rules.drop("disk_is_final"),
  db.step(
    "add_after_count",
    """
      alter table disk add after_count bigint not null default 0;
      update disk set after_count = event.last_count
      from (
        select disk_id, max(count_id) over (order by at) as last_count
        from (
          select id as disk_id, 0 as count_id, scanned_at as at from disk
          union all select null, id, recorded_at from bin_count) as record) as event
      where disk.id = event.disk_id and event.last_count > 0;

      create function last_count() returns bigint language sql stable
        as 'select coalesce(max(id), 0) from bin_count';
      alter table disk alter after_count set default last_count();

      insert into outdated_load select id from bin where state = 'shredded' on conflict do nothing
      """,
  ).block_rollback(),
  db_rules.on_update("scan_is_final", "disk", "false"),
  // An older build would take a restored bin to have been shredded at its first report of all.
  db.step(
    "create_restoration",
    """
      create table restoration (
        bin_id bigint not null references bin,
        after_count bigint not null default last_count(),
        reason text not null,
        restored_by bigint not null references account,
        restored_at timestamptz not null default now(),
        primary key (bin_id, after_count));
      create trigger stale_on_insert after insert on restoration referencing new table as added
        execute function mark_stale('select bin_id from added');

      create view standing_report as
        select id, bin_id, (
          select min(id) from bin_count where bin_id = report.bin_id and kind = 'destruction'
            and id > all (select after_count from restoration where bin_id = report.bin_id)
          ) as shredded_at
        from standing_count report where kind = 'destruction'
      """,
  ).block_rollback(),
  db_rules.on_update("restoration_is_final", "restoration", "false"),
  db_rules.on_delete("restoration_is_kept", "restoration", "false"),
  db_rules.on_insert(
    "restoration_follows_strikes",
    "restoration",
    """
      not exists (
        select from bin_count where bin_id = new.bin_id and kind = 'destruction'
          and not exists (select from strike where count_id = bin_count.id))
      """,
  ),
  db_rules.drop("bin_only_moves_on"),
  db_rules.on_update(
    "bin_moves_on_or_is_restored",
    "bin",
    """
      (old.state = 'open' or new.sealed_at = old.sealed_at)
        and (old.state <> 'merged' or new.merged_into = old.merged_into)
        and (old.state <> 'shredded' or new.state = 'shredded' or new.state = 'sealed' and exists (
          select from restoration where bin_id = new.id and after_count >= all (
            select id from bin_count where bin_id = new.id)))
      """,
  ),
  // An older build would show no corrections.
  db.step(
    "create_correction",
    """
      create table correction (
        id bigserial primary key,
        disk_id bigint not null references disk,
        from_serial text not null,
        to_serial text not null check (to_serial <> from_serial),
        reason text not null,
        corrected_by bigint not null references account,
        corrected_at timestamptz not null default now());
      create index correction_by_disk on correction (disk_id, id);
      create index correction_by_from_serial on correction (from_serial, id);
      create index unmatched_reading_by_serial on reading (serial) where disk_id is null;

      create trigger stale_on_update after update on reading for each row
        execute function mark_stale($$
          select bin_id from bin_count where id = $2.count_id
          union select bin_id from disk where id in ($1.disk_id, $2.disk_id) $$)
      """,
  ).block_rollback(),
  db_rules.on_update("correction_is_final", "correction", "false"),
  db_rules.on_delete("correction_is_kept", "correction", "false"),
  db_rules.drop("scan_is_final"),
  db_rules.on_update(
    "disk_is_only_corrected",
    "disk",
    """
      (new.id, new.bin_id, new.scanned_by, new.scanned_at, new.after_count)
          = (old.id, old.bin_id, old.scanned_by, old.scanned_at, old.after_count)
        and exists (
          select from correction where from_serial = old.serial and to_serial = new.serial
            and id = (select max(id) from correction where disk_id = new.id))
      """,
  ),
  db_rules.drop("reading_is_final"),
  // A rule that read `disk` or `reading` would cost a trigger for each row that's added to them.
  db_rules.on_update(
    "reading_is_only_matched_again",
    "reading",
    """
      new.count_id = old.count_id and new.serial = old.serial
        and exists (
          select from correction
          where id = (select max(id) from correction where disk_id = coalesce(old.disk_id, new.disk_id))
            and (old.disk_id is null and to_serial = new.serial
              or new.disk_id is null and from_serial = old.serial))
      """,
  ),
  // An older build would go by each disk's first stay.
  db.step(
    "create_rescan",
    """
      create table rescan (
        count_id bigint primary key references bin_count,
        from_id bigint not null unique references bin,
        into_id bigint not null unique references bin check (into_id > from_id),
        unique (count_id, into_id));
      create table found_disk (
        count_id bigint not null,
        disk_id bigint not null references disk,
        after_rescan bigint not null check (after_rescan < count_id),
        into_id bigint not null,
        primary key (count_id, disk_id),
        unique (disk_id, after_rescan),
        foreign key (count_id, into_id) references rescan (count_id, into_id));
      create index found_disk_by_bin on found_disk (into_id, disk_id);
      alter table reading add after_rescan bigint not null default 0;
      analyze reading (after_rescan);

      create view stay as
        select id as disk_id, 0::bigint as after_rescan, bin_id, after_count from disk
        union all select disk_id, count_id, into_id, count_id from found_disk;
      create view located_disk as
        select disk.*, coalesce(last_find.count_id, 0) as after_rescan, last_find.into_id,
          coalesce(last_find.into_id, disk.bin_id) as present_bin_id
        from disk left join found_disk last_find on last_find.disk_id = disk.id
          and last_find.count_id >= (
            select count_id from found_disk where disk_id = last_find.disk_id
            order by after_rescan desc limit 1);
      create or replace view standing_reading as
        select * from reading where count_id not in (select count_id from strike);
      create view standing_sighting as
        select count_id, disk_id, after_rescan from standing_reading
        union all select count_id, disk_id, after_rescan from found_disk
      """,
  ).block_rollback(),
  db.step(
    "mark_stale_by_stay",
    """
      create or replace trigger stale_on_insert after insert on reading referencing new table as added
        execute function mark_stale($$
          select bin_id from bin_count where id = any(array(select distinct count_id from added))
          union select bin_id from added join stay using (disk_id, after_rescan) $$);
      create or replace trigger stale_on_insert after insert on strike referencing new table as added
        execute function mark_stale($$
          select bin_id from added join bin_count on bin_count.id = count_id
          union select bin_id
          from added join reading using (count_id) join stay using (disk_id, after_rescan) $$);
      create or replace trigger stale_on_update after update on reading for each row
        execute function mark_stale($$
          select bin_id from bin_count where id = $2.count_id
          union select bin_id from stay
          where (disk_id, after_rescan) in (($1.disk_id, $1.after_rescan), ($2.disk_id, $2.after_rescan)) $$);
      create trigger stale_on_insert after insert on found_disk referencing new table as added
        execute function mark_stale($$
          select bin_id from bin_count where id = any(array(select distinct count_id from added))
          union select bin_id from added join stay using (disk_id, after_rescan)
          union select id from bin where id = any(array(select distinct into_id from added))
            and (state <> 'open' or exists (select from bin_count where bin_id = bin.id)) $$)
      """,
  ),
  db_rules.on_update("rescan_is_final", "rescan", "false"),
  db_rules.on_delete("rescan_is_kept", "rescan", "false"),
  db_rules.on_update("find_is_final", "found_disk", "false"),
  db_rules.on_delete("find_is_kept", "found_disk", "false"),
  db_rules.on_insert(
    "rescan_is_never_struck",
    "strike",
    "not exists (select from rescan where count_id = new.count_id)",
  ),
  db_rules.on_update(
    "bin_stays_rescanned",
    "bin",
    "old.state <> 'rescanned' or new.state = 'rescanned'",
  ),
  // These give the same rows as before, in ways that don't hang on statistics.
  db.step(
    "look_up_by_index",
    """
      create function stay_of(disk_id bigint, after_rescan bigint) returns setof stay
        language sql stable
        as 'select * from stay where disk_id = $1 and after_rescan = $2 offset 0';
      create or replace view standing_report as
        select id, bin_id, (
          select min(id + 0) from bin_count where bin_id = report.bin_id and kind = 'destruction'
            and id > all (select after_count from restoration where bin_id = report.bin_id)
          ) as shredded_at
        from standing_count report where kind = 'destruction';

      create or replace trigger stale_on_insert after insert on reading referencing new table as added
        execute function mark_stale($$
          select bin_id from bin_count where id = any(array(select distinct count_id from added))
          union select bin_id from added, stay_of(disk_id, after_rescan) $$);
      create or replace trigger stale_on_insert after insert on strike referencing new table as added
        execute function mark_stale($$
          select bin_id from bin_count where id = any(array(select count_id from added))
          union select bin_id from reading, stay_of(disk_id, after_rescan)
          where count_id = any(array(select count_id from added)) $$);
      create or replace trigger stale_on_insert after insert on found_disk referencing new table as added
        execute function mark_stale($$
          select bin_id from bin_count where id = any(array(select distinct count_id from added))
          union select bin_id from added, stay_of(disk_id, after_rescan)
          union select id from bin where id = any(array(select distinct into_id from added))
            and (state <> 'open' or exists (select from bin_count where bin_id = bin.id)) $$)
      """,
  ),
]

pub type Migrations {}

pub Migrations is db.Schema {
  steps = steps_before_shared_stays + [
    // Shredded and rescanned loads are assessed again. An older build would let a disk that was
    // already shredded explain a handoff.
    db.step(
      "mark_stale_by_shared_stay",
      """
        create function bins_sharing(count_id bigint, disk_id bigint, after_rescan bigint)
          returns table (bin_id bigint) language sql stable as '
            select bin_id from stay_of($2, $3)
            union all select (select bin_id from bin_count where id = seen.count_id)
            from standing_sighting seen where count_id <> $1 and disk_id = $2 and after_rescan = $3
            offset 0';

        create or replace trigger stale_on_insert after insert on reading referencing new table as added
          execute function mark_stale($$
            select bin_id from bin_count where id = any(array(select distinct count_id from added))
            union select bin_id from added, bins_sharing(count_id, disk_id, after_rescan) $$);
        create or replace trigger stale_on_insert after insert on strike referencing new table as added
          execute function mark_stale($$
            select bin_id from bin_count where id = any(array(select count_id from added))
            union select bin_id from reading, bins_sharing(count_id, disk_id, after_rescan)
            where count_id = any(array(select count_id from added)) $$);
        create or replace trigger stale_on_update after update on reading for each row
          execute function mark_stale($$
            select bin_id from bin_count where id = $2.count_id
            union select bin_id from bins_sharing($1.count_id, $1.disk_id, $1.after_rescan)
            union select bin_id from bins_sharing($2.count_id, $2.disk_id, $2.after_rescan) $$);

        insert into outdated_load select id from bin where state in ('shredded', 'rescanned')
          on conflict do nothing
        """,
    ).block_rollback(),
    db.step(
      "record_arrivals",
      """
        create function arrival() returns timestamptz language sql stable
          as $$ select coalesce(nullif(current_setting('request.arrival', true), '')::timestamptz, now()) $$;
        alter table bin alter opened_at set default arrival();
        alter table disk alter scanned_at set default arrival();
        alter table bin_count alter recorded_at set default arrival();
        alter table strike alter struck_at set default arrival();
        alter table restoration alter restored_at set default arrival();
        alter table correction alter corrected_at set default arrival()
        """,
    ),
  ]
}
