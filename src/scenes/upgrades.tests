// The server starts on a database that an older build wrote.
import sql
import server/test_db
import /src/database
import /src/main { with_upgraded_server }
import ./crew { hire_crew }

with main

test "findings that were saved under older rules are replaced at startup" {
  read_twice: Sql = """
    do $$ begin
      insert into bin (label, state, opened_by, sealed_by, sealed_at, unread_status)
      values ('A', 'shredded', 1, 1, now(), 'destroyed'), ('B', 'shredded', 1, 1, now(), 'destroyed');
      insert into disk (serial, bin_id, scanned_by) values ('A1', 1, 1), ('A2', 1, 1), ('B1', 2, 1);
      insert into bin_count (bin_id, kind, counted, recorded_by)
      values (1, 'destruction', 2, 1), (2, 'destruction', 2, 1);
      insert into reading values (1, 'A1', 1), (2, 'A1', 1);
      delete from stale_bin;
    end $$
    """
  with_upgraded_server(database.steps_before_read_twice, read_twice, () => {
    crew = hire_crew()
    expect crew.disks("in_doubt") == "A2" and crew.disks("destroyed") == "A1 B1"
    expect test_db.rows("select id from outdated_load").is_empty()
  })
}

test "a load that's already on record is judged by when its stray was scanned in" {
  // Both bins are handed off with a disk too many. Y1 is scanned in between, and Z1 afterward.
  certified: Sql = """
    do $$ begin
      insert into bin (label, state, opened_by, sealed_by, sealed_at, unread_status)
      values ('A', 'shredded', 1, 1, now(), 'destroyed'), ('B', 'shredded', 1, 1, now(), 'destroyed'),
        ('Z', 'sealed', 1, 1, now(), 'waiting');
      insert into disk (serial, bin_id, scanned_by, scanned_at)
      values ('A1', 1, 1, now()), ('B1', 2, 1, now()),
        ('Y1', 3, 1, now() + '2 s'), ('Z1', 3, 1, now() + '4 s');
      insert into bin_count (bin_id, kind, counted, recorded_by, recorded_at)
      values (1, 'handoff', 2, 1, now() + '1 s'), (2, 'handoff', 2, 1, now() + '3 s'),
        (1, 'destruction', 2, 1, now() + '5 s'), (2, 'destruction', 2, 1, now() + '6 s');
      insert into reading values (3, 'Z1', 4), (4, 'Y1', 3);
      delete from stale_bin;
    end $$
    """
  with_upgraded_server(database.steps_before_after_count, certified, () => {
    crew = hire_crew()
    expect crew.disks("in_doubt") == "A1" and crew.disks("destroyed") == "B1 Y1 Z1"
  })
}

test "a load that's already on record is judged by whether its stray had been shredded" {
  // R's report read Q1. Then P's did, and a rescan of S found it. Both were handed off with one
  // over.
  certified: Sql = """
    do $$ begin
      insert into bin (label, state, opened_by, sealed_by, sealed_at, unread_status)
      values ('Q', 'sealed', 1, 1, now(), 'waiting'), ('R', 'shredded', 1, 1, now(), 'destroyed'),
        ('P', 'shredded', 1, 1, now(), 'destroyed'), ('S', 'rescanned', 1, 1, now(), 'destroyed'),
        ('T', 'sealed', 1, 1, now(), 'waiting');
      insert into disk (serial, bin_id, scanned_by) values ('Q1', 1, 1), ('P1', 3, 1);
      insert into bin_count (bin_id, kind, counted, recorded_by)
      values (2, 'destruction', 1, 1), (3, 'handoff', 2, 1), (3, 'destruction', 2, 1),
        (4, 'handoff', 1, 1), (4, 'rescan', 1, 1);
      insert into reading values (1, 'Q1', 1), (3, 'Q1', 1);
      insert into rescan values (5, 4, 5);
      insert into found_disk values (5, 1, 0, 5);
      delete from stale_bin;
    end $$
    """
  with_upgraded_server(database.steps_before_shared_stays, certified, () => {
    crew = hire_crew()
    expect crew.listed("surplus") == [[2, 1], [4, 1]] and crew.certified("P") == "in_doubt"
  })
}
