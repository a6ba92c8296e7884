import fake_net
import sql
import server/db { Schema }
import server/test_db
import ./database

with fake_net.Network = test_db.network(), Net = fake_net.FakeNet {}

// A line for each column, constraint, index, view, function and trigger. A rule is a function and
// some triggers.
const catalog: Sql = """
  select concat_ws(' ', table_name, ordinal_position, column_name, udt_name, is_nullable, column_default)
  from information_schema.columns where table_schema = 'public'
  union all select concat_ws(' ', conrelid::regclass, conname, pg_get_constraintdef(oid))
  from pg_constraint where connamespace = 'public'::regnamespace
  union all select indexdef from pg_indexes where schemaname = 'public'
  union all select viewname || definition from pg_views where schemaname = 'public'
  union all select pg_get_functiondef(oid) from pg_proc where pronamespace = 'public'::regnamespace
  union all select pg_get_triggerdef(oid) from pg_trigger where not tgisinternal
  """

fn built_by(steps: [db.Step]) -> Set<Text> {
  with test_db.TestDb = test_db.new(steps) {
    test_db.connect(connection => with db.Pool = db.new_pool(), db.Db = connection {
      Set.of(db.all<Text>(db.unchecked(catalog)))
    })
  }
}

test "schema.stet shows just what the migrations build" {
  (shown, built) = (built_by(today), built_by(database.Migrations.steps))
  expect built.any(line => line.contains("CREATE TRIGGER stale_on_insert"))
  expect built.difference(shown).keys() == []
  expect shown.difference(built).keys() == []
}
