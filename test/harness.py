"""Starts the built server for a script, and calls it as each role."""
import http.client
import json
import math
import os
import subprocess
import time
from contextlib import contextmanager
from types import SimpleNamespace

ADMIN_TOKEN = "the-admin-token-for-this-script"
PORT = int(os.environ["PORT"])
TABLES = ["bin", "disk", "bin_count", "reading", "strike", "rescan", "found_disk", "discrepancy"]

# The largest requests should take a few seconds. This allows for a busy machine.
PROMPTLY = 15


def call(token, method, path, body=None, status=None):
    connection = http.client.HTTPConnection("127.0.0.1", PORT, timeout=60)
    headers = {"authorization": f"Bearer {token}", "content-type": "application/json"}
    connection.request(method, path, None if body is None else json.dumps(body), headers)
    reply = connection.getresponse()
    text = reply.read()
    connection.close()
    is_expected = reply.status < 300 if status is None else reply.status == status
    assert is_expected, (method, path, reply.status, text)
    return json.loads(text) if text else None


@contextmanager
def timed(what, limit=math.inf):
    """Prints how long the block took, and leaves that in `seconds`. It must be under `limit`."""
    stopwatch = SimpleNamespace(seconds=None)
    began = time.monotonic()
    yield stopwatch
    stopwatch.seconds = time.monotonic() - began
    print(f"{stopwatch.seconds:6.2f} s  {what}", flush=True)
    assert stopwatch.seconds < limit, f"{what} took over {limit:.1f} s"


def wait_for_server():
    for _ in range(300):
        try:
            return http.client.HTTPConnection("127.0.0.1", PORT).connect()
        except ConnectionRefusedError:
            time.sleep(0.1)
    raise SystemExit("the server didn't start")


class Crew:
    def __init__(self):
        self.technician, self.handler, self.contractor, self.auditor = (
            call(ADMIN_TOKEN, "POST", "/accounts", {"name": role, "role": role})["token"]
            for role in ["technician", "handler", "contractor", "auditor"]
        )

    def fill(self, label, serials):
        call(self.technician, "POST", "/bins", {"label": label})
        call(self.technician, "POST", f"/bins/{label}/disks", {"serials": serials})
        call(self.technician, "POST", f"/bins/{label}/seal")

    def merge(self, labels, into):
        call(self.handler, "POST", "/merges", {"bins": labels, "into": into})

    def hand_off(self, label, count):
        body = {"from": "Hall", "to": "Dock", "count": count}
        return call(self.handler, "POST", f"/bins/{label}/handoffs", body)["id"]

    def shred(self, label, total, serials):
        body = {"total": total, "serials": serials}
        return call(self.contractor, "POST", f"/bins/{label}/destruction", body)["id"]

    def rescan(self, label, into, serials):
        body = {"serials": serials, "into": into}
        return call(self.technician, "POST", f"/bins/{label}/rescan", body)["id"]

    def strike(self, count_id):
        call(self.auditor, "POST", f"/counts/{count_id}/strike", {"reason": "mistaken"})

    def restore(self, label):
        call(self.auditor, "POST", f"/bins/{label}/restore", {"reason": "the wrong bin"})

    def correct(self, serial, to):
        call(self.auditor, "POST", "/corrections", {"serial": serial, "to": to, "reason": "typo"})

    def get(self, path, status=None):
        return call(self.auditor, "GET", path, status=status)

    def totals(self):
        with timed("the summary"):
            summary = self.get("/summary")
        return {name: summary[name] for name in ["destroyed", "waiting", "in_doubt", "missing"]}

    def expect_change(self, before, **changes):
        """Since `before`, each total has changed by just this much, or by 0 if it isn't named."""
        changed = {name: now - before[name] for name, now in self.totals().items()}
        assert changed == {**dict.fromkeys(before, 0), **changes}, changed


def run_sql(statements):
    quietly = ["-qc", "set client_min_messages = error"]
    subprocess.run(["psql", os.environ["DATABASE_URL"], *quietly, "-c", statements], check=True)


def add_sealed_bins(prefix, bins, disks, handoffs):
    """Fills bins and counts them truly, sooner than requests could. P7 holds P7-0 and so on."""
    run_sql(f"""
        insert into bin (label, state, opened_by)
        select '{prefix}' || n, 'open', 2 from generate_series(0, {bins - 1}) n;
        insert into disk (serial, bin_id, scanned_by, after_count)
        select label || '-' || n, id, 2, (select last_count())
        from bin, generate_series(0, {disks - 1}) n where state = 'open' order by id, n;
        insert into bin_count (bin_id, kind, counted, from_party, to_party, recorded_by)
        select id, 'handoff', {disks}, 'Hall', 'Dock', 3
        from bin, generate_series(1, {handoffs}) where state = 'open' order by id;
        update bin set state = 'sealed', sealed_by = 2, sealed_at = now() where state = 'open';
        delete from stale_bin
        """)
    return [f"{prefix}{n}" for n in range(bins)]


def add_one_rescanned_disk(crew):
    """It's left waiting in the bin AGAIN."""
    crew.fill("ONE", ["ONE-1"])
    crew.rescan("ONE", "AGAIN", ["ONE-1"])


def add_small_loads(crew, has_losses):
    """Of 60 bins of five, every fourth is rescanned, and the rest are shredded with two read."""
    for n, label in enumerate(add_sealed_bins("SMALL", bins=60, disks=5, handoffs=1)):
        serials = [f"{label}-{disk}" for disk in range(5)]
        if n % 4 == 0:
            crew.rescan(label, f"{label}R", serials)
        else:
            crew.shred(label, 4 if has_losses and n % 2 == 0 else 5, serials[:2])


def stop_autovacuum():
    """Postgres's statistics then stay as they are, until the script runs `analyze`."""
    for table in TABLES:
        run_sql(f"alter table {table} set (autovacuum_enabled = false)")


@contextmanager
def running_server():
    """Gives a crew for a server that starts on an empty database, and is stopped afterward."""
    run_sql("drop owned by current_user")
    server = subprocess.Popen([os.environ["PROGRAM"]], env={**os.environ, "ADMIN_TOKEN": ADMIN_TOKEN})
    try:
        wait_for_server()
        yield Crew()
    finally:
        server.terminate()
        server.wait()
