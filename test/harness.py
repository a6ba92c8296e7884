"""Starts the built server for a script, and calls it as each role."""
import http.client
import json
import os
import subprocess
import time
from contextlib import contextmanager

ADMIN_TOKEN = "the-admin-token-for-this-script"
PORT = int(os.environ["PORT"])


def call(token, method, path, body=None, status=None):
    connection = http.client.HTTPConnection("127.0.0.1", PORT, timeout=60)
    headers = {"authorization": f"Bearer {token}", "content-type": "application/json"}
    connection.request(method, path, None if body is None else json.dumps(body), headers)
    reply = connection.getresponse()
    text = reply.read()
    connection.close()
    is_expected = reply.status < 300 if status is None else reply.status == status
    assert is_expected, (method, path, reply.status, text)
    return json.loads(text) if text else None


def timed(what, action):
    began = time.monotonic()
    result = action()
    print(f"{time.monotonic() - began:6.2f} s  {what}", flush=True)
    return result


def wait_for_server():
    for _ in range(300):
        try:
            return http.client.HTTPConnection("127.0.0.1", PORT).connect()
        except ConnectionRefusedError:
            time.sleep(0.1)
    raise SystemExit("the server didn't start")


class Crew:
    def __init__(self):
        self.technician, self.handler, self.contractor, self.auditor = (
            call(ADMIN_TOKEN, "POST", "/accounts", {"name": role, "role": role})["token"]
            for role in ["technician", "handler", "contractor", "auditor"]
        )

    def fill(self, label, serials):
        call(self.technician, "POST", "/bins", {"label": label})
        call(self.technician, "POST", f"/bins/{label}/disks", {"serials": serials})
        call(self.technician, "POST", f"/bins/{label}/seal")

    def merge(self, labels, into):
        call(self.handler, "POST", "/merges", {"bins": labels, "into": into})

    def hand_off(self, label, count):
        body = {"from": "Hall", "to": "Dock", "count": count}
        return call(self.handler, "POST", f"/bins/{label}/handoffs", body)["id"]

    def shred(self, label, total, serials):
        body = {"total": total, "serials": serials}
        return call(self.contractor, "POST", f"/bins/{label}/destruction", body)["id"]

    def rescan(self, label, into, serials):
        body = {"serials": serials, "into": into}
        return call(self.technician, "POST", f"/bins/{label}/rescan", body)["id"]

    def strike(self, count_id):
        call(self.auditor, "POST", f"/counts/{count_id}/strike", {"reason": "mistaken"})

    def restore(self, label):
        call(self.auditor, "POST", f"/bins/{label}/restore", {"reason": "the wrong bin"})

    def correct(self, serial, to):
        call(self.auditor, "POST", "/corrections", {"serial": serial, "to": to, "reason": "typo"})

    def get(self, path, status=None):
        return call(self.auditor, "GET", path, status=status)

    def totals(self):
        summary = timed("the summary", lambda: self.get("/summary"))
        return [summary[name] for name in ["destroyed", "waiting", "in_doubt", "missing"]]


def run_sql(statements):
    subprocess.run(["psql", os.environ["DATABASE_URL"], "-qc", statements], check=True)


@contextmanager
def running_server():
    """Gives a crew for a server that's stopped afterward."""
    server = subprocess.Popen([os.environ["PROGRAM"]], env={**os.environ, "ADMIN_TOKEN": ADMIN_TOKEN})
    try:
        wait_for_server()
        yield Crew()
    finally:
        server.terminate()
        server.wait()
