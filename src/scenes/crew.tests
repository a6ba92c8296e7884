// What the scenes share: someone in each role, and a method for each thing that they do. Lists of
// labels or serial numbers are passed and returned as one text, with spaces between them.
import json
import server/scenarios { Reply, TestClient, as_user }
import /src/access { Role }
import /src/main { admin_token, with_server }

// ## Signing in

pub fn with_token(name: Str, token: Str) -> TestClient {
  as_user(name).with_header("authorization", "Bearer {token}")
}

pub fn admin() -> TestClient { with_token("admin", admin_token) }

pub fn hire(name: Str, role: Role) -> TestClient {
  body = json.object().put("name", name).put("role", role.name).finish()
  with_token(name, admin().post("/accounts", body).text_at("token"))
}

pub data Crew {
  technician: TestClient,
  handler: TestClient,
  contractor: TestClient,
  auditor: TestClient,
}

pub fn hire_crew() -> Crew {
  Crew {
    technician: hire("tess", :technician),
    handler: hire("hal", :handler),
    contractor: hire("cory", :contractor),
    auditor: hire("ada", :auditor),
  }
}

pub fn with_crew(scene: fn(Crew)) { with_server(() => scene(hire_crew())) }

// ## Lists and replies

pub fn list_of(words: Str) -> List<Text> { words.words().map(word => Text(word)) }

// One field of each item of a list in a reply, with spaces between them.
pub fn column(reply: Reply, list: Str, field: Str) -> Text {
  List.filled_by(reply.int_at("{list}.size"), at => reply.text_at("{list}.{at}.{field}")).join(" ")
}

pub fn is_refused(reply: Reply, code: Str) -> Bool {
  reply.status() == 409 and reply.text_at("code") == code
}

// ## Making records
// A method whose name begins with `try_` returns the reply, as do `open`, `scan` and `seal`. The
// others expect to succeed, and return the id of any count that they make.

pub fn Crew.open(self, label: Str) -> Reply {
  @technician.post("/bins", json.object().put("label", label).finish())
}

pub fn Crew.scan(self, label: Str, disks: Str) -> Reply {
  @technician.post("/bins/{label}/disks", json.object().put("serials", list_of(disks)).finish())
}

pub fn Crew.seal(self, label: Str) -> Reply { @technician.post("/bins/{label}/seal", "") }

pub fn Crew.fill(self, label: Str, disks: Str) {
  expect @open(label).status() == 201
  expect @scan(label, disks).status() == 200
  expect @seal(label).status() == 200
}

// Fills each bin X with X1, X2 and X3.
pub fn Crew.fill_with_three_each(self, labels: Str) {
  for label in list_of(labels) { @fill(label, "{label}1 {label}2 {label}3") }
}

pub fn Crew.try_merge(self, labels: Str, into: Str) -> Reply {
  @handler.post("/merges", json.object().put("bins", list_of(labels)).put("into", into).finish())
}

pub fn Crew.merge(self, labels: Str, into: Str) { expect @try_merge(labels, into).status() == 201 }

pub fn Crew.try_hand_off(self, label: Str, count: Int) -> Reply {
  body = json.object().put("from", "Hall 1").put("to", "Dock").put("count", count).finish()
  @handler.post("/bins/{label}/handoffs", body)
}

pub fn Crew.hand_off(self, label: Str, count: Int) -> Int {
  @try_hand_off(label, count).int_at("id")
}

pub fn Crew.try_shred(self, label: Str, total: Int, disks: Str = "") -> Reply {
  body = json.object().put("total", total).put("serials", list_of(disks)).finish()
  @contractor.post("/bins/{label}/destruction", body)
}

pub fn Crew.shred(self, label: Str, total: Int, disks: Str = "") -> Int {
  @try_shred(label, total, disks).int_at("id")
}

pub fn Crew.try_rescan(self, label: Str, into: Str, disks: Str) -> Reply {
  body = json.object().put("serials", list_of(disks)).put("into", into).finish()
  @technician.post("/bins/{label}/rescan", body)
}

pub fn Crew.rescan(self, label: Str, into: Str, disks: Str) -> Int {
  @try_rescan(label, into, disks).int_at("id")
}

pub fn Crew.try_strike(self, count_id: Int) -> Reply {
  @auditor.post("/counts/{count_id}/strike", `{"reason":"a slip of the pen"}`)
}

pub fn Crew.strike(self, count_id: Int) { expect @try_strike(count_id).status() == 204 }

pub fn Crew.try_restore(self, label: Str, reason: Str = "the wrong label") -> Reply {
  @auditor.post("/bins/{label}/restore", json.object().put("reason", reason).finish())
}

pub fn Crew.restore(self, label: Str) { expect @try_restore(label).status() == 204 }

pub fn Crew.try_correct(self, serial: Str, to: Str, reason: Str = "mistyped") -> Reply {
  body = json.object().put("serial", serial).put("to", to).put("reason", reason).finish()
  @auditor.post("/corrections", body)
}

pub fn Crew.correct(self, serial: Str, to: Str) { expect @try_correct(serial, to).status() == 204 }

// ## Asking as an auditor

pub fn Crew.disks(self, status: Str) -> Text {
  column(@auditor.get("/disks?status={status}"), "items", "serial")
}

// The disks that were scanned or rescanned into a bin.
pub fn Crew.disks_of(self, label: Str) -> Text {
  column(@auditor.get("/disks?bin={label}"), "items", "serial")
}

pub fn Crew.missing(self) -> Int { @auditor.get("/summary").int_at("missing") }

pub fn Crew.in_doubt_and_missing(self) -> (Int, Int) {
  (@auditor.get("/summary").int_at("in_doubt"), @missing())
}

// Each listed count's id, and what's said of it.
pub fn Crew.listed(self, fields: Str) -> List<List<Int>> {
  reply = @auditor.get("/discrepancies")
  List.filled_by(reply.int_at("items.size"), at => {
    list_of("id {fields}").map(field => reply.int_at("items.{at}.{field}"))
  })
}

// The disks that a discrepancy could involve.
pub fn Crew.group(self, count_id: Int) -> Text {
  column(@auditor.get("/discrepancies/{count_id}/disks"), "items", "serial")
}

pub fn Crew.certificate(self, label: Str) -> Reply { @auditor.get("/bins/{label}/certificate") }

// The serial numbers on a bin's certificate, with spaces between them, or the code of its refusal.
pub fn Crew.certified(self, label: Str) -> Text {
  reply = @certificate(label)
  if reply.status() == 409 { return reply.text_at("code") }
  expect reply.status() == 200 and reply.text_at("bin") == label
  expect reply.int_at("disks") == reply.int_at("serials.size")
  List.filled_by(reply.int_at("disks"), at => reply.text_at("serials.{at}")).join(" ")
}

// The serial number, bin and report of each.
pub fn read_elsewhere_on(certificate: Reply) -> List<Text> {
  List.filled_by(certificate.int_at("read_elsewhere.size"), at => {
    ["serial", "bin", "report"]
      .map(field => certificate.text_at("read_elsewhere.{at}.{field}"))
      .join(" ")
  })
}

// All that an auditor is told of the disks and the discrepancies, but for counts' ids and times.
pub fn Crew.findings(self) -> List<Text> {
  (all_disks, listed) = (@auditor.get("/disks"), @auditor.get("/discrepancies"))
  numbers = "expected counted missing in_doubt surplus undercount read_twice"
  [@auditor.get("/summary").body]
    + ["serial", "status", "bin"].map(field => column(all_disks, "items", field))
    + ["kind", "bin", "group"].map(field => column(listed, "items", field))
    + @listed(numbers).map(row => "{row[1..]}")
}

// The discrepancies, their groups and the totals tell one story, whether or not the counts are
// true.
pub fn Crew.expect_findings_to_agree(self) {
  var involved = Set<Text>(), missing = 0
  listed = @auditor.get("/discrepancies")
  for at in 0..listed.int_at("items.size") {
    group = list_of(@group(listed.int_at("items.{at}.id")))
    expect listed.int_at("items.{at}.in_doubt") == group.size
    missing += listed.int_at("items.{at}.missing")
    involved.extend(group)
  }

  expect involved == Set.of(list_of(@disks("in_doubt")))
  expect @missing() == missing and missing <= involved.size
}
