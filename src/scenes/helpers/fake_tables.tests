// A fake server of tables, and the answers that tests give it.
import server/scenarios { FakeResponse, PeerRequest, Peers, becomes_true, wait }
import ../../symbols { Function, encode_table }

// Release N has main, draw, save and the library's sort at 0xN00, 0xN10, 0xN20 and 0xN30.
pub fn table_json(release: Int) -> Text {
  var functions = List<Text>()
  for at, name in ["main", "draw", "save", "sort"] {
    range = "\"start\":\"0x{release}{at}0\",\"end\":\"0x{release}{at + 1}0\""
    functions.push("\{\"name\":\"{name}\",{range},\"library\":{name == "sort"}\}")
  }

  "\{\"functions\":[{functions.join(",")}]\}"
}

// It has a table for every release, apart from those that a test gives another response.
pub shared type FakeTables {
  pub responses: Map<Int, FakeResponse> = Map(),
  pub requested: List<Int> = [],
}

pub FakeTables is Peers {
  fn respond(edit self, request: PeerRequest) -> FakeResponse {
    ["GET", name] = request.route else panic("tables are only read")
    release = name.trim_suffix(".json").to_int() else panic("a table is named for its release")
    @requested.push(release)
    @responses.get(release) else FakeResponse { body: table_json(release) }
  }
}

with Peers = FakeTables {}

pub const not_found = FakeResponse { status: 404 }
pub const never_answers = FakeResponse { delay_ms: 3_600_000 }
pub const empty_table = FakeResponse { body: `{"functions":[]}` }

pub const bad_answers = [
  not_found,
  FakeResponse { status: 503 },
  FakeResponse { body: "broken" },
  never_answers,
]

pub fn upload(release: Int, entries: [Function]) {
  Peers.responses[release] = FakeResponse { body: encode_table(entries) }
}

// The worker asks for a new release's table as soon as it has read one of its reports.
pub fn is_read_within(limit: Duration, release: Int) -> Bool {
  becomes_true(limit, () => Peers.requested.has(release))
}

// The same for just that delay, give or take 100 ms.
pub fn is_read_after(delay: Duration, release: Int) -> Bool {
  if delay > 0s {
    wait(delay - 100ms)
    if Peers.requested.has(release) { return false }
    wait(100ms)
  }

  wait(100ms)
  Peers.requested.has(release)
}
