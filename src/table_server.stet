// Fetches a release's table, from RELEASE.json below the server's address.
import cores
import system
import web
import ./attempts { Setback }
import ./reports { Release }
import ./symbols { Table }

// A large table may take a long time, as long as it keeps coming.
const max_silence = 10s
const max_download_time = 10m

pub type TableServer { api: web.Client }

pub data NoTable { setback: Setback, reason: Text }

pub fn TableServer.at(address: Url) -> TableServer {
  TableServer { api: web.Client { site: web.site(address), timeout: max_silence } }
}

pub fn TableServer.fetch(self, release: Release) -> Table fails NoTable {
  source = @download(release) catch e {
    fail NoTable { setback: setback_of(e), reason: e.describe() }
  }

  // Parsing a large table on this core would hold up the reports.
  parsed = cores.compute(() => symbols.parse(source)) catch e {
    fail NoTable { setback: :unavailable, reason: "its table is broken: {e}" }
  }

  parsed else fail NoTable { setback: :outage, reason: "the worker is stopping" }
}

fn TableServer.download(self, release: Release) -> List<u8> {
  request = web.Request { max_body: system.no_limit }
  var call = @api.open("/{release}.json", request, time_limit: max_download_time)
  var source = List<u8>(), piece = List<u8>()
  while call.next(edit piece) { source.extend(piece) }
  source
}

// Some file stores respond with 403 for a missing file, so this doesn't look for 404 alone.
fn setback_of(failure: web.SendResult) -> Setback {
  match failure.status() {
    some(408 | 429) => :outage
    some(300..=499) => :unavailable
    else => :outage
  }
}
