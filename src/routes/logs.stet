// Uploading and reading a truck's log.
import error
import json { Json }
import server/http { Request, Response, SignedIn }
import server/verbs { Verbs }
import /src/access
import /src/state { database }
import /src/tracking/geo { Latitude, Longitude, Position }
import /src/tracking/logs { Blade, Fix }
import /src/tracking/period { Period }
import ./limits { takes_uploads }

pub fn add_routes(edit router: http.Router<Text>) {
  router.read("GET /trucks/:id/log", show_log)
  router.with(takes_uploads, group => { group.write("POST /trucks/:id/log", add_to_log) })
}

data Entry { at: Moment, lat: Latitude, lon: Longitude, blade: Blade = :unknown }
data Entries is Json { fixes: List<Entry> }

// Allows for a truck whose clock is fast.
const clock_allowance = 10m

// Fixes may come in any order, and more than once. If one is refused, none are saved.
fn add_to_log(caller: SignedIn<Text>, request: Request, id: Str, sent: Entries) -> Response {
  database.write(request, caller, (state, tx) => {
    sender = access.writer_for(state, tx)
    sender.permit_adding_to_log(state, id)
    is_past = sent.fixes.all(entry => entry.at <= tx.now + clock_allowance)
    error.check(is_past, "A fix is in the future.", code: "in_the_future")
    fixes = sent.fixes.map(fix_of)
    if sender.vouches_for_fixes() {
      state.add_dispatcher_fixes(id, fixes)
    } else {
      state.add_operator_fixes(id, fixes)
    }

    http.empty(204)
  })
}

data Window is http.Query { from: Moment, to: Moment }
  where from < to and to - from <= 24h, "must be a period of up to a day"

data LogView is Json { fixes: List<Entry>, overruled: List<Entry> }

fn show_log(caller: SignedIn<Text>, request: Request, id: Str, window: Window) -> LogView {
  database.read(request, state => {
    access.viewer_for(state, caller).permit_seeing_log(state, id)
    period = Period { from: window.from, to: window.to }
    LogView {
      fixes: state.log_during(id, period).map(entry_of),
      overruled: state.overruled_during(id, period).map(entry_of),
    }
  })
}

fn fix_of(entry: Entry) -> Fix {
  Fix { at: entry.at, position: Position { lat: entry.lat, lon: entry.lon }, blade: entry.blade }
}

fn entry_of(fix: Fix) -> Entry {
  Entry { at: fix.at, lat: fix.position.lat, lon: fix.position.lon, blade: fix.blade }
}
