// Uploading and reading a truck's log.
import error
import json { Json }
import server/http { Request, Response, SignedIn }
import server/verbs { Verbs }
import /src/access
import /src/state { database, State }
import /src/tracking/geo { Latitude, Longitude, Position }
import /src/tracking/logs { Blade, Fix, additions, combined, max_fixes_per_piece, piece_of }
import /src/tracking/period { Period }

pub fn add_routes(edit router: http.Router<Text>) {
  router.read("GET /trucks/:id/log", show_log)
  router.with(http.Options { max_body: 2_000_000, cpu: 2s }, group => {
    group.write("POST /trucks/:id/log", add_to_log)
  })
}

data Entry { at: Moment, lat: Latitude, lon: Longitude, blade: Blade = :unknown }
data Entries is Json { fixes: List<Entry> }

// Allows for a truck whose clock is fast.
const clock_allowance = 10m

// Fixes may come in any order, and more than once. If one is refused, none are saved.
fn add_to_log(caller: SignedIn<Text>, request: Request, id: Str, sent: Entries) -> Response {
  database.write(request, caller, (state, tx) => {
    sender = access.writer_for(state, tx)
    sender.permit_adding_to_log(state, id)
    is_vouched = sender.vouches_for_fixes()
    late_for = if is_vouched { 0 } else { state.cases.size() }
    fixes = sent.fixes.map(entry => Fix {
      at: entry.at,
      position: Position { lat: entry.lat, lon: entry.lon },
      blade: entry.blade,
      late_for,
    })

    is_past = fixes.all(fix => fix.at <= tx.now + clock_allowance)
    error.check(is_past, "A fix is in the future.", code: "in_the_future")
    for piece, batch in fixes.group_by(fix => piece_of(fix.at)) {
      add_to_piece(edit state, (id, piece), batch, is_vouched)
    }

    http.empty(204)
  })
}

fn add_to_piece(edit state: State, key: (Text, Moment), sent: [Fix], is_vouched: Bool) {
  (own, vouched) = (state.logs.get(key) else [], state.vouched.get(key) else [])
  if is_vouched {
    // It's as if the late fixes had never been sent.
    added = admitted(combined(own.filter(fix => not fix.is_late_for_any()), vouched), sent)
    state.vouched.put(key, combined(vouched, added))
  } else {
    added = admitted(combined(own, vouched), sent)
    state.logs.put(key, combined(own, added))
  }
}

// The fixes that are new to a piece. Fails with 409 unless they agree with it, and it has room.
fn admitted(piece: [Fix], sent: [Fix]) -> List<Fix> {
  added = additions(piece, sent) catch _ {
    fail error.conflict("The log has a different fix for one of those times.", code: "log_differs")
  }

  if not added.is_empty() and piece.size + added.size > max_fixes_per_piece {
    fail error.conflict(
      "A log holds at most {max_fixes_per_piece} fixes for each ten minutes.",
      code: "log_full",
    )
  }

  added
}

data Window is http.Query { from: Moment, to: Moment }
  where from < to and to - from <= 24h, "must be a period of up to a day"

data LogView is Json { fixes: List<Entry>, overruled: List<Entry> }

fn show_log(caller: SignedIn<Text>, request: Request, id: Str, window: Window) -> LogView {
  database.read(request, state => {
    access.viewer_for(state, caller).permit_seeing_log(state, id)
    period = Period { from: window.from, to: window.to }
    LogView {
      fixes: state.log_during(id, period).map(entry_of),
      overruled: state.overruled_during(id, period).map(entry_of),
    }
  })
}

fn entry_of(fix: Fix) -> Entry {
  Entry { at: fix.at, lat: fix.position.lat, lon: fix.position.lon, blade: fix.blade }
}
