// What a truck records: where it was, when, and whether its blade was down.
import json { Json }
import ./geo { Position }

// `doubt` orders them by how unlikely a pass is to have done damage.
pub table Blade | doubt: Int {
  down          | 0
  unknown       | 1
  up            | 2
}

pub Blade is Json

// One entry in a log. It's late for the first `late_for` claims that were ever filed. That's a
// count and not a time, since a clock can be set back, or give two changes the same time.
pub data Fix { at: Moment, position: Position, blade: Blade, late_for: Size = 0 }

pub fn Fix.is_late_for_any(self) -> Bool { @late_for > 0 }

fn Fix.differs_from(self, other: Fix) -> Bool {
  @position != other.position or @blade != other.blade
}

// Here and below, a log is in order of time.
pub fn fix_at(log: [Fix], at: Moment) -> Fix? {
  found = try log.get(log.partition_point(fix => fix.at < at))
  if found.at == at { found } else { none }
}

// A log has another fix for that time.
pub data Contradiction {}

// The fixes that were sent and aren't in a log yet, in order of time and with each once. A log is
// evidence, so a fix can be sent again but can't be changed.
pub fn additions(log: [Fix], sent: [Fix]) -> List<Fix> {
  var added = List<Fix>()
  for fix in sent.sorted_by(fix => fix.at) {
    match fix_at(log, fix.at) else fix_at(added, fix.at) {
      some(known) => if known.differs_from(fix) { fail Contradiction {} }
      none => added.push(fix)
    }
  }

  added
}

pub spec fn lists(fixes: [Fix], fix: Fix) -> Bool {
  any each in fixes { identical(each, fix) }
}

// Whether a log has just the fixes of two others, apart from those of `under` whose times `over`
// has.
pub spec fn is_combined(log: [Fix], under: [Fix], over: [Fix]) -> Bool {
  every fix in log { lists(under, fix) or lists(over, fix) }
    and every fix in over { lists(log, fix) }
    and every fix in under {
      lists(log, fix) or any other in over { other.at == fix.at }
    }
}

// Makes one log of two. Where both have a fix for the same time, the one in `over` is taken.
pub fn combined(take under: List<Fix>, take over: List<Fix>) -> List<Fix> {
  claim is_combined(result, old under, old over)

  if over.is_empty() { return under }
  if under.is_empty() { return over }
  var log = List<Fix>(), next = 0
  log.reserve(under.size + over.size)
  for fix in under {
    while next < over.size and over[next].at <= fix.at {
      log.push(over[next])
      next += 1
    }

    if next == 0 or over[next - 1].at != fix.at { log.push(fix) }
  }

  log.extend(over[next..])
  log
}

// The fixes of `under` for whose times `over` has different ones.
pub fn overruled(under: [Fix], over: [Fix]) -> List<Fix> {
  over.filter_map(fix => {
    other = try fix_at(under, fix.at)
    if other.differs_from(fix) { other } else { none }
  })
}

// A log is stored in pieces of ten minutes, since adding a fix rewrites its whole piece. This is
// the start of the piece that a time is in.
pub fn piece_of(moment: Moment) -> Moment { moment.round_down(10m) }

// Two a second. At that rate, a truck's log for the longest storm still fits in a request's memory,
// even with as many late fixes again.
pub const max_fixes_per_piece = 1_200
