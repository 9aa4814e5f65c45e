// What a truck records: where it was, when, and whether its blade was down.
import json { Json }
import ./geo { Position }

// `doubt` orders them by how unlikely a pass is to have done damage.
pub table Blade | doubt: Int {
  down          | 0
  unknown       | 1
  up            | 2
}

pub Blade is Json

// One entry in a log. It's late for the first `late_for` claims that were ever filed. That's a
// count and not a time, since a clock can be set back, or give two changes the same time.
pub data Fix { at: Moment, position: Position, blade: Blade, late_for: Size = 0 }

pub fn Fix.is_late_for_any(self) -> Bool { @late_for > 0 }

pub fn Fix.differs_from(self, other: Fix) -> Bool {
  @position != other.position or @blade != other.blade
}

// Here and below, a log is in order of time.
pub fn fix_at(log: [Fix], at: Moment) -> Fix? {
  found = try log.get(log.partition_point(fix => fix.at < at))
  if found.at == at { found } else { none }
}

// What's read of a log to examine one period. `fixes` are those in and around the period. `sequel`
// continues them, and is only searched for the jump that shows a receiver was stuck.
pub data Excerpt { fixes: List<Fix>, sequel: List<Fix> = [] }

pub spec fn Excerpt.with_sequel(self) -> [Fix] { @fixes + @sequel }

// The index runs on from `fixes` into `sequel`.
pub fn Excerpt.fix(self, index: Size) -> Fix {
  if index < @fixes.size { @fixes[index] } else { @sequel[index - @fixes.size] }
}

// The excerpt with only the fixes that count, or none if they all do.
pub fn Excerpt.narrowed(self, counts: fn(Fix) -> Bool) -> Excerpt? {
  if @fixes.all(counts) and @sequel.all(counts) { return none }
  Excerpt { fixes: @fixes.filter(counts), sequel: @sequel.filter(counts) }
}

// A log has another fix for that time.
pub data Contradiction {}

// The fixes that were sent and aren't in a log yet, in order of time and with each once. A log is
// evidence, so a fix can be sent again but can't be changed.
pub fn additions(log: [Fix], sent: [Fix]) -> List<Fix> {
  var added = List<Fix>()
  for fix in sent.sorted_by(fix => fix.at) {
    match fix_at(log, fix.at) else fix_at(added, fix.at) {
      some(known) => if known.differs_from(fix) { fail Contradiction {} }
      none => added.push(fix)
    }
  }

  added
}

// `added` are `additions`, so the log has no fix for any of their times.
pub fn with_additions(take log: List<Fix>, added: [Fix]) -> List<Fix> {
  is_at_end = added.is_empty() or log.is_empty() or log[log.size - 1].at < added[0].at
  log.extend(added)
  if not is_at_end { log.sort_by(fix => fix.at) }
  log
}

// A log is stored in pieces of ten minutes, since adding a fix rewrites its whole piece. This is
// the start of the piece that a time is in.
pub fn piece_of(moment: Moment) -> Moment { moment.round_down(10m) }

// Two a second. At that rate, a truck's log for the longest storm still fits in a request's memory,
// even with as many late fixes again.
pub const max_fixes_per_piece = 1_200
