// What a truck records: where it was, when, and whether its blade was down.
import json { Json }
import ./geo { Position }

// `doubt` orders them by how unlikely a pass is to have done damage.
pub table Blade | doubt: Int {
  down          | 0
  unknown       | 1
  up            | 2
}

pub Blade is Json

// One entry in a log. It's late for the first `late_for` claims that were ever filed. That's a
// count and not a time, since a clock can be set back, or give two changes the same time.
pub data Fix { at: Moment, position: Position, blade: Blade, late_for: Size = 0 }

// A log has another fix for that time.
pub data Contradiction {}

// Returns the fixes of both lists in order of time, with each once. A log is evidence, so a fix can
// be sent again but can't be changed. Of its copies, the one that's late for fewest claims is kept.
pub fn merged(saved: [Fix], sent: [Fix]) -> List<Fix> {
  var fixes = copy saved
  fixes.extend(sent)
  fixes.sort_by(fix => (fix.at, fix.late_for))
  for i in 1..fixes.size {
    (first, second) = (fixes[i - 1], fixes[i])
    is_same = first.position == second.position and first.blade == second.blade
    if first.at == second.at and not is_same { fail Contradiction {} }
  }

  fixes.dedup_by(fix => fix.at)
  fixes
}

// A log is stored in pieces of ten minutes, since adding a fix rewrites its whole piece. This is
// the start of the piece that a time is in.
pub fn piece_of(moment: Moment) -> Moment { moment.round_down(10m) }

// Two a second. At that rate, a truck's log for the longest storm still fits in a request's memory.
pub const max_fixes_per_piece = 1_200
