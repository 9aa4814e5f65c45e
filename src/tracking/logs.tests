import ./sketch { at, second }

type Tick = Int where 0 <= it <= 9

fn fix_for(tick: Int, blade: Blade = :down) -> Fix {
  Fix { at: second(tick), position: at(tick, 0), blade }
}

fn log_of(ticks: [Int], blade: Blade = :down) -> List<Fix> {
  Set.of(ticks).keys().sorted().map(tick => fix_for(tick, blade))
}

test "a log has each fix once and in order, however they arrive" (
  first: List<Tick>,
  later: List<Tick>,
) {
  log = additions([], first.map(tick => fix_for(tick)))
  added = additions(log, later.map(tick => fix_for(tick)))
  expect with_additions(log, added) == log_of(first + later)
  expect log.size + added.size == log_of(first + later).size
}

test "a fix that's sent again adds nothing, however late either copy is" {
  (saved, sent) = (each(0..3), each(0..3))
  expect additions([Fix { ..fix_for(1), late_for: saved }], [Fix { ..fix_for(1), late_for: sent }])
    == []
}

test "a fix can't be changed" {
  expect additions([fix_for(1), fix_for(2)], [fix_for(1, :up)]) fails Contradiction {}
  moved = Fix { ..fix_for(1), position: at(9, 9), late_for: each(0, 1) }
  expect additions([fix_for(1), fix_for(2)], [moved]) fails Contradiction {}
  expect additions([], [fix_for(1), fix_for(2), moved]) fails Contradiction {}
}
