import ./sketch { at, second }

type Tick = Int where 0 <= it <= 9

fn fix_at(tick: Int, blade: Blade = :down) -> Fix {
  Fix { at: second(tick), position: at(tick, 0), blade }
}

test "a merged log has each fix once and in order, however they arrive" (
  first: List<Tick>,
  later: List<Tick>,
) {
  log = merged(merged([], first.map(tick => fix_at(tick))), later.map(tick => fix_at(tick)))
  expect log == Set.of(first + later).keys().sorted().map(tick => fix_at(tick))
}

test "a fix that's sent again is late for no more claims than either copy" {
  (saved, sent) = (each(0..3), each(0..3))
  expect merged([Fix { ..fix_at(1), late_for: saved }], [Fix { ..fix_at(1), late_for: sent }])
    == [Fix { ..fix_at(1), late_for: min(saved, sent) }]
}

test "a fix can't be changed" {
  expect merged([fix_at(1), fix_at(2)], [fix_at(1, :up)]) fails Contradiction {}
  moved = Fix { ..fix_at(1), position: at(9, 9), late_for: each(0, 1) }
  expect merged([fix_at(1), fix_at(2)], [moved]) fails Contradiction {}
}
