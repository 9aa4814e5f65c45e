import ./sketch { at, second }

type Tick = Int where 0 <= it <= 9

fn fix_at(tick: Int, blade: Blade = :down) -> Fix {
  Fix { at: second(tick), position: at(tick, 0), blade }
}

test "a merged log has each fix once and in order, however they arrive" (
  first: List<Tick>,
  later: List<Tick>,
) {
  log = merged(merged([], first.map(tick => fix_at(tick))), later.map(tick => fix_at(tick)))
  expect log == Set.of(first + later).keys().sorted().map(tick => fix_at(tick))
}

test "a fix can't be changed" {
  expect merged([fix_at(1), fix_at(2)], [fix_at(1, :up)]) fails Contradiction {}
}
