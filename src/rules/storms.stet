// The rules on storms, and on the time that their claims are for.
part of state

fn check_storms(before: State, after: State, edit tx: Tx) {
  job = before.job_of(tx.user_id)
  by_dispatcher = after.storms.all_changes(before.storms, (_, _, _) => job is :dispatcher)
  tx.guard_rule("only a dispatcher declares a storm", by_dispatcher)

  // Or the same damage could be claimed, and paid for, under each of two names.
  are_apart = after.storms.all_changes(before.storms, (id, _, storm) => {
    storm is some(saved) and not after.overlaps_other_storm(id, saved.period)
  })

  tx.guard_rule("storms don't overlap", are_apart)

  // Storms don't overlap, so this puts each moment of a claim's period in its own storm and no
  // other.
  is_in_storm = after.cases.all_changes(before.cases, (_, was, saved) => match (was, saved) {
    (none, some(case)) => after.storms.get(case.report.storm) is some(storm)
      and case_rules.is_within(case.report.period, storm.period)
    else => true
  })

  kept_in_storm = tx.keeps_rule("a claim is filed for a time within its storm", is_in_storm)
  proved require kept_in_storm

  // Or another storm could later take over the time that its claims are for.
  keeps_claims = after.storms.all_changes(before.storms, (id, was, saved) => match (was, saved) {
    (some(earlier), some(storm)) => before.cases.count_by(it => it.storm, id) == 0
      or case_rules.is_within(earlier.period, storm.period)
    else => true
  })

  kept_claims = tx.keeps_rule("a storm that has claims only grows", keeps_claims)
  proved require kept_claims

  // Or a dispatcher could choose which schedule pays its claims.
  keeps_day =
    after.storms.all_changes(before.storms, (id, _, _) => { after.keeps_first_day(before, id) })

  saves_same_day = after.first_days.all_changes(before.first_days, (id, _, _) => {
    before.has_claims(id) and after.keeps_first_day(before, id)
  })

  kept_day =
    tx.keeps_rule("a storm that has claims keeps its first day", keeps_day and saves_same_day)
  proved require kept_day
}

inline fn State.keeps_first_day(self, before: State, storm: Str) -> Bool {
  not before.has_claims(storm)
    or before.first_day_of(storm) is none
    or @first_day_of(storm) == before.first_day_of(storm)
}
