# Notes

## Open questions
None.

## Rules that must always hold
1. A gap in the log of a truck that was in service is never taken as proof that it didn't pass. A stretch in
   which a log doesn't say where the truck was never clears it.
2. A truck is named only as going the way that has the object on its right.
3. One damaged object is paid for at most once per storm.
4. Nobody is paid more than the schedule allows, and a settlement never changes.
5. The operator gets its chance to answer before a claim is settled, and a dispute over who is
   responsible never holds up the resident.
6. Each step is taken only by the person whose job it is, and never on their own claim.
7. A resident's claim is seen only by them, county staff and the operator that has to answer it.
8. A truck is never `far_side` if it was within reach between two fixes over 20 seconds apart
   during the period.
9. Nothing that an operator sends after a claim is filed weakens its truck's verdict for that claim, unless
   a dispatcher has sent it too. The verdict is at least what it would be had none of that been sent, whatever
   a dispatcher loads later.
10. No claim is on two live bills, or billed for more than was paid, or to anyone but the operator that's
    finally responsible.
11. No bill charges past the cap that was in force when it was made, or is repaid more than its total.
12. A bill's lines never change.
13. A bill is seen only by county staff and its operator, and never by anyone who filed a claim that's on it.
14. Every dollar paid is in exactly one part of the costs.
15. A correction changes nothing that the resident reported but the property, and never what they were paid.
16. Only a dispatcher corrects a claim's property, never on their own claim, and the history shows every
    correction.
17. Once a storm has a claim, no change to the storm alters which schedule pays it.

## Other rules
- One damaged object is the mailbox, or the fence, of one property in the county's register. Two mailboxes
  at one address count as one, and a fence that two properties share counts once for each. The adjuster has
  to check that the claimant owns it.
- A plow does damage only on its right, since traffic keeps right and plows throw snow that way. A pass with
  the object on the truck's left never makes it likely, even on a one-way road.
- After 10 days, an operator's silence is treated like a contest: it goes to a supervisor, and the adjuster
  may settle.
- The county enters the schedule's amounts: a limit for a mailbox, and a rate per foot and a limit for a
  fence. There's no deadline for filing.
- A position is taken to be within 60 m of the truck, and a truck to go no faster than 35 m/s (78 mph). More
  than two minutes between positions is a gap. These figures haven't been tried on real plow logs.
- Anyone may sign up, and claim for any property. An account has one job, and can't be deleted.
- A claim's period has to be in the past, and within its storm's. A storm lasts at most 31 days, and
  once it has claims it can only grow.
- A member has one pending claim for each object and storm, and 1,000 claims in all. They may file again
  after a withdrawal or a denial.
- Another member's claim for the same object doesn't stop one from being filed. The first to be paid
  wins.
- A property keeps its id for good: loading another address under that id makes it the same object.
- Addresses are unique, ignoring case, spacing, commas and periods, except between two digits. So "12 N Ash
  St" has to be spelled "12 North Ash St" if there's a "12 Nash St". Two properties that already share an
  address stay two objects, and loading either gets `address_taken` until one has another address.
- A site is 1 to 100 m from its road's center line. A claim starts with its property's site, which a
  dispatcher can correct while no truck is named. If the map changes so that a site no longer fits, its
  evidence gets 409.
- Correcting a paid claim's property moves its payment to the new object, so the old one can be paid for again.
  A claim that was denied as `already_paid` for the old one stays denied, and its resident may file again.
- A paid claim whose right property has been paid for can't be corrected. It keeps its wrong address, which
  still counts as paid for. The service has no way to take a payment back.
- A pending claim can be corrected to an object that has been paid for, just as it could be filed for one. It
  can't be paid while that payment stands there.
- A corrected property's site isn't checked against the map, as at filing. It replaces a corrected site.
- A correction of a property is refused for a malformed body (400), then the wrong job (403), then an unknown
  claim (404) or the caller's own (403), then an unknown property (400), and only then with a 409.
- A site doesn't fit where its road is drawn over itself the other way, as when a dead end is drawn out
  and back. Neither direction is the near side there, so it gets `side_unclear` until the road is redrawn.
- A faulty map, such as one with a road drawn twice, isn't refused. README.md says what that can do.
- Roads, properties, trucks and operators can be replaced, but not removed.
- A fix can be sent again, but not removed, or be over ten minutes in the future. It can't be changed, unless
  it's late and a dispatcher overrules it. A log is read a day at a time.
- An upload that adds a fix gets `log_full` if its ten minutes would then have over 1,200. For an operator, all
  but the overruled ones count. For a dispatcher, late ones don't, until they're vouched for.
- A fix that differs only in its blade is a different fix. An overruled one counts for no claim, not even one
  that it was on time for, and can't be brought back.
- Whether a fix is late goes by the order in which it and the claim were saved, and not by the clock. A
  dispatcher vouches only for the fixes that they send, and for good. Fixes that were stored before the
  service kept track of this aren't late for any claim.
- A truck is judged just twice, with all of its late fixes and with none. So if only a late log made it
  `likely`, more late fixes can bring it back to what it was without any, such as `unknown`. A dispatcher
  keeps the pass by sending that log again.
- An upload of roads, properties or fixes may be 2 MB, and is saved whole or not at all.
- A truck with no log is all gap, unless it was out of service.
- Two fixes at one position are enough for a run. A jump's time is that of the fix that it ends at, which may
  be exactly 24 hours after the period's end. A silence in the run, or before the jump, doesn't end the run.
- A truck is out of service if it was retired at or before the period's start, or went into service at or
  after its end. It's left out of the evidence, and naming it or asking for its own evidence gets 409
  `truck_retired` or `truck_not_in_service`.
- A log counts for more than the register. A fix in the period, or within ten minutes of it, keeps a truck
  in the evidence, unless it's one that a new truck logged from its `in_service_at` on.
- A pass has the times of the fixes on each side of it, and counts if those overlap the period. If the
  truck stood within 60 m of the site, the pass may take in all of that time. Where two routes fit equally
  well, only one is reported.
- A doubtful pass still makes a truck `likely`, as on a small loop, or when a truck is parked beside the site
  and its fixes scatter. Its operator can contest.
- A route fits nearly as well as the best one, and so stops a truck being `far_side`, if it's worse by less
  than 250 m of driving. Turning round counts as 150 m. Its pass isn't listed.
- Looking for such a route is a second fit, with its own limit of steps. If it runs out, the truck is `nearby`.
- The 20 seconds that `far_side` needs apply to two fixes if any of the time between them is in the period.
  They don't if the later fix is at the period's very start, or the earlier one at its very end.
- Evidence is worked out afresh each time. A late log doesn't undo a naming, or reopen a claim that had no
  truck, but a dispatcher can still name one for that claim.
- A naming's direction is by the road as it was drawn then, and isn't changed if it's redrawn. A
  confirmation that's under way as the road is redrawn may get 409 `road_redrawn`, and can be sent again.
- A dispatcher can't find that there's no truck while one is likely, unless a supervisor has released it.
  A released truck can't be named again for that claim, wherever its site is moved.
- An operator may still answer after its ten days, until a supervisor rules. An acceptance or an upheld
  naming is final.
- Responsibility goes on being decided after a payment, but not after a denial or a withdrawal.
- A claim is denied as `ruled_out_by_logs` only if every truck is `elsewhere`. The service doesn't check
  `not_plow_damage` or `not_eligible`.
- A claim is paid by the latest schedule that's dated on or before the first day, in UTC, that its storm had when
  the storm's first claim was filed, even if that was withdrawn. A storm that had claims before the service kept
  track of this goes by the first day that it had at the upgrade. The schedules are taken as they are when it's paid.
- A claim that would get nothing has to be denied instead.
- A resident sees the outcome and a denial's note, but not who was named, the evidence or the history. An
  operator doesn't see the payee, and loses sight of a claim once its truck is released. The admin sees no
  claims without a job.
- An operator may learn how many steps a claim has had, from its history's cursor.
- A bill's lines go by the time on each payment, and then by the order in which the claims were saved.
- A cap is set with the rest of its operator, so a `PUT` that leaves it out removes it. Staff, the admin and
  the operator's own members see it. A cap or a repayment may be over the 1,000,000 that limits a claim.
- What a cap cut from a line isn't billed later, even if the cap is raised or another bill is voided, unless
  that line's own bill is voided.
- A bill stays in force if its contractor becomes a garage. A garage's claims are billable if it becomes a
  contractor, however old they are.
- A reference has 1 to 200 bytes, and has to match exactly, case and spaces included.
- A step on a bill is refused for the wrong job (403), then a hidden or unknown bill (404), then a bad body
  (400), and only then with a 409. A void bill stays hidden from those whose claims were on it.
- `GET /bills?operator=` gets 404 for an unknown operator. An operator that asks for another's gets none.
- A claim's history doesn't have the note for voiding its bill, since some who read it can't see that bill.
- A claimant who has a job may work out that their claim was billed, and to whom, from the history of the
  bill's other claims or from what a cap cut. The owner accepts that.
- The costs count other people's claims on a bill that's hidden from the caller. Repayments don't change them.
- A wrong address can't be corrected once an operator has accepted the claim or it has been upheld. If that claim
  is paid, its resident can be paid again for the right address, and the other house's owner can't be paid.
- Withdrawing a claim and filing it again makes the fixes that were late for it count as on time.
- A dispatcher can send the fixes that decide their own claim. Neither the evidence nor the history shows who sent a fix.
- On a one-way road, a truck can be named for an object on its left only as going the wrong way.
- A short dead end can hide a pass, and leave its truck `nearby` with none listed.
- Any claim, even a withdrawn one, stops a storm from shrinking. So dates that are too wide can't be mended, and can
  keep out a later storm.
- If an upload of roads or properties has one id twice, only the last is kept, though `saved` counts both.
- An upload's properties are checked one at a time, so one that swaps or shifts addresses can get `address_taken`.
- Thousands of properties along one finely drawn road can get 422 `over_cpu`, and have to be sent in smaller uploads.
- A bill is hidden from its contractor if every member of theirs filed one of its claims. The adjuster isn't warned.
- A repeated `Idempotency-Key` gets the first reply, even if the caller can no longer see that claim. A repeated
  `confirm` can still get 409, if its road has since been moved away from the site.
