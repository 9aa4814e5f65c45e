# Notes

## Rules that must always hold
### Evidence
1. A gap in the log of a truck that was in service is never taken as proof that it didn't pass. A stretch in
   which a log doesn't say where the truck was never clears it. Nor is a truck `far_side` if, during the period,
   it was within reach between two fixes over 20 seconds apart.
2. A truck is named only as going the way that has the object on its right.
3. Nothing that an operator sends after a claim is filed weakens its truck's verdict for that claim, unless
   a dispatcher has sent it too. The verdict is at least what it would be had none of that been sent, whatever
   a dispatcher loads later.

### Claims and payments
4. One damaged object is paid for at most once per storm.
5. Nobody is paid more than the schedule allows, and a settlement never changes. Once a storm has a claim, no
   change to the storm alters which schedule pays it.
6. The operator gets its chance to answer before a claim is settled, and a dispute over who is
   responsible never holds up the resident.
7. Each step is taken only by the person whose job it is, and never on their own claim.
8. Nothing that a resident reported changes but the property. Only a dispatcher corrects that, and the history
   shows every correction.

### Bills and costs
9. No claim is on two live bills, or billed for more than was paid, or to anyone but the operator that's
   finally responsible.
10. A bill's lines never change. No bill charges past the cap that was in force when it was made, or is repaid
    more than its total.
11. Every dollar paid is in exactly one part of the costs.

### Privacy
12. A resident's claim is seen only by them, county staff and the operator that has to answer it. A bill is seen
    only by county staff and its operator, and never by anyone who filed a claim that's on it.

## Other rules
### Accounts and access
- Anyone may sign up, and claim for any property. An account has one job, and can't be deleted. The admin sees no
  claims without a job.
- A resident sees the outcome and a denial's note, but not the evidence or the history. An operator loses sight of a
  claim once its truck is released, and may learn how many steps a claim has had from its history's cursor.
- A claimant who has a job may work out that their claim was billed, and to whom, from the history of the
  bill's other claims or from what a cap cut. The owner accepts that.
- A repeated `Idempotency-Key` gets the first reply, even if the caller can no longer see that claim. A repeated
  `confirm` can still get 409, if its road has since been moved away from the site.

### The registers
- Roads, properties, trucks and operators can be replaced, but not removed. A property keeps its id for good, so
  loading another address under that id makes it the same object.
- An upload of roads, properties or fixes is saved whole or not at all. If one has a road's or a property's id twice,
  only the last is kept, though `saved` counts both.
- Addresses are unique, ignoring case, spacing, commas and periods, except between two digits. So "12 N Ash
  St" has to be spelled "12 North Ash St" if there's a "12 Nash St". Two properties that already share an
  address stay two objects, and loading either gets `address_taken` until one has another address. An upload's
  properties are checked one at a time, so one that swaps or shifts addresses can get that too.
- A site is 1 to 100 m from its road's center line. If the map changes so that a claim's site no longer fits, its
  evidence gets 409. That's `side_unclear` where the road is drawn over itself the other way, as when a dead end is
  drawn out and back.
- A truck goes into service before it's retired.

### Storms and filing
- A storm lasts at most 31 days. Any claim, even a withdrawn one, stops it from shrinking. So dates that are too wide
  can't then be mended, and can keep out a later storm.
- A claim starts with its property's site. Its period has to be in the past, and there's no deadline for filing.
- One damaged object is the mailbox, or the fence, of one property in the county's register. Two mailboxes
  at one address count as one, and a fence that two properties share counts once for each. The adjuster has
  to check that the claimant owns it.
- A member has one pending claim for each object and storm, and 1,000 claims in all. They may file again after a
  withdrawal or a denial. Another member's claim for the same object doesn't stop them, and the first to be paid wins.

### Logs
- A fix can be sent again, but not removed, or be over ten minutes in the future. One that differs only in its blade
  is a different fix. An operator's sending a fix again changes nothing.
- An upload that adds a fix gets `log_full` if its ten minutes would then have over 1,200. For an operator, all but the
  overruled ones count. A fix that's late for any claim doesn't count for a dispatcher until it's vouched for, and
  never gets a dispatcher's upload refused.
- An overruled fix counts for no claim, not even one that it was on time for, and can't be brought back.
- Whether a fix is late goes by the order in which it and the claim were saved, and not by the clock. So withdrawing
  a claim and filing it again makes its late fixes count. Fixes that were stored before the service kept track of
  this aren't late for any claim.
- A dispatcher vouches only for the fixes that they send, and for good. They can send the fixes that decide their own
  claim, and neither the evidence nor the history shows who sent a fix.

### Verdicts
- Evidence is worked out afresh each time. A late log doesn't undo a naming, or reopen a claim that had no
  truck, but a dispatcher can still name one for that claim.
- A truck with no log is all gap, unless it was out of service. It was if it was retired at or before the period's
  start, or went into service at or after its end. It's then left out of the evidence, and naming it or asking for its
  own evidence gets 409 `truck_retired` or `truck_not_in_service`.
- A log counts for more than the register. A fix in the period, or within ten minutes of it, keeps a truck
  in the evidence, unless it's one that a new truck logged from its `in_service_at` on.
- A truck is judged just twice, with all of its late fixes and with none, and has the stronger judgment's passes, gaps
  and figures. A tie uses the whole log, and being left out is weakest. Naming a truck, finding none and denying by the
  logs all go by that verdict. So if only a late log made a truck `likely`, more late fixes can bring it back to what it
  was without any. A dispatcher keeps the pass by sending that log again.
- Two fixes at one position are enough for a `lost` run. A jump's time is that of the fix that it ends at, which may be
  exactly 24 hours after the period's end. A silence doesn't end the run, though after a long one the move may be no jump.
- A pass has the times of the fixes on each side of it, and counts if those overlap the period. If the
  truck stood within 60 m of the site, the pass may take in all of that time. Where two routes fit equally
  well, only one is reported.
- A doubtful pass still makes a truck `likely`, as on a small loop, or when a truck is parked beside the site
  and its fixes scatter. Its operator can contest.
- The 20 seconds that `far_side` needs apply to two fixes if any of the time between them is in the period.
  They don't if the later fix is at the period's very start, or the earlier one at its very end. A truck that
  would be `far_side` but for them is `nearby`, with its passes listed and no gap.
- A truck is also `nearby`, and not `far_side`, if a route that has the object on its right fits worse than the best
  by less than 250 m of driving. Turning round counts as 150 m. That route's pass isn't listed. Looking for it is a
  second fit, and the truck is `nearby` if that runs out of steps.
- A step of a fit is one look at a piece of road, and each move of 30 m or more near the site takes 200 besides. Each
  fit has its own count, which doesn't go by the clock, so the same logs on the same map give the same verdict.

### Naming a truck
- One-way roads are no exception to the side that counts. A truck can be named for an object on its left there only
  as going the wrong way.
- A naming's grounds record the verdict, so that an operator can contest on that. Its direction is by the road as it
  was drawn then. A confirmation that's under way as the road is redrawn may get 409 `road_redrawn`, and can be sent again.
- A dispatcher can't find that there's no truck while one is likely, unless a supervisor has released it.
  A released truck can't be named again for that claim, even after its site or property is corrected.
- After ten days, an operator's silence is treated like a contest, though it may still answer until a supervisor
  rules. An acceptance or an upheld naming is final.
- Responsibility goes on being decided after a payment, but not after a denial or a withdrawal.

### Correcting a property
- A corrected claim keeps its place in the order of filing. It takes the new property's site, which isn't checked
  against the map, in place of any corrected site. Its history gains `corrected_property`, with the note,
  `old_property` and `new_property`, which only staff see.
- Any payment moves to the new object, so the old one can be paid for again. A claim that was denied as
  `already_paid` for the old one stays denied, and its resident may file again.
- A pending claim can be corrected to an object that has been paid for, but can't be paid while that payment stands there.
- A paid claim that can't be corrected keeps its wrong address, which still counts as paid for and shuts out that
  house's owner. That happens if its right property has been paid for, or its naming is final.
- A correction is refused for a malformed body (400), then the wrong job (403), then an unknown claim (404) or the
  caller's own (403), then an unknown property (400), and then with the first of these that applies (409):

| Error | The claim |
|-|-|
| `closed` | is denied or withdrawn |
| `already_named` | has a truck named |
| `same_property` | is for that property already |
| `already_filed` | is pending, and its resident has another pending claim of that kind, for that property and storm |
| `already_paid` | is paid, and so is another claim of that kind, for that property and storm |

### Settling
- A claim is paid by the latest schedule that's dated on or before the first day, in UTC, that its storm had when
  the storm's first claim was filed, even if that was withdrawn. A storm that had claims before the service kept
  track of this goes by the first day that it had at the upgrade. The schedules are taken as they are when it's paid.
- A claim that would get nothing has to be denied instead.
- A claim is denied as `ruled_out_by_logs` only if every truck is `elsewhere`. The service doesn't check
  `not_plow_damage` or `not_eligible`.

### Bills
- A bill is *live* unless it's void. A claim is *billable* if it's paid, it's `accepted` or `upheld`, its operator is now
  a contractor, and it's on no live bill. So a garage's old claims are billable if it becomes a contractor, and a bill
  stays in force if its contractor becomes a garage.
- A bill takes every billable claim but the adjuster's own. With none, billing gets 409 `nothing_to_bill`.
- A bill has `id`, `operator`, `issued_at`, `due_at` (30 days later), `lines`, `total`, `repayments`, `balance` and
  `status`. The status is `void`, or else `repaid` if the balance is 0, or else `overdue` from `due_at`, or else `open`.
- A line has `claim`, `storm`, `address`, `kind`, `truck`, `paid` and `amount`. Lines go by the time on each payment,
  and then by the order in which the claims were saved.
- A line's amount is what was paid, cut to what's left of the `storm_cap` after the operator's earlier lines for that
  storm, on this and other live bills. It may be 0. What was cut isn't billed later, even if the cap is raised or
  another bill is voided, unless that line's own bill is voided.
- A cap is set with the rest of its operator, so a `PUT` that leaves it out removes it. Only staff, the admin and
  the operator's own members see it. A cap or a repayment may be over the 1,000,000 that limits a claim.
- A bill stays hidden from its claimants once it's void. It can be hidden from every member of its contractor, and the
  adjuster isn't warned.
- `GET /bills?operator=` gets 404 for an unknown operator. An operator that asks for another's gets none.
- Billing and voiding add `billed` and `bill_voided` to each claim's history. That doesn't have the note for voiding,
  since some who read it can't see the bill.
- A reference has 1 to 200 bytes, and has to match exactly, case and spaces included.
- A step on a bill is refused for the wrong job (403), then a hidden or unknown bill (404), then a bad body
  (400), then a void bill (409 `bill_void`), and then as this table says:

| Step | The bill then has | It may get 409 |
|-|-|-|
| `repay` | a repayment, with `at`, `by`, `amount` and `reference` | `duplicate_reference`, then `over_balance` |
| `reverse` | `reversed` on that repayment, with `at`, `by` and `note`. It no longer counts for any rule | `no_such_repayment` |
| `void` | `voided`, with `at`, `by` and `note`, and a balance of 0. Its claims can be billed again | `has_repayments` |

### Costs
- The costs are for one storm or for all. They leave out the caller's own claims, but count other people's on a bill
  that's hidden from the caller. Repayments don't change them.
- They split `paid` into `no_truck`, `undecided` (`open`, `asked` or `contested`) and `operators`. Each of those has
  `operator`, `billed` (on live bills), `unbilled` (billable, before any cap) and `absorbed` (what a cap cut from live
  bills, and a garage's claims that are on none).
