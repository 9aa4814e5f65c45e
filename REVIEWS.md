# Reviews
The three bugs below have been fixed, and so has the first of each review's cases for the owner. The other cases stay
as they are.

## 2027-01-09, at c6822a7
I read the code, and tried the built server:
- Corrections, payments and bills, with repeats, strangers and kills, and 60 races of two corrections and a
  payment for one object. A bill of 12,000 claims was made, voided and made again.
- Odd amounts, addresses, cursors and times, from the year 0 to 9999.
- 3,200 drives with known passes, through 80 made-up towns, and turns, dead ends, rings and one-way roads.
  No truck that passed on the near side during the period was `far_side` or `elsewhere`.
- Hostile logs, up to the largest that's allowed.

I found no fault in corrections, payments, bills or access. I didn't try the 10-day or 30-day deadlines.

Below, Oak Road runs east, with oak-12 on its south side and oak-21 on its north. Acme-1 is the contractor
acme's truck. Its true log is two fixes, at 08:00:00 and 08:00:30, that take it east past both with its blade down.

### Bugs
**1. An operator can flood its log after a claim is filed, so that its truck can't be named and the claim
can't be paid.**
- *Input:* A grid of streets 3 km square, with 100 m blocks and a point every 5 m. The mailbox is 6 m south of
  the middle of a block's side. Acme-1 logs two fixes, 30 seconds apart, that take it east past the mailbox with
  its blade down. Ann files for a period of seven days, and the evidence says `likely` in 0.01 s. Acme then sends
  two fixes a second for those days, apart from the 20 minutes around the pass. Each has the blade up, at a random
  point in a 110 m square around the mailbox. That's 1.2 million fixes, and every upload is accepted.
- *Right answer:* Acme-1 is still `likely`, and can be named. By NOTES.md's rule 9, nothing that an operator
  sends after a claim is filed weakens its truck's verdict.
- *What it did:* The evidence, `confirm` and `no-truck` each ran for about two minutes, and got 503. `pay` got
  409 `not_answered`. Fixes can't be removed, so a dispatcher can't undo it. With a point every 25 m, a flood of
  2 days made the evidence take 11 s, one of 12 days took a minute, and one of 31 days made all three fail.

**2. An operator's late fixes can keep a dispatcher from loading the true log.**
- *Input:* Acme-1 has no log, and Ann files for oak-12. Acme sends one false fix, 9 km away, at 08:00:00. A
  dispatcher then sends the true log. Or acme sends 1,200 false fixes between
  08:00 and 08:10, at other times than the true ones.
- *Right answer:* Acme-1 is `likely`, and `no-truck` gets 409, as happens if acme sends nothing. By rule 9, the
  verdict is at least what it would be had none of the late fixes been sent.
- *What it did:* The dispatcher's upload got 409 `log_differs`, or with the 1,200, `log_full`. Acme-1 stayed
  `unknown`, and `no-truck` got 200, which leaves the cost with the county. Each refusal follows NOTES.md's rules
  for logs, so those and rule 9 can't all hold. The truck can still be named, with a note and the direction.

### For the owner to decide
Each of these follows the ticket or NOTES.md, but could hurt someone. I saw each one happen.
1. **A receiver that has lost its position can get a resident denied.** Acme-1 is on Oak Road at 07:59:50 and
   09:00:10. In between it logs latitude 0 and longitude 0 every 10 seconds, or repeats its last position. For a
   claim from 08:00 to 09:00 it's `elsewhere` with no gap, since the impossible jumps are just outside the period.
   It can't be named, and the claim can be denied as `ruled_out_by_logs`. Should such a stretch be a gap?
2. **A wrong address can still get one mailbox paid for twice, and shut out the neighbor.** Ann is paid 75 for
   oak-21 by mistake, files for oak-12, and is paid 75 again. Correcting the first claim gets `already_paid`, and
   so does paying oak-21's real owner. This is NOTES.md's open question.
3. **A wrong address can't be corrected once an operator has accepted.** That's likely when the wrong house is on
   the same side of the road, since the same truck passed it. The correction gets `already_named`, and a release
   gets `not_disputed`. Ann can then be paid again for the right address, and the other house's owner can't be paid.
4. **A truck that was released for the wrong address stays released for the right one,** as the ticket on corrections
   asks. It's `likely` there, but can't be named. `no-truck` is accepted, and the county bears the cost.
5. **Withdrawing a claim and filing it again makes late fixes count.** Acme sends a false log after Ann files,
   and its truck stays `unknown`. She withdraws and files again, which is the only way to mend most of a report.
   The truck is now `elsewhere`, and her claim can be denied as `ruled_out_by_logs`.
6. **A dispatcher can send the fixes that decide their own claim.** They count as on time, and make the truck
   `likely`. Neither the evidence nor the history shows who sent them.
7. **On a one-way road, a truck can be named for an object on its left only as going the wrong way.** Its real
   direction gets `wrong_side`. Does the county plow both curbs of such roads?
8. **A short dead end can hide a pass.** A truck that plowed a 50 m one, with an exact fix every second, was
   `nearby` with no pass listed. A dispatcher may then find no truck, and the county bears the cost.

## 2027-01-09, at 0d702ed
This review looked where the one above didn't. I read the code, and tried:
- Honest fleets of 100 trucks in a city, logging every 10, 60 and 120 seconds, and eight readers at once.
- 2,200 drives with known passes, on divided and frontage roads, rotaries, forks, hairpins and dead ends. No truck
  that passed on the near side was `far_side` or `elsewhere`. Just two that didn't were `likely`, both on a road 12 m away.
- The 10-day and 30-day deadlines, on a simulated clock, with kills, a late answer, a second naming and a reversal.
- Data from three earlier releases (9bedf9e, 43819a8 and 375b447), read and worked on by this one.
- Data files that were cut short, altered or missing, and a second server on the same data.
- Changing storms and registers under live claims, repeated keys, sessions, misspelled fields and odd addresses.

I found no fault in the deadlines, the upgrades, the stored data or the accounts.

### Bugs
**1. For an honest fleet that logs every two minutes in a city, the evidence takes minutes or fails.** Unlike
the first review's bug 1, this needs no flood and no late fix.
- *Input:* A grid of streets 12 km square, with 100 m blocks and a point every 25 m. The mailbox is 6 m south of a
  block's side, in the middle of the grid. Each of 100 trucks plows its own 2 km square, placed at random, at 10 m/s
  for seven days, and turns at one corner in five. It logs every 120 seconds, which isn't a gap, with 8 m of scatter.
  A dispatcher sends those 504,000 fixes, and Ann then files for the seven days.
- *Right answer:* The evidence comes in seconds. With a fix every 10 seconds, the same drives have 12 times as many
  fixes, and it takes 5 s. README.md gives about a second for 100 trucks and a week.
- *What it did:* The evidence got 504 after two minutes, and `no-truck` got 503 after two more. `pay` got 409
  `not_answered`. A claim for one day took 30 s or more, and one for three days took 109 s. A release build failed
  in the same way. One truck's evidence and `confirm` still worked, in 4 s each, so a dispatcher can only try the
  trucks one at a time. A like fleet that logged every 60 seconds took 19 s for three days.

### For the owner to decide
The county may accept these, but each could hurt someone. I saw each one happen.
1. **A dispatcher can change which schedule pays a storm's claims, their own included.** The mailbox limit falls
   from 200 to 75 on December 1, when the storm starts. Ann claims 120, and is paid 75. A dispatcher with a claim of
   120 moves the storm's start back one second, and is paid 120. It can't be moved forward again, and no history shows
   who moved it. Should a storm keep its schedule once it has claims?
2. **Any claim makes a mistake in a storm's dates permanent, even if it's withdrawn.** A storm is entered as ending on
   January 4, and not December 7. Someone files and withdraws. Shortening it gets `storm_has_claims`, and declaring
   the storm of December 21 gets `storms_overlap`. A mailbox that's broken in both is paid for once, and the second
   claim gets `already_paid`.
3. **An upload that has one id twice drops a row without warning.** Two pieces of Oak Road, both with the id `oak`,
   get 200 with `saved: 2`, and only the last is kept. A claim beside the first then gets `far_from_road` for its
   evidence. Of two properties with one id, the first likewise isn't in the register. Should such an upload be refused?
4. **A contractor may have nobody who can see its bill.** If its only member filed one of the bill's claims, the
   whole bill is hidden from them, with the other residents' lines. The adjuster who makes it isn't warned.
5. **Renumbering a street can be refused, though no two properties would share an address.** One upload that changes
   14 Oak Road to 16, and 16 to 18, gets `address_taken`. So does one that swaps the two.
6. **A repeated `Idempotency-Key` can mislead.** An operator whose truck was released gets the claim again, as it was,
   by repeating its contest. A `confirm` that succeeded gets 409 when it's repeated, if its road has since been moved
   away from the site.
7. **An upload of properties can be refused well under 2 MB.** 3,000 along one road of 10,000 points got 422
   `over_cpu`, as did 12,000 along one of 3,000. Nothing was saved, and smaller uploads worked.
