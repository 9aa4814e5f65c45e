# Reviews

## 2027-01-09, at c6822a7
I read the code, and tried the built server:
- Corrections, payments and bills, with repeats, strangers and kills, and 60 races of two corrections and a
  payment for one object. A bill of 12,000 claims was made, voided and made again.
- Odd amounts, addresses, cursors and times, from the year 0 to 9999.
- 3,200 drives with known passes, through 80 made-up towns, and turns, dead ends, rings and one-way roads.
  No truck that passed on the near side during the period was `far_side` or `elsewhere`.
- Hostile logs, up to the largest that's allowed.

I found no fault in corrections, payments, bills or access. I didn't try the 10-day or 30-day deadlines.

Below, Oak Road runs east, with oak-12 on its south side and oak-21 on its north. Acme-1 is the contractor
acme's truck. Its true log is two fixes, at 08:00:00 and 08:00:30, that take it east past both with its blade down.

### Bugs
**1. An operator can flood its log after a claim is filed, so that its truck can't be named and the claim
can't be paid.**
- *Input:* A grid of streets 3 km square, with 100 m blocks and a point every 5 m. The mailbox is 6 m south of
  the middle of a block's side. Acme-1 logs two fixes, 30 seconds apart, that take it east past the mailbox with
  its blade down. Ann files for a period of seven days, and the evidence says `likely` in 0.01 s. Acme then sends
  two fixes a second for those days, apart from the 20 minutes around the pass. Each has the blade up, at a random
  point in a 110 m square around the mailbox. That's 1.2 million fixes, and every upload is accepted.
- *Right answer:* Acme-1 is still `likely`, and can be named. By NOTES.md's rule 9, nothing that an operator
  sends after a claim is filed weakens its truck's verdict.
- *What it did:* The evidence, `confirm` and `no-truck` each ran for about two minutes, and got 503. `pay` got
  409 `not_answered`. Fixes can't be removed, so a dispatcher can't undo it. With a point every 25 m, a flood of
  2 days made the evidence take 11 s, one of 12 days took a minute, and one of 31 days made all three fail.

**2. An operator's late fixes can keep a dispatcher from loading the true log.**
- *Input:* Acme-1 has no log, and Ann files for oak-12. Acme sends one false fix, 9 km away, at 08:00:00. A
  dispatcher then sends the true log. Or acme sends 1,200 false fixes between
  08:00 and 08:10, at other times than the true ones.
- *Right answer:* Acme-1 is `likely`, and `no-truck` gets 409, as happens if acme sends nothing. By rule 9, the
  verdict is at least what it would be had none of the late fixes been sent.
- *What it did:* The dispatcher's upload got 409 `log_differs`, or with the 1,200, `log_full`. Acme-1 stayed
  `unknown`, and `no-truck` got 200, which leaves the cost with the county. Each refusal follows NOTES.md's rules
  for logs, so those and rule 9 can't all hold. The truck can still be named, with a note and the direction.

### For the owner to decide
Each of these follows the ticket or NOTES.md, but could hurt someone. I saw each one happen.
1. **A receiver that has lost its position can get a resident denied.** Acme-1 is on Oak Road at 07:59:50 and
   09:00:10. In between it logs latitude 0 and longitude 0 every 10 seconds, or repeats its last position. For a
   claim from 08:00 to 09:00 it's `elsewhere` with no gap, since the impossible jumps are just outside the period.
   It can't be named, and the claim can be denied as `ruled_out_by_logs`. Should such a stretch be a gap?
2. **A wrong address can still get one mailbox paid for twice, and shut out the neighbor.** Ann is paid 75 for
   oak-21 by mistake, files for oak-12, and is paid 75 again. Correcting the first claim gets `already_paid`, and
   so does paying oak-21's real owner. This is NOTES.md's open question.
3. **A wrong address can't be corrected once an operator has accepted.** That's likely when the wrong house is on
   the same side of the road, since the same truck passed it. The correction gets `already_named`, and a release
   gets `not_disputed`. Ann can then be paid again for the right address, and the other house's owner can't be paid.
4. **A truck that was released for the wrong address stays released for the right one,** as the ticket on corrections
   asks. It's `likely` there, but can't be named. `no-truck` is accepted, and the county bears the cost.
5. **Withdrawing a claim and filing it again makes late fixes count.** Acme sends a false log after Ann files,
   and its truck stays `unknown`. She withdraws and files again, which is the only way to mend most of a report.
   The truck is now `elsewhere`, and her claim can be denied as `ruled_out_by_logs`.
6. **A dispatcher can send the fixes that decide their own claim.** They count as on time, and make the truck
   `likely`. Neither the evidence nor the history shows who sent them.
7. **On a one-way road, a truck can be named for an object on its left only as going the wrong way.** Its real
   direction gets `wrong_side`. Does the county plow both curbs of such roads?
8. **A short dead end can hide a pass.** A truck that plowed a 50 m one, with an exact fix every second, was
   `nearby` with no pass listed. A dispatcher may then find no truck, and the county bears the cost.
