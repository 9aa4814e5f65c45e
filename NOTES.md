# Notes

## Open questions
SPEC.md is a short brief, so these were decided without the county.

- **What is one damaged object?** It's the mailbox, or the fence, of one property in the county's
  register. Two mailboxes at one address count as one, and a fence that two properties share counts
  once for each. The adjuster has to check that the claimant owns it.
- **Can a plow do damage on its left?** Traffic is taken to keep right, and plows to throw snow to the
  right. A pass with the object on the truck's left never makes it likely, even on a one-way road.
- **What if an operator never answers?** After 10 days, silence is treated like a contest: it goes to
  a supervisor, and the adjuster may settle.
- **What does the schedule pay?** The brief gives no amounts, so the county enters them: a limit for a
  mailbox, and a rate per foot and a limit for a fence. There's no deadline for filing.
- **How rough is a log?** A position is taken to be within 60 m of the truck, and a truck to go no
  faster than 35 m/s (78 mph). More than two minutes between positions is a gap. These haven't been
  tried on real plow logs.

## Rules that must always hold
1. A gap in a truck's log is never taken as proof that it didn't pass.
2. No truck is named unless it was going the way that puts the damage on its own side of the road.
3. One damaged object is paid for at most once per storm.
4. Nobody is paid more than the schedule allows, and a settlement never changes.
5. The operator gets its chance to answer before a claim is settled, and a dispute over who is
   responsible never holds up the resident.
6. Each step is taken only by the person whose job it is, and never on their own claim.
7. A resident's claim is seen only by them, county staff and the operator that has to answer it.
