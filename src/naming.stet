// When a dispatcher may name a truck.
import json { Json }
import ./evidence { Examination }
import ./refusals { Refusal }
import ./text { Label, Note }
import ./tracking/findings { Pass, Verdict }
import ./tracking/roads { Direction }

// What a dispatcher says. `direction` is the way that they believe the truck went.
pub data Proposal is Json { truck: Label, direction: Direction?, note: Note? }

// Why a truck was named. It's saved, since later logs and maps can change the finding. `pass` is
// the strongest one that was found with the object on the truck's right.
pub data Grounds is Json { verdict: Verdict, direction: Direction, pass: Pass? }

// A likely truck needs nothing more. Any other needs a note, and one that wasn't seen to pass with
// the object on its right needs a direction too.
pub fn grounds_for(proposal: Proposal, examination: Examination) -> Grounds {
  spec verdict = examination.finding.verdict
  spec near_side = if examination.placement.side is :right {
    Direction.forward
  } else {
    Direction.backward
  }

  // The direction was seen in the log or stated by the dispatcher, and has the object on the right.
  claim if succeeds {
    result.direction == near_side
      and (verdict is :likely | :blade_up or proposal.direction == near_side)
      and verdict is not :elsewhere
  }

  // A log shields a truck only if it was never within reach. Any other may have passed unseen.
  claim if verdict is not :elsewhere
      and proposal.direction == near_side
      and proposal.note is not none {
    succeeds
  }

  finding = examination.finding
  direction = examination.placement.near_side()
  match finding.verdict {
    :likely | :blade_up => {}
    :unknown | :nearby | :far_side => if proposal.direction is none { fail Refusal.needs_direction }
    :elsewhere => fail Refusal.truck_elsewhere
  }

  if proposal.direction is some(stated) and stated != direction { fail Refusal.wrong_side }
  if finding.verdict is not :likely and proposal.note is none { fail Refusal.needs_note }
  pass = finding.passes.filter(pass => pass.side is :right).min_by(pass => pass.blade.doubt)
  Grounds { verdict: finding.verdict, direction, pass }
}
