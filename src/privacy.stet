// Proves that asking for a claim tells a member nothing about the ones that they may not see.
// Nothing calls this code.
import error
import ./access { Viewer, may_see }
import ./cases { Case }
import ./jobs { Job }
import ./state { State }

// Each way that a route under /claims/:id finds its claim. Add a case for each new one.
pub type Lookup = to_read | own | to_review | for_county | to_work_on(Job) | to_answer

type Answer = found(Case) | refused(error.Error)

fn look_up(state: State, viewer: Viewer, lookup: Lookup, id: Str) -> Answer {
  case = match lookup {
    :to_read => viewer.case(state, id)
    :own => viewer.own_case(state, id)
    :to_review => viewer.case_to_review(state, id)
    :for_county => viewer.case_for_county(state, id)
    :to_work_on(job) => viewer.case_to_work_on(state, id, job)
    :to_answer => viewer.case_to_answer(state, id)
  } catch refusal {
    return :refused(refusal)
  }

  :found(case)
}

// Whether or not a hidden claim exists, and whatever it says, the viewer gets the same claim or the
// same refusal for any id, including that claim's.
pub fn hidden_claim_changes_no_lookup(
  edit state: State,
  viewer: Viewer,
  lookup: Lookup,
  asked_id: Str,
  hidden_id: Text,
  hidden: Case,
) -> ProofOnly<Bool> fails nothing {
  claim result

  state.cases.remove(hidden_id)
  without = look_up(state, viewer, lookup, asked_id)
  state.cases.put(hidden_id, hidden)
  with_it = look_up(state, viewer, lookup, asked_id)
  proof_only(may_see(viewer, hidden) or identical(without, with_it))
}
