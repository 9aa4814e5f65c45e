// Who may do what. Handlers ask here, and don't test the caller themselves.
import error
import server/http
import ./jobs { Job }
import ./state { admin_role, State }

// Who is asking. Only this module can make one.
pub check Viewer { pub readonly id: Text, pub readonly job: Job, is_admin: Bool }

pub fn viewer_for(state: State, caller: http.SignedIn<Text>) -> Viewer {
  Viewer { id: caller.id, job: state.job_of(caller.id), is_admin: caller.role >= admin_role }
}

pub fn Viewer.permit_seeing_fleet(self) { allow_if(@is_admin or @job is not :resident) }

fn allow_if(is_allowed: Bool) {
  if not is_allowed {
    fail error.forbidden("That isn't part of your job.", code: "not_your_job")
  }
}
