// Who has which job.
import error
import server/http { Request, Response, SignedIn, Staff }
import server/verbs { Verbs }
import /src/jobs { Job }
import /src/state { database }
import ./paging { Listed, Page, Wanted, listed }

pub fn add_routes(edit router: http.Router<Text>) {
  router.read("GET /me", show_self)
  router.read("GET /staff", list_staff)

  // allow(mass-assignment): the admin chooses the whole job.
  router.write("PUT /staff/:id", set_job)
}

fn show_self(caller: SignedIn<Text>, request: Request) -> Listed<Job> {
  database.read(request, state => listed(caller.id, state.job_of(caller.id)))
}

fn list_staff(_: Staff<Text>, request: Request, wanted: Wanted) -> Page<Listed<Job>> {
  database.read(request, state => {
    Page.of(state.jobs.all().page(wanted.cursor, wanted.limit, (id, job) => listed(id, job)))
  })
}

// This takes a member's id and not their name, since anyone can sign up under any free name.
fn set_job(admin: Staff<Text>, request: Request, id: Str, job: Job) -> Response {
  database.write(request, admin, (state, tx) => {
    _ = error.found(tx.members.get(id))
    if job is :operator(employer) {
      _ = error.check_field("operator", state.operators.get(employer.operator), "isn't registered")
    }

    if job is :resident { state.jobs.remove(id) } else { state.jobs.put(id, job) }

    // Or they could repeat an old request to see a reply that their new job doesn't allow.
    tx.withhold_stored_responses(id)
    http.json_of(200, listed(id, job))
  })
}
