// The payment schedules, each in force from its date until the next one's.
import time
import server/http { Request, Response, SignedIn, Staff }
import server/verbs { Verbs }
import /src/schedule { Schedule }
import /src/state { database }
import ./paging { Listed, Page, Wanted, listed }

pub fn add_routes(edit router: http.Router<Text>) {
  router.read("GET /schedules", list_schedules)

  // allow(mass-assignment): the admin sets every field of a register's rows.
  router.write("PUT /schedules/:date", put_schedule)
}

// The latest comes first.
fn list_schedules(_: SignedIn<Text>, request: Request, wanted: Wanted) -> Page<Listed<Schedule>> {
  database.read(request, state => {
    schedules = state.schedules.all().reversed()
    Page.of(
      schedules.page(wanted.cursor, wanted.limit, (date, schedule) => listed("{date}", schedule))
    )
  })
}

fn put_schedule(
  admin: Staff<Text>,
  request: Request,
  date: time.Date,
  schedule: Schedule,
) -> Response {
  database.write(request, admin, (state, _) => {
    state.schedules.put(date, schedule)
    http.json_of(200, listed("{date}", schedule))
  })
}
