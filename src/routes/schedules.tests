import server/scenarios
import /src/scenes { log_in, sign_up, usual_schedule, with_server }

with scenarios

test "the admin sets the schedules, which any member can read" {
  with_server(() => {
    (admin, ann) = (log_in("admin"), sign_up("ann"))
    expect ann.put("/schedules/2026-10-01", usual_schedule).status() == 403
    expect admin.put("/schedules/2026-10-01", usual_schedule.replace("75", "-1")).status() == 400
    for date in ["2027-10-01", "2026-10-01"] {
      expect admin.put("/schedules/{date}", usual_schedule).status() == 200
    }

    expect ann.get("/schedules").json_at("items.0")
      == `{"id":"2027-10-01","mailbox_limit":75.00,"fence_per_foot":12.50,"fence_limit":600.00}`
  })
}
