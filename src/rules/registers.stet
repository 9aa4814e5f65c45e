// The rules on the county's registers: its operators, jobs, trucks, schedules, properties and
// roads.
part of state

fn check_registers(before: State, after: State, edit tx: Tx) {
  is_admin = tx.role >= admin_role
  by_admin = after.operators.all_changes(before.operators, (_, _, _) => is_admin)
    and after.trucks.all_changes(before.trucks, (_, _, _) => is_admin)
    and after.jobs.all_changes(before.jobs, (_, _, _) => is_admin)
    and after.schedules.all_changes(before.schedules, (_, _, _) => is_admin)
    and after.properties.all_changes(before.properties, (_, _, _) => is_admin)
    and after.roads.all_changes(before.roads, (_, _, _) => is_admin)
  tx.guard_rule("only the admin keeps the county's registers", by_admin)

  // Or one mailbox would be two objects, and could be paid for twice.
  have_own_addresses = after.properties.all_changes(before.properties, (_, _, saved) => {
    saved is some(property) and after.count_at(property.address) == 1
  })

  tx.guard_rule("a property has an address of its own", have_own_addresses)

  same_operator = after.trucks.all_changes(before.trucks, (_, was, now) => {
    was is none or now?.operator == was?.operator
  })

  tx.guard_rule("a truck stays with its operator", same_operator)
}
