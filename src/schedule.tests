const usual = Schedule { mailbox_limit: 75, fence_per_foot: 12.50, fence_limit: 600 }

fn due(
  kind: ObjectKind,
  claimed: Dollars,
  repair_cost: Dollars,
  fence_feet: Feet? = none,
) -> Dollars? {
  usual.amount_due(kind, claimed, Assessment { repair_cost, fence_feet })
}

test "a mailbox gets the least of the claim, the repair and the limit" {
  expect due(:mailbox, 30, 50) == 30
    and due(:mailbox, 90, 50.25) == 50.25
    and due(:mailbox, 90, 80) == 75
}

test "a fence is paid by the foot, up to its limit" {
  expect due(:fence, 900, 900, 3) == 37.50 and due(:fence, 900, 900, 100_000) == 600
}

test "only a fence has a length" {
  expect due(:fence, 90, 90) is none and due(:mailbox, 90, 90, 3) is none
}
