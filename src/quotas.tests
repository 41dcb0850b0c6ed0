const limit = Limit { calls: 3, per_seconds: 60s, reserved_for_urgent: 1 }

fn new_quota(earlier: [MonotonicTime] = []) -> Quota {
  var quota = Quota.new(limit, earlier)
  quota.advance(Clock.monotonic())
  quota
}

test "the last calls are kept for urgent cases" {
  var quota = new_quota()
  expect quota.try_spend(:routine) and quota.try_spend(:urgent)
  expect not quota.try_spend(:routine)
  expect quota.try_spend(:urgent) and not quota.try_spend(:urgent)
}

test "a follow-up leaves both reserves, and any new case may spend the first" {
  var quota = Quota.new(Limit { ..limit, reserved_for_new: 1 }, [])
  expect quota.try_spend(:follow_up) and not quota.try_spend(:follow_up)
  expect quota.try_spend(each(Tier.routine, :urgent)) and not quota.try_spend(:routine)
  expect quota.try_spend(:urgent)
}

test "a call counts until a period after it has ended" {
  var quota = new_quota()
  start = quota.now
  expect quota.try_spend(:routine) and quota.try_spend(:routine)

  quota.advance(start + 10m)
  quota.finish()
  expect quota.next_refill() == start + 11m

  quota.advance(start + 11m - 1us)
  expect not quota.has_room(:routine)
  quota.advance(start + 11m)
  expect quota.has_room(:routine)
}

test "the calls of earlier runs count, in any order and even beyond the limit" {
  start = Clock.monotonic()
  var quota = new_quota([start - 1s, start - 2m, start - 30s, start - 20s, start - 10s])
  expect not quota.has_room(:urgent)

  quota.advance(start + 40s)
  expect quota.has_room(:urgent) and not quota.has_room(:routine)
}
