const start = MonotonicTime.distant_past() + 24h
const routine_case = Waiter { case: CaseNumber(1), priority: :routine, until: start + 61s }

// Returns an inquiry that one case waits for, at services with these trusts.
fn inquiry_at(trusts: [Trust], known: [KnownList] = []) -> Inquiry {
  quota = quotas.Limit { calls: 10, per_seconds: 1h }
  services = trusts.map(trust => Frozen.of(Profile { name: "trust {trust}", trust, quota }))
  var inquiry = Inquiry.new(Indicator.parse("a.test") else panic("it's valid"), known, services)
  inquiry.add_waiter(routine_case, start)
  inquiry
}

fn Inquiry.wanted(self, after: Duration = 0s) -> List<Int> {
  List
    .filled_by(@lookups.size, service => service)
    .filter(service => @wants(service, start + after))
}

fn Inquiry.call(edit self, service: Size, reply: Reply, after: Duration = 0s) {
  @start(service)
  @finish(service, reply, start + after)
}

test "services are asked one at a time, until the verdict is settled" {
  var inquiry = inquiry_at([90, 60, 40])
  expect inquiry.wanted() == [0]
  inquiry.start(0)
  expect inquiry.wanted() == []
  inquiry.finish(0, :answer(:malicious), start)
  expect inquiry.wanted() == [1]
  inquiry.call(1, :answer(:malicious))
  expect inquiry.wanted(after: 1m) == [] and inquiry.tally().verdict() == :malicious
}

test "a list that outweighs the services saves every call" {
  known = [KnownList.parse("ours", :harmless, 250, "a.test")]
  expect inquiry_at([90, 60], known).wanted() == []
  expect inquiry_at([90, 61], known).wanted() == [0]
}

test "a service stops waiting its turn once half of its spare time is gone" {
  var inquiry = inquiry_at([90, 60])
  inquiry.start(0)
  expect inquiry.next_change(start) == start + 30s
  expect inquiry.wanted(after: 29s) == [] and inquiry.wanted(after: 30s) == [1]
}

test "a service that's out of quota doesn't hold up the next" {
  var inquiry = inquiry_at([90, 60, 40])
  inquiry.note_no_quota(0)
  expect inquiry.wanted() == [0, 1]
}

test "a failed call is retried later each time, and then given up" {
  var inquiry = inquiry_at([100])
  inquiry.call(0, :timed_out)
  expect inquiry.wanted() == [] and inquiry.wanted(after: 1s) == [0]
  inquiry.call(0, :unavailable, after: 1s)
  expect inquiry.next_change(start + 1s) == start + 3s
  inquiry.call(0, :timed_out, after: 3s)
  expect inquiry.tally() == Tally { lost: 100 } and inquiry.wanted(after: 1h) == []
}

expect [1, 2, 3, 6, 7, 1000].map(attempts => retry_delay(attempts)) == [1s, 2s, 4s, 32s, 1m, 1m]

test "a new case starts a failed lookup over, but only after a rest" {
  var inquiry = inquiry_at([100])
  inquiry.call(0, :refused)
  after = each(59s, 60s)
  inquiry.add_waiter(
    Waiter { ..routine_case, case: CaseNumber(2), until: start + 1h },
    start + after,
  )
  expect inquiry.wants(0, start + after) == (after == 60s)
}

test "an inquiry is urgent only while an urgent case waits, and idle when none does" {
  var inquiry = inquiry_at([100])
  urgent_case = Waiter { case: CaseNumber(2), priority: :urgent, until: start + 5s }
  inquiry.add_waiter(urgent_case, start)
  expect inquiry.tier() == :urgent
  inquiry.remove_waiter(urgent_case)
  expect inquiry.tier() == :routine and inquiry.wanted() == [0]
  inquiry.remove_waiter(routine_case)
  expect inquiry.wanted() == []
}

test "a lookup's usefulness counts every case that waits for it" {
  var inquiry = inquiry_at([200, 60])
  deadline = start + 5s
  inquiry.add_waiter(Waiter { case: CaseNumber(2), priority: :urgent, until: deadline }, start)
  expect inquiry.usefulness(0)
    == Usefulness { priority: :urgent, case_count: 2, could_settle: true, deadline }
  expect not inquiry.usefulness(1).could_settle
}

test "a follow-up counts only while no unreported case waits" {
  var inquiry = inquiry_at([90, 60])
  inquiry.start(0)
  for_new_case = inquiry.usefulness(1)
  follow_up = Waiter {
    case: CaseNumber(2),
    priority: :urgent,
    until: start + 11s,
    is_follow_up: true,
  }

  inquiry.add_waiter(follow_up, start)
  expect inquiry.tier() == :routine and inquiry.usefulness(1) == for_new_case
  expect inquiry.wanted(after: 29s) == [] and inquiry.next_change(start) == start + 30s

  inquiry.remove_waiter(routine_case)
  expect inquiry.tier() == :follow_up
    and inquiry.usefulness(1)
      == Usefulness { ..for_new_case, priority: :urgent, deadline: start + 11s, is_follow_up: true }
  expect inquiry.wanted(after: 5s) == [1] and inquiry.next_change(start) == start + 5s

  inquiry.remove_waiter(follow_up)
  expect inquiry.wanted(after: 1h) == []
}

test "a follow-up doesn't start a failed lookup over" {
  var inquiry = inquiry_at([100])
  inquiry.call(0, :refused)
  inquiry.add_waiter(Waiter { ..routine_case, until: start + 2h, is_follow_up: true }, start + 1h)
  expect inquiry.wanted(after: 1h) == []
}
