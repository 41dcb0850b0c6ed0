fn domain(name: Str) -> Indicator { Indicator.parse(name) else panic("the name is valid") }

fn new_gate() -> Gate {
  limit = quotas.Limit { calls: 2, per_seconds: 1m, reserved_for_urgent: 1 }
  Gate.new([:name("corp.test")], [Quota.new(limit, []), Quota.new(limit, [])])
}

test "a confidential name gets no permit and costs nothing, even in an urgent case" {
  var gate = new_gate()
  gate.mark(:name("partner.test"))
  expect gate.request(0, domain(each("db.corp.test", "partner.test")), :urgent) is :withheld
  expect gate.quotas[0].running == 0
}

test "each service has its own quota, which refills" {
  var gate = new_gate()
  start = Clock.monotonic()
  gate.advance(start)
  expect gate.request(0, domain("a.test"), :routine) is :granted(_)
  gate.finish(0)
  expect gate.request(0, domain("b.test"), :routine) is :no_room
  expect gate.request(1, domain("b.test"), :routine) is :granted(_)

  gate.advance(start + 1m)
  expect gate.request(0, domain("b.test"), :routine) is :granted(_)
}
