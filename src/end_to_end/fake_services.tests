// Two services that answer, and that fail any test which sends a secret or exceeds a quota.
import server/scenarios { FakeResponse, PeerRequest, Peers, wait }
import ./harness { Quota, Service, Setup, case_line, for_a_day, malicious_list, news, token }

with scenarios

pub data Seen { service: Text, value: Text, at: Moment }

// Each takes a second to answer, and judges a name by how it begins.
pub shared type FakeServices { pub seen: List<Seen> = [] }

pub FakeServices is Peers {
  fn respond(edit self, request: PeerRequest) -> FakeResponse {
    ["GET", _, value] = request.route else panic("only lookups are sent")
    @seen.push(Seen { service: request.peer, value, at: request.at })

    // Nothing confidential arrives, and no quota is exceeded.
    expect not value.contains("corp.test") and not value.contains("secret")
    expect @seen.count(call => call.service == request.peer and request.at - call.at < 1h) <= 5
    expect request.header("authorization")
      == if request.peer == "alpha" { some("Bearer {token}") } else { none }

    verdict = if value.starts_with("evil") { "malicious" } else { "harmless" }
    FakeResponse { body: `{"verdict":"` + verdict + `"}`, delay_ms: 1000 }
  }
}

with Peers = FakeServices {}

pub fn asked() -> List<Text> {
  Peers.seen.map(call => "{call.service} {call.value}").sorted()
}

pub const alpha = Service {
  name: "alpha",
  trust: 200,
  token_file: "alpha.token",
  quota: Quota { calls: 5, per_seconds: 3600, reserved_for_urgent: 2 },
}

pub const beta = Service {
  name: "beta",
  trust: 50,
  kinds: ["domain"],
  quota: Quota { calls: 5, per_seconds: 3600 },
}

pub const two_services = Setup {
  internal: ["corp.test"],
  lists: [malicious_list("listed.test\n")],
  services: [beta, alpha],
}

// Only alpha takes addresses, and it has three routine calls an hour.
pub const five_addresses = "192.0.2.1 192.0.2.2 192.0.2.3 192.0.2.4 192.0.2.5"

// Leaves a follow-up that will have quota for 192.0.2.4 and 192.0.2.5 at the next start.
pub fn leave_follow_up() {
  expect news(case_line("F", five_addresses, more: for_a_day)) == ["F unknown"]
  wait(2h)
}
