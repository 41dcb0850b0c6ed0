import ./gate { Gate }
import ./indicators { Indicator }
import ./quotas { Limit, Quota }

fn ask_with(edit http: web.FakeHttp, about: Str = "a.test") -> Reply {
  var gate = Gate.new([], [Quota.new(Limit { calls: 1, per_seconds: 1h }, [])])
  indicator = Indicator.parse(about) else panic("the indicator is valid")
  :granted(permit) = gate.request(0, indicator, :routine) else panic("there's room for one call")
  client = web.Client { site: web.site("https://alpha.example/v1") }
  with Http = edit http { ask([Endpoint { name: "alpha", client }], permit) }
}

fn reply_to(status: u16, body: Str = "") -> Reply {
  var http = web.FakeHttp { replies: [web.reply(status, body)] }
  ask_with(edit http)
}

test "a request names the indicator's kind and value" {
  var http = web.FakeHttp { replies: [web.reply(200, `{"verdict":"malicious","seen":3}`)] }
  expect ask_with(edit http, about: "192.0.2.1") == :answer(:malicious)
  expect http.sent.map(request => request.url) == ["https://alpha.example/v1/address/192.0.2.1"]
}

test "each status has its meaning, whatever the body says" {
  body = `{"verdict":"harmless"}`
  expect reply_to(200, body) == :answer(:harmless)
  expect reply_to(404, body) == :answer(:unknown)
  expect reply_to(429, body) == :over_quota(1m)
  expect reply_to(each(408, 504), body) == :timed_out
  expect reply_to(503, body) == :unavailable
  expect reply_to(each(202, 302, 401), body) == :refused
}

test "a body that isn't an answer is never taken for one" {
  expect reply_to(200, each("", "<html>", `{}`, `{"verdict":"fine"}`, `{"verdict":"harmless"`))
    == :refused
}

test "a 429 says how long to pause" {
  var http = web.FakeHttp { replies: [web.reply(429, "", [("retry-after", "7")])] }
  expect ask_with(edit http) == :over_quota(7s)
}
