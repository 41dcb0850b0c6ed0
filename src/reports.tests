import ./quotas
import ./indicators { Indicator }
import ./inquiries { Profile }
import ./lists { KnownList }

fn new_inquiry(known: [KnownList]) -> Inquiry {
  profile = Profile { name: "alpha", trust: 100, quota: quotas.Limit { calls: 1, per_seconds: 1h } }
  hashes_only = Profile { ..profile, name: "beta", kinds: [:hash] }
  indicator = Indicator.parse("a.test") else panic("it's valid")
  Inquiry.new(indicator, known, [Frozen.of(profile), Frozen.of(hashes_only)])
}

test "a report is a line of JSON with each source that applies" {
  inquiry = new_inquiry([KnownList.parse("blocked", :malicious, 200, "a.test")])
  report = Report("C-1", [finding(inquiry)], has_unread_link: false)
  expect json.encode(Message.report(report))
    == `{"type":"report","case":"C-1","verdict":"malicious","indicators":[`
      + `{"kind":"domain","value":"a.test","verdict":"malicious","evidence":[`
      + `{"source":"blocked","says":"malicious"},`
      + `{"source":"alpha","says":"unknown","why":"not_needed"}]}]}`
}

test "a service with no opinion is unknown, and the report says why" {
  var inquiry = new_inquiry([])
  why = each(
    Reason.no_record, :withheld, :timed_out, :failed, :quota_exhausted, :pending, :not_asked,
  )
  now = Clock.monotonic()
  match why {
    :no_record => inquiry.finish(0, :answer(:unknown), now)
    :withheld => inquiry.withhold()
    :timed_out => inquiry.finish(0, :timed_out, now)
    :failed => inquiry.finish(0, :refused, now)
    :quota_exhausted => inquiry.note_no_quota(0)
    :pending => inquiry.start(0)
    :not_asked | :not_needed => {}
  }

  expect finding(inquiry).verdict == :unknown
  expect finding(inquiry).evidence == [Evidence { source: "alpha", says: :unknown, why }]
}
