import ./text/extraction

fn listed(text: Str) -> Text {
  add_to(extraction.extract(text)).map(indicator => indicator.value).join(" ")
}

test "a parent is listed once, straight after the first name that gives it" {
  expect listed("a.one.test 192.0.2.1 a.two.test b.one.test")
    == "a.one.test one.test 192.0.2.1 a.two.test two.test b.one.test"
  expect listed("a.b.one.test b.one.test") == "a.b.one.test one.test b.one.test"
  expect listed("") == ""
}

test "a parent that the case has anyway keeps its own place" {
  text = each("one.test b.test a.one.test", "a.one.test b.test one.test")
  expect listed(text) == text
}

// Returns the parents that are cut from a secret.
fn kept_inside(text: Str, marks: Str) -> Text {
  secrets = Secrets.of(
    marks.words().list().flat_map(mark => secrecy.parse_marks(mark) else panic("the mark is valid"))
  )
  given = origins(extraction.extract(text))
  given.keys().filter(parent => is_cut_from_secret(parent, given, secrets)).join(" ")
}

test "a parent is cut from a secret that runs into it" {
  text = each("", "www.", "vpn-", "corp.test.", "10.0.0.5.", "münchen-") + "deal.merger.test"
  expect kept_inside(text, "corp.test " + each("deal.merger.test", "deal.merger")) == "merger.test"
  expect kept_inside("db.corp.acme.co.uk", "corp.acme.co.uk") == "acme.co.uk"
  expect kept_inside("neu-müller.bücher.test", "müller.bücher.test") == "xn--bcher-kva.test"
  expect kept_inside("10.0.0.5.https 203.0.113.7-x.test", "203.0.113.7") == "5.https 7-x.test"
}

test "a secret that stands wholly before a parent, or beside its name, isn't cut" {
  front = each("corp.test", "bluebird", "10.0.0.5", "ip-10-0-0-5", "müller", "ideal", "www")
  expect kept_inside("{front}.evil.test", "corp.test bluebird müller deal.evil.test") == ""
}

test "a parent isn't a secret if the case also has it openly" {
  other = each("merger.test", "www.merger.test")
  text = each("deal.merger.test {other}", "{other} deal.merger.test")
  expect kept_inside(text, "deal.merger.test") == ""
}
