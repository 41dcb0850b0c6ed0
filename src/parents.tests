import ./extraction

fn listed(text: Str) -> Text {
  add_to(extraction.extract(text)).map(indicator => indicator.value).join(" ")
}

test "a parent is listed once, straight after the first name that gives it" {
  expect listed("a.one.test 192.0.2.1 a.two.test b.one.test")
    == "a.one.test one.test 192.0.2.1 a.two.test two.test b.one.test"
  expect listed("a.b.one.test b.one.test") == "a.b.one.test one.test b.one.test"
  expect listed("") == ""
}

test "a parent that the case has anyway keeps its own place" {
  text = each("one.test b.test a.one.test", "a.one.test b.test one.test")
  expect listed(text) == text
}
