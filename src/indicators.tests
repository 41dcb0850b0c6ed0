fn read(text: Str) -> Text {
  indicator = Indicator.parse(text) else return "nothing"
  "{indicator.kind} {indicator.value}"
}

test "an address has one spelling" {
  expect read(each("192.0.2.1", "192.000.002.001", "::FFFF:192.0.2.1", "64:ff9b::c000:201"))
    == "address 192.0.2.1"
  expect read("2001:0DB8:0:0:0:0:0:0001") == "address 2001:db8::1"
}

test "a domain has one spelling" {
  expect read(each("Evil.TEST", "evil.test.", "ｅｖｉｌ。test", "ev\u{200b}il.test"))
    == "domain evil.test"
  expect read(each("BÜCHER.test", "bu\u{308}cher.test", "XN--bcher-kva.test"))
    == "domain xn--bcher-kva.test"
}

test "a hash is in lower case, and has the size of a known digest" {
  size = each(31, 32, 40, 41, 64, 128)
  expect read("A".repeat(size))
    == if size is 31 | 41 { "nothing" } else { "hash {"a".repeat(size)}" }
}

test "near misses aren't indicators" {
  expect read(each("", ".", "host", "1.2.3", "1.2.3.256", "v1.2", "e.g", "a..test", "a b.test"))
    == "nothing"
  expect read("{"a".repeat(64)}.test") == "nothing"
  expect read("{"a.".repeat(125)}test") == "nothing"
}

test "an indicator's value reads back as itself" (name: Text, high: u64, low: u64) {
  for text in ["{name}.test", "{addr.Addr.v6(high, low)}"] {
    if Indicator.parse(text) is some(indicator) {
      expect Indicator.parse(indicator.value) == indicator
    }
  }
}

test "every wrapping of an IPv4 address is that address, but for :: and ::1" (drawn: u32) {
  bits = each(drawn, 0, 1, 2, 0xffff_ffff)
  dotted = "{addr.Addr.v4(bits)}"
  for ending in [dotted, "{(Int(bits) / 0x1_0000).hex(4)}:{(Int(bits) % 0x1_0000).hex(4)}"] {
    for prefix in ["::ffff:", "64:ff9b::"] { expect read(prefix + ending) == "address {dotted}" }
    for prefix in ["::", "0:0:0:0:0:0:"] {
      expect read(prefix + ending)
        == "address " + match bits {
          0 => "::"
          1 => "::1"
          else => dotted
        }
    }

    expect read("::1:{ending}").starts_with("address ::1:")
  }
}

fn parent_of(text: Str) -> Text {
  indicator = Indicator.parse(text) else panic("the indicator is valid")
  parent = indicator.parent() else return "nothing"
  expect Indicator.parse(parent.value) == parent and parent.parent() is none
  parent.value
}

test "a domain's parent is its last two labels" {
  parent = each("evil.example", "example.de", "co.example", "com.org", "me.uk", "co.xn--p1ai")
  expect parent_of(each("www.", "x7f3.login.", "co.") + parent) == parent
  expect parent_of(parent) == "nothing"
}

test "under a country's second level it's the last three" {
  ending = each("ac", "co", "com", "edu", "gov", "net", "org") + each(".uk", ".au")
  expect parent_of(each("www", "a.b") + ".example.{ending}") == "example.{ending}"
  expect parent_of("example.{ending}") == "nothing" and parent_of(ending) == "nothing"
}

test "an address or a hash has no parent" {
  expect parent_of(each("203.0.113.9", "2001:db8::1", "a".repeat(32))) == "nothing"
}
