fn is_hidden(text: Str, by: Str) -> Bool {
  secrets = Secrets.of(parse_marks(by) else panic("the mark is valid"))
  secrets.hides(Indicator.parse(text) else panic("the indicator is valid"))
}

test "a domain hides itself and all that's under it, however either is written" {
  expect is_hidden(
    each("corp.test", "DB.corp.test.", "a.b.ｃｏｒｐ.test"),
    by: each("corp.test", " .Corp.Test", "*.corp.test", "corp[.]test", "https://corp.test/x"),
  )
  expect is_hidden(each("www.bücher.test", "xn--bcher-kva.test"), by: "BÜCHER.test")
  expect is_hidden("xn--fiq228c.test", by: "中文.test")
}

test "a name is hidden inside another" {
  expect is_hidden(each("db.corp.test.evil.test", "vpn-corp.test-login.test"), by: "corp.test")
  expect is_hidden("203.0.113.7.wildcard.test", by: "203.0.113.7")
  expect is_hidden("bluebird-files.test", by: "Bluebird")
}

test "a name is hidden inside an international label" {
  expect is_hidden("müller-merger.test", by: "Müller")
  expect is_hidden("münchen-corp.test", by: "corp.test")
}

test "a name that's only similar isn't hidden" {
  expect not is_hidden(each("notcorp.test", "corp.testing", "other.test"), by: "corp.test")
  expect not is_hidden("corp.test", by: "db.corp.test")
  expect not is_hidden("203.0.113.70", by: "203.0.113.7")
}

test "a network hides its addresses, and private ones need no mark" {
  expect is_hidden(each("198.51.100.9", "::ffff:198.51.100.9"), by: "198.51.100.1/24")
  expect not is_hidden("198.51.101.9", by: "198.51.100.0/24")
  expect is_hidden(each("10.1.2.3", "127.0.0.1", "169.254.0.1", "fd00::1"), by: "corp.test")
}

test "a mark that could match nothing is refused" {
  expect parse_marks(each("", "*", "two words")) is none
}

test "the private ranges end where they should" {
  inside = each(
    "0.0.0.0",
    "10.0.0.0",
    "10.255.255.255",
    "127.255.255.255",
    "169.254.255.255",
    "172.16.0.0",
    "172.31.255.255",
    "192.168.0.0",
    "::",
    "::1",
    "fc00::",
    "fdff::1",
    "fe80::",
    "febf::1",
  )
  expect is_hidden(inside, by: "corp.test")
}

test "the addresses beside the private ranges may be sent" {
  outside = each(
    "9.255.255.255",
    "11.0.0.0",
    "128.0.0.0",
    "169.255.0.0",
    "172.15.255.255",
    "172.32.0.0",
    "192.169.0.0",
    "fbff::1",
    "fe00::1",
  )
  expect not is_hidden(outside, by: "corp.test")
}

test "a mark for many addresses is refused if it would hide only some" {
  expect parse_marks(
    each(
      "198.51.100.0/33",
      "198.51.100.0 / 24",
      "198.51.100.0/255.0.255.0",
      "198.51.100.0/24, 192.0.2.0/24",
      "198.51.100.1-198.51.100.9",
      "198.51.100.1-9",
      "2001:db8::1 - 2001:db8::9",
    )
  ) is none
  expect is_hidden("203.0.113.7", by: each("203.0.113.7/login", "http://203.0.113.7/1"))
}

test "a mark isn't accepted with a part of it left unread" {
  expect parse_marks(
    each("198.51.100.0 255.255.255.0", "corp.test,198.51.100.0/24", "bluebird, merger.test")
  ) is none
}

test "a network hides just the addresses that it wraps" {
  mark = each("64:ff9b::c633:6400/120", "2002:c633:6400::/40", "::ffff:198.51.100.0/120")
  expect is_hidden(each("198.51.100.0", "198.51.100.255"), by: mark)
  expect not is_hidden(each("198.51.99.255", "198.51.101.0"), by: mark)
  expect not is_hidden("198.51.100.7", by: each("64:ff9b::/96", "2002::/16"))
}

test "a name is hidden if it spells out a hidden address" {
  expect is_hidden(
    each("10.0.0.5.https", "a-198.51.100.7-b.wildcard.test", "7.100.51.198.in-addr.arpa"),
    by: each("198.51.100.7", "198.51.100.0/24"),
  )
  expect not is_hidden(
    each("10.2.0.192.in-addr.arpa", "110.0.0.5.test", "10.0.0.a.test"),
    by: "corp.test",
  )

  address = addr.parse(each("fd00::1", "2001:db8::7", "2001:db9::7")) else panic("it's valid")
  expect is_hidden(address.reverse_dns_name(), by: "2001:db8::7") == ("{address}" != "2001:db9::7")
}

test "a name is hidden if it spells out a hidden address with hyphens" {
  expect is_hidden(each("ip-10-0-0-5.ec2.internal", "203-0-113-7.static.test"), by: "203.0.113.7")
  expect not is_hidden("backup-2024-10-01-12-30.test", by: "203.0.113.7")
}

// ## A mark that's accepted hides all that it names

table Thing | text: Str                          | hidden: Str {
  word      | "bluebird"                         | "bluebird-files.test"
  domain    | "merger.test"                      | "db.merger.test"
  odd       | "corp.k8s"                         | "corp.k8s.example.test"
  chinese   | "db.prod.中文.test"                | "db.prod.xn--fiq228c.test"
  url       | "https://ann@deal.test:8443/a"     | "deal.test"
  mail      | "ann@partner.test"                 | "partner.test"
  hash      | "44d88612fea8a8f36de82e1278abb02f" | "44d88612fea8a8f36de82e1278abb02f"
  address   | "203.0.113.7"                      | "203.0.113.7"
  ipv6      | "[2001:db9::7]:443"                | "2001:db9::7"
  network   | "198.51.100.0/24"                  | "198.51.100.7"
  network_6 | "2001:db8::/32"                    | "2001:db8:1::7"
}

fn is_refused_or_hides(mark: Str, names: [Str]) -> Bool {
  parse_marks(mark) is none or names.all(name => is_hidden(name, by: mark))
}

test "each kind of mark is accepted" {
  thing = each(Thing.all)
  expect is_hidden(thing.hidden, by: thing.text)
}

test "a list of marks is refused, or hides them all" {
  between =
    each(" ", ",", ", ", ";", "|", "\t", "\n", " and ", " / ", " + ", "、", "\u{ff0c}", `","`)
  for first in Thing.all {
    for second in Thing.all {
      expect is_refused_or_hides(first.text + between + second.text, [first.hidden, second.hidden])
    }
  }
}

test "a mark with something around it is refused, or still holds" {
  (before, after) = (each("", "ip4:", "net ", "(", `"`, "["), each("", ".", ";", ")", "]", " lan"))
  for thing in Thing.all {
    expect is_refused_or_hides(before + thing.text + after, [thing.hidden])
  }
}

test "a range of addresses is refused, or hides those in the middle" {
  between =
    each("-", " - ", "\u{2013}", "..", "...", "~", " to ", "to", "_", "/", `\`, " ", " mask ")
  for end in ["24", "198.51.100.9", "255.255.255.0", "0.0.0.255"] {
    expect is_refused_or_hides("198.51.100.0{between}{end}", ["198.51.100.7"])
  }

  for end in ["32", "2001:db8::9"] {
    expect is_refused_or_hides(each("2001:db8::", "[2001:db8::]") + between + end, ["2001:db8::7"])
  }
}

test "a pattern for addresses is refused, or hides those that it fits" {
  wild = each("*", "x", "xxx", "?", "%", "[0-9]")
  expect is_refused_or_hides(each("198.51.100.{wild}", "198.51.{wild}.{wild}"), ["198.51.100.7"])
  expect is_refused_or_hides("2001:db8::{wild}", ["2001:db8::7"])
}

// ## Words in any script

table Word | text: Str {
  plain    | "corp"
  longer   | "notcorp"
  accented | "müller"
  stripped | "mller"
  russian  | "пример"
  chinese  | "中文"
}

table Joint  | text: Str {
  dot        | "."
  hyphen     | "-"
  underscore | "_"
}

// A name of up to three words, which DNS can always hold.
data Name { first: Word, second: (Joint, Word)?, third: (Joint, Word)? }

fn Name.text(self) -> Text {
  rest = [@second, @third].filter_map(part => part.map(((joint, word)) => joint.text + word.text))
  @first.text + rest.join("")
}

fn shows(name: Str, mark: Str) -> Bool {
  Joint.all.any(before => Joint.all.any(after => {
    ".{name}.".contains(before.text + mark + after.text)
  }))
}

// A reader may be shown either spelling, and "xn--mller-kva" has "mller" in it.
test "a name is hidden just when a reader would see the mark in it" (name: Name, other: Name) {
  written = "{name.text()}.test"
  indicator = Indicator.parse(written) else panic("the name is valid")
  for mark in Word.all.map(word => copy word.text)
      + [other.text(), "{other.text()}.test", written] {
    punycode = indicators.ascii_name(mark) else panic("the mark is valid")
    expect Secrets.of([:name(punycode)]).hides(indicator)
      == (shows(written, mark) or shows(indicator.value, punycode))
  }
}

test "a name that spells out an address is hidden just when the address is" (
  octets: [u8; 4],
  joint: Joint,
  is_padded: Bool,
) {
  mark = each("192.0.2.0/24", "0.0.0.0/1", "{octets.map(octet => "{octet}").join(".")}")
  (before, after) = (each("", "ip-", "ec2-", "a."), each(".test", "-static.test", "_b.test"))
  for first in [octets[0], 10, 203] {
    parts = [first, octets[1], octets[2], octets[3]].map(
      octet => Int(octet).zero_pad(if is_padded { 3 } else { 1 })
    )
    expect is_hidden(before + parts.join(joint.text) + after, by: mark)
      == is_hidden(parts.join("."), by: mark)
  }
}
