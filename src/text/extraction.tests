const md5 = "44d88612fea8a8f36de82e1278abb02f"

// None of these texts has a divider in a password, so a case finds just what a mark does.
fn found(text: Str) -> Text {
  expect read_case(text, _ => false).indicators == extract(text)
  extract(text).map(indicator => indicator.value).join(" ")
}

test "indicators are found in prose, once each and in order" {
  expect found("Beacon to EVIL.test (192.0.2.7), then evil.test. File: {md5.upper_ascii()}!")
    == "evil.test 192.0.2.7 {md5}"
  expect found("evil.test...and bad.test-related, _worse.test_") == "evil.test bad.test worse.test"
  expect found("访问evil.test了。Bücher.test") == "evil.test xn--bcher-kva.test"
}

test "disguised names are found whole" {
  expect found(
    each(
      "a.b[.]test",
      "a(.)b[DOT]test",
      "a.b [.] test",
      "hxxps[://]a[.]b[.]test/x",
      `a\.b\.test`,
      "a.b\u{ad}.test",
      "a%2Eb%252etest",
      "a.b%5B.%5Dtest",
      "jos%E9%40a.b.test",
      `\u003ca.b\x2etest\u003e`,
      "a.b&#46;test",
      "a.\u{1b}[31mb\u{1b}[0m.test",
      `first\na.b.test`,
      "like '%a.b.test%'",
    )
  ) == "a.b.test"
  expect found("like '%acme.test%'") == "acme.test"
}

test "a name isn't cut by a typographic hyphen, or joined to the prose around it" {
  expect found(each("my\u{2011}db.corp.test", "ไปที่my-db.corp.testแล้ว", "בmy-db.corp.test"))
    == "my-db.corp.test"
}

test "a name goes on through a disguised dot with spaces, so that no fragment is sent" {
  expect found("db.prod (dot) corp.test") == "db.prod.corp.test"
  expect found(each("evil.test (dot) a", "db.prod [.] k8s")) == ""
}

test "no fragment of a withheld name is taken, but what stands beside it is" {
  text = "db.acme-corp evil.test-related 192.0.2.1-acme-corp 见。db.corp.中国了。访问bad.test。然后db.corp.test。好"
  withheld = ["acme-corp", "corp.xn--fiqs8s", "corp.test"]
  taken = read_case(text, host => withheld.any(name => host.ends_with(name))).indicators
  expect taken.map(indicator => indicator.value)
    == ["evil.test", "192.0.2.1", "bad.test", "db.corp.test"]
}

fn sendable(text: Str) -> List<Text> {
  internal = ["corp.test", "nasa.test"]
  read_case(text, host => internal.any(name => host.ends_with(name))).indicators
    .map(indicator => indicator.value)
    .filter(value => not internal.any(name => value.ends_with(name)))
}

test "no piece of a withheld name is sent if a wildcard or a backslash breaks it up" {
  text = each(
    "db.prod.*.corp.test",
    `db.prod.${env}.corp.test`,
    `db.prod\\.corp\\.test`,
    `CORP\nasa.test`,
  )
  expect sendable(text) == []
}

test "addresses are found beside labels, ports and each other" {
  expect found("src:192.0.2.1:443 192.0.2.2-192.0.2.3 dst=192.0.2.4/443")
    == "192.0.2.1 192.0.2.2 192.0.2.3 192.0.2.4"
  expect found("[2001:DB8::1]:443 ip:2001:db8::2 2001:db8::3: 2001:db8::.")
    == "2001:db8::1 2001:db8::2 2001:db8::3 2001:db8::"
}

test "an IPv6 address is taken whole, even if its label or its port could be one of its groups" {
  expect found(
    each("fd12:3456:0:0:0:0:0:1:443", "ip_fd12:3456::1", "db:fd12:3456::1", "7:fd12:3456::1:51234")
  ) == "fd12:3456::1"
  expect found("192.0.2.1::443") == "192.0.2.1"
  expect found("100::1 64:ff9b:1::9") == "100::1 64:ff9b:1::9"
}

test "an IPv6 address is taken whole after a time" {
  expect found("12:30:45:fd12:3456::1") == "fd12:3456::1"
}

test "only the host of a URL, a mail address or a share counts" {
  expect found(
    each(
      "https://ann.lee:[REDACTED]@wiki.test:8443/merger.plans/{md5}?host=192.0.2.1",
      "https://wiki.test/the%20merger.plans",
      "wiki.test?page=merger.plans",
      "<ann.lee+news@wiki.test>",
      `\\wiki.test\reports.final`,
      `{"url":"https:\/\/wiki.test\/merger.plans"}`,
    )
  ) == "wiki.test"
  expect found("http://wiki/commit/{md5}") == ""
}

test "a fragment ends a URL's host, but only if the URL has a scheme" {
  expect found("https://wiki.corp.example#secret.project") == "wiki.corp.example"
  expect found("https://evil.example#@good.example") == "evil.example"
  expect found("203.0.113.9#53 a.test#b.test") == "203.0.113.9 a.test b.test"
}

test "an escaped # ends a host, but not a user" {
  expect found("https://wiki.test%23secret.project") == "wiki.test"
  expect found("u=https%3A%2F%2Fevil.test%23@good.test") == "evil.test"
  expect found("https://good.test%23@evil.test") == "evil.test"
}

test "an escaped / or ? in a user or a password doesn't end the host" {
  expect found("https://ann.lee:pa%2Fss@wiki.test/") == "wiki.test"
  expect found("https://good.test%3F@evil.test/") == "evil.test"
}

test "a URL inside another is found" {
  expect found("https://safe.test/?u=https%3A%2F%2Fevil.test%2Fx") == "safe.test evil.test"
}

test "a file's name isn't a domain, but may have a hash in it" {
  expect found(`payroll.XLSX /home/ann.lee/run.sh C:\Users\ann.lee\a.exe`) == ""
  expect found(each("{md5}.exe", "/tmp/md5_{md5}", `C:\temp\{md5}.bin`.replace(`{md5}`, md5)))
    == md5
}

test "only a letter names a drive" { expect found(`_:\u003affff:192.0.2.1_`) == "192.0.2.1" }

test "times, versions and code aren't indicators" {
  expect found("at 12:30:45, e.g. v1.2.3 or 1.2.3.4.5.6, add::face :: 00:1a:2b:3c:4d:5e 100%") == ""
}

test "whatever surrounds an indicator, it's found in its one spelling" (before: Text, after: Text) {
  // The spaces around a disguised dot don't end a name, so the words "and" keep it apart.
  expect extract("{before} and evil.test and {after}")
    .any(indicator => indicator.value == "evil.test")

  all = extract("{before} evil.test {after}")
  expect all.all(indicator => Indicator.parse(indicator.value) == indicator)
}

// ## Drawn URLs

table User       | text: Str {
  nobody         | ""
  named          | "ann.lee@"
  with_password  | "ann.lee:[REDACTED]@"
  with_an_escape | "ann.lee:pass%23word@"
}

table Host  | text: Str            | value: Str {
  domain    | "Wiki.test"          | "wiki.test"
  with_port | "wiki[.]test:8443"   | "wiki.test"
  ipv4      | "192.0.2.1:80"       | "192.0.2.1"
  ipv6      | "[2001:db8::1]:8443" | "2001:db8::1"
  word      | "wiki"               | ""
}

table Opener | text: Str {
  path       | "/"
  query      | "?"
  fragment   | "#"
}

table Bit  | text: Str {
  name     | "secret.project"
  address  | "203.0.113.9"
  hash     | "44d88612fea8a8f36de82e1278abb02f"
  at       | "@"
  equals   | "="
  and_sign | "&"
  slash    | "/x"
  question | "?"
  pound    | "#"
  space    | "%20"
}

test "a URL gives just its host" (user: User, host: Host, opener: Opener, rest: List<Bit>) {
  tail = rest.map(bit => bit.text).join("")
  expect found("https://{user.text}{host.text}{opener.text}{tail}") == host.value
}

// A link that's passed on in a query has its escapes escaped.
fn with_password(password: Str, host: Host, is_escaped_twice: Bool) -> Text {
  escaped = password.percent_encode()
  written = if is_escaped_twice { escaped.percent_encode() } else { escaped }
  "https://ann.lee:{written}@{host.text}/a.name"
}

test "no character of a password changes a URL's host" {
  (host, is_escaped_twice) = (each(Host.all), each(false, true))
  for c in List.filled_by(128, code => Char(u8(code))) + "ü\u{ff0f}\u{ff1f}\u{ff03}".char_list() {
    expect found(with_password("pa{c}ss", host, is_escaped_twice)) == host.value
  }
}

test "no password changes a URL's host" (bits: List<Bit>, host: Host, is_escaped_twice: Bool) {
  password = bits.map(bit => bit.text).join("")
  expect found(with_password(password, host, is_escaped_twice)) == host.value
}

// ## Drawn labels

// A label of four hex digits isn't here, since it can't be told from an address's first group.
table Label | text: Str {
  hour      | "12"
  line      | "7"
  process   | "51234"
  word      | "src"
  hex_word  | "db"
}

test "an IPv6 address is found whatever labels come before it" (labels: List<Label>) {
  before = labels.map(label => "{label.text}:").join("")
  expect found(before + each("fd12:3456::1", "fd12:3456:0:0:0:0:0:1")) == "fd12:3456::1"

  // A bracket leaves the labels by themselves, and eight of them may be an address.
  expect found("{before}[fd12:3456::1]:443") == "{found(before)} fd12:3456::1".trim()
}

test "a colon after an IPv6 address changes nothing" (labels: List<Label>, port: u16) {
  before = labels.map(label => "{label.text}:").join("")
  address = each("2001:db8:1:2:3:4:5:6", "2001:4860::8", "2001:db8::", "100::1", "::ffff:192.0.2.1")
  for after in ["", ":{port}", ".{port}"] {
    expect found("{before}{address}{after}: refused") == found("{before}{address}{after} refused")
  }
}

// ## Drawn endings

table Around | before: Str | after: Str {
  bare       | ""          | ""
  labeled    | "src:"      | ":"
  argument   | "(x="       | ")."
  in_a_path  | "/tmp/"     | ""
  chinese    | "见。从"    | "到。然后"
}

test "an address is found whatever port follows it" (octets: [u8; 4], low: [u16; 2], port: u16) {
  ipv4 = octets.map(octet => "{octet}").join(".")
  groups = low.map(group => Int(group).hex(1)).join(":")
  address = each(ipv4, "::ffff:{ipv4}", "2001:db8::{groups}", "2001:db8:1:2:3:4:{groups}")
  value = (Indicator.parse(address) else panic("the address is valid")).value
  for around in Around.all {
    expect found("{around.before}{address}.{port}{around.after}") == value
    for ending in [".{Int(port) + 65536}", ".{port}.{port}", "。{port}"] {
      expect found("{around.before}{address}{ending}{around.after}") == ""
    }
  }
}

test "a hash is found whatever one ending follows it" (letters: [u8; 3], around: Around) {
  hash = "ab".repeat(each(16, 20, 32, 64))
  drawn = letters.map(letter => (Int(letter) % 36).to_radix(36, 1)).join("")
  for ending in [drawn, "zip", "exe", "7z", "tar.gz"] {
    name = "{hash}.{ending}"
    is_domain = Indicator.parse(name) is not none
      and not file_endings.has(ending.split('.').last() else "")
      and around is not :in_a_path
    expect found(around.before + name + around.after)
      == if is_domain { "{hash} {name}" } else { hash }
  }

  expect not found("{hash}.{drawn}.zip {hash}。zip {hash}%E3%80%82zip").words().has(hash)
}

test "a sentence's end doesn't hide what's found elsewhere" {
  expect found("到192.0.2.7。5分钟后到192.0.2.7.53") == "192.0.2.7"
  expect found("{md5}。exe 192[。]0(。)2。7。然后") == "{md5} 192.0.2.7"
}
