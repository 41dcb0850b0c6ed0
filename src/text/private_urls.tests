// Builds texts from parts whose meaning is known, and holds what a case takes from them to the
// rules for private URLs in README.md.
import json
import ../cases
import ../secrecy { Secrets }

const md5 = "44d88612fea8a8f36de82e1278abb02f"

// Returns what a case with this text is to look up. corp.test and intranet are internal, and the
// case itself marks merger.test and 198.51.100.0/24.
fn taken(text: Str, is_confidential: Bool = false) -> List<Text> {
  line = `{"id":"C-1","deadline_seconds":5,"confidential_names":["merger.test","198.51.100.0/24"],`
    + "\"confidential\":{is_confidential},\"text\":{json.quote(text)}}"
  internal = Secrets.of([:name("corp.test"), :name("intranet")])
  :accepted(case) = cases.parse(line, internal).outcome else panic("the case is valid")
  case.indicators.map(indicator => indicator.value)
}

// Each ends where its path, query or fragment has just begun.
table Private  | text: Str                           | host: Str {
  path         | "https://wiki.corp.test/"           | "wiki.corp.test"
  query        | "HTTP://ann.lee:pw@Corp.test:8443?" | "corp.test"
  fragment     | "hxxps[://]wiki.corp[.]test#"       | "wiki.corp.test"
  escaped      | "u=https%3A%2F%2Fwiki.corp.test%2F" | "wiki.corp.test"
  in_json      | `https:\/\/wiki.corp.test\/`        | "wiki.corp.test"
  marked       | "https://deal.merger.test/"         | "deal.merger.test"
  marked_range | "http://198.51.100.7:8080/"         | "198.51.100.7"
  private_ipv6 | "http://[fd00::1]:8080#"            | "fd00::1"
  one_word     | "http://intranet:8080/"             | ""
  no_scheme    | "hr.corp.test?"                     | "hr.corp.test"
  labeled      | "(url:hr.corp.test.:8443/"          | "hr.corp.test"
  in_a_path    | "/r?to=hr.corp.test/"               | ""
  in_html      | "href=//hr.corp.test/"              | "hr.corp.test"
}

// None of these begins a private URL's path, query or fragment.
table Other   | text: Str                        | host: Str {
  public      | "https://good.test/a"            | "good.test"
  no_scheme   | "notcorp.test?a"                 | "notcorp.test"
  as_user     | "https://corp.test@good.test/a"  | "good.test"
  as_argument | "https://good.test/?q=corp.test" | "good.test"
  only_a_host | "https://wiki.corp.test:8443"    | "wiki.corp.test"
  bare        | "pc.corp.test#53"                | "pc.corp.test"
  address     | "10.0.0.5/51234"                 | "10.0.0.5"
  share       | `\\fs.corp.test\a`               | "fs.corp.test"
}

table Divider | text: Str {
  comma       | ","
  semicolon   | ";"
  bar         | "|"
  apostrophe  | "'"
}

table Joint | text: Str {
  slash     | "/"
  question  | "?"
  pound     | "#"
  argument  | "&x="
  space     | "%20"
  quote     | "%22"
  comma     | "%2C"
}

type Glue = divider(Divider) | joint(Joint)

// `host` is what may be taken when the bit is inside a private URL.
table Bit   | text: Str                           | host: Str {
  nothing   | ""                                  | ""
  name      | "ann.lee"                           | ""
  mail      | "bob@secret.test"                   | ""
  address   | "203.0.113.9"                       | ""
  hash      | "44d88612fea8a8f36de82e1278abb02f"  | ""
  url       | "https://bad.test"                  | "bad.test"
  with_user | "ftp://ann.lee:pw@worse.test:21"    | "worse.test"
  escaped   | "http%3A%2F%2F%5B2001:db8::1%5D:80" | "2001:db8::1"
}

table End        | text: Str {
  space          | " "
  newline        | "\n"
  wide_space     | "\u{2003}"
  logged_newline | `\n`
  quote          | "\""
  less           | "<"
  greater        | ">"
}

type Piece = private(Private, List<(Bit, Glue)>, Bit, End) | other(Other, Divider)

test "a private URL gives only hosts, and all that's around it is found" (pieces: List<Piece>) {
  var text = "", expected = List<Text>()
  for number, piece in pieces {
    match piece {
      :private(start, steps, last, end) => {
        text.add(start.text)
        expected.push(start.host)
        for (bit, glue) in steps {
          text.add(bit.text)
          text.add(match glue {
            :divider(divider) => divider.text
            :joint(joint) => joint.text
          })

          expected.push(bit.host)
        }

        text.add(last.text + end.text)
        expected.push(last.host)
      }
      :other(other, divider) => {
        text.add(other.text + divider.text)
        expected.push(other.host)
      }
    }

    text.add("column-{number}.test,")
    expected.push("column-{number}.test")
  }

  expect taken(text) == Set.of(expected.filter(host => not host.is_empty())).keys()
}

test "a confidential case takes every column" (start: Private, divider: Divider) {
  expect taken("{start.text}a{divider.text}secret.test", is_confidential: true).has("secret.test")
}

test "of a URL inside a private one, just the host is taken" {
  rest = each("&by=ann.lee", "&by=ann@lee.test", "+ann.lee", ")ann.lee", ":80:ann.lee", "..ann.lee")
  expect taken("https://go.corp.test/?to=https://bad.test{rest}") == ["go.corp.test", "bad.test"]
  expect taken("https://go.corp.test/?to=ftp://ann.lee:pass{each(";", "%26")}word@bad.test")
    == ["go.corp.test"]
}

test "a URL inside a private one needs a scheme" {
  rest = each("a,ann.lee/x", "a;by=ann.lee?x", `?file=D:\\ann.lee\\a.txt`, "a?x=://ann.lee")
  expect taken("https://go.corp.test/{rest}") == ["go.corp.test"]
}

test "a private URL inside another runs on too" {
  inner = each("https://wiki.corp.test", "https%3A%2F%2Fwiki.corp.test")
  expect taken("https://safe.test/?u={inner}/a,ann.lee") == ["safe.test", "wiki.corp.test"]
  expect taken("https://safe.test/?u=wiki.corp.test/a,ann.lee") == ["safe.test"]
  expect taken("/r?from=192.0.2.1&to=wiki.corp.test/reset/{md5}") == ["192.0.2.1"]
}

// ## Passwords

table Login    | start: Str                   | at: Str {
  plain        | "https://ann.lee:"           | "@"
  disguised    | "ftp[://]ann[.]lee[:]"       | "[at]"
  escaped      | "u=https%3A%2F%2Fann.lee%3A" | "%40"
  mail_address | "imap://ann@lee.test:"       | "@"
  with_a_slash | "https://ann.lee:%2F"        | "@"
  many_digits  | "https://ann.lee:123456"     | "@"
}

type Key = divider(Divider) | word | name | colon | at

fn Key.text(self) -> Text {
  match self {
    :divider(divider) => divider.text
    :word => "1pw"
    :name => "pass.word"
    :colon => ":"
    :at => "@"
  }
}

test "whatever its password, a URL gives just its host" (keys: List<Key>, divider: Divider) {
  login = each(Login.all)
  start = "a.test{divider.text}{login.start}{keys.map(key => key.text()).join("")}{login.at}"
  expect taken("{start}good.test{divider.text}b.test") == ["a.test", "good.test", "b.test"]
  expect taken("{start}wiki.corp.test/a{divider.text}b.test") == ["a.test", "wiki.corp.test"]
}

test "a column before a mail address isn't taken for a password" (divider: Divider, end: End) {
  for (written, host) in [
    ("good.test", "good.test"),
    ("good.test:65535", "good.test"),
    ("ann@good.test:80", "good.test"),
    ("[2001:db8::1]:80", "2001:db8::1"),
    ("2001:db8::1", "2001:db8::1"),
  ] {
    expect taken("https://{written}{divider.text}to:ann@b.test") == [host, "b.test"]
  }

  for stop in ["/", "?", "#", end.text] {
    for before in ["", "{divider.text}y"] {
      expect taken("https://good.test:[REDACTED]@b.test")
        == ["good.test", "b.test"]
    }
  }
}

test "what looks like a password gets nothing sent from a path" {
  path = each("wiki.corp.test%2Fa,", "https%3A%2F%2Fwiki.corp.test%2Fa,", `C:\mail\`)
  expect not taken("https://good.test:[REDACTED]@secret.test").has("secret.test")
}
