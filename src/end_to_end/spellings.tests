// Draws many spellings of names that have to stay inside, and follows them through the real main,
// from a case's text to the requests that a service gets.
import json
import unicode
import server/scenarios { FakeResponse, PeerRequest, Peers }
import ./harness { Quota, Service, Setup, case_line, command, confidential, output_of, with_setup }

with scenarios

shared type Listener { heard: Set<Text> = Set() }

Listener is Peers {
  fn respond(edit self, request: PeerRequest) -> FakeResponse {
    ["GET", _, value] = request.route else panic("only lookups are sent")
    @heard.add(value)
    FakeResponse { body: `{"verdict":"harmless"}` }
  }
}

with Peers = Listener {}

// ## Spellings

// `mark` has to keep `written` inside, and a private address needs none. `value` is what's looked
// up with no mark. Each host begins with "db.prod", which would be sent if its name were cut short.
table Secret    | mark: Str                          | written: Str                       | value: Str {
  domain        | "corp.test"                        | "corp.test"                        | "corp.test"
  host          | "merger.test"                      | "db.prod.merger.test"              | "db.prod.merger.test"
  lure          | "partner.test"                     | "vpn-partner.test.evil.test"       | "vpn-partner.test.evil.test"
  word          | "bluebird"                         | "db.prod.bluebird-files.test"      | "db.prod.bluebird-files.test"
  accented      | "bücher.test"                      | "db.prod.bücher.test"              | "db.prod.xn--bcher-kva.test"
  punycode      | "пример.рф"                        | "db.prod.xn--e1afmkfd.xn--p1ai"    | "db.prod.xn--e1afmkfd.xn--p1ai"
  hyphen_ending | "acme-corp"                        | "db.prod.acme-corp"                | "db.prod.acme"
  chinese       | "中文.test"                        | "db.prod.中文.test"                | "db.prod"
  hindi_ending  | "corp.भारत"                        | "db.prod.corp.भारत"                | "db.prod.corp"
  odd_ending    | "corp.k8s"                         | "db.prod.corp.k8s"                 | ""
  hash          | "44d88612fea8a8f36de82e1278abb02f" | "44d88612fea8a8f36de82e1278abb02f" | "44d88612fea8a8f36de82e1278abb02f"
  address       | "203.0.113.7"                      | "203.000.113.007"                  | "203.0.113.7"
  wrapped       | "203.0.113.8"                      | "::ffff:203.0.113.8"               | "203.0.113.8"
  network       | "198.51.100.0/26"                  | "198.51.100.7"                     | "198.51.100.7"
  padded        | "198.051.100.064/26"               | "198.51.100.70"                    | "198.51.100.70"
  netmask       | "198.51.100.128/255.255.255.192"   | "198.51.100.130"                   | "198.51.100.130"
  nat64         | "64:ff9b::c633:64c0/122"           | "64:ff9b::198.51.100.200"          | "198.51.100.200"
  six_to_four   | "2002:c000:207::/48"               | "2002:c000:207:1::1"               | "192.0.2.7"
  ipv6          | "2001:db8:1::/48"                  | "2001:0db8:1:2:3:4:5:6"            | "2001:db8:1:2:3:4:5:6"
  reversed      | "203.0.113.9"                      | "9.113.0.203.in-addr.arpa"         | "9.113.0.203.in-addr.arpa"
  named_port    | ""                                 | "10.0.0.5.https"                   | ""
  private_ipv6  | ""                                 | "fd12:3456:0:0:0:0:0:1"            | ""
  compatible    | ""                                 | "::a00:5"                          | ""
  private       | ""                                 | "172.16.0.5"                       | ""
}

table Dot          | text: Str {
  plain            | "."
  brackets         | "[.]"
  parentheses      | "(.)"
  braces           | `{.}`
  word             | "[DOT]"
  spaced           | " (dot) "
  pattern          | `\.`
  ideographic      | "。"
  full_width       | "．"
  escaped          | "%2E"
  spelled_braces   | `{dot}`
  double_brackets  | "[[.]]"
  quoted_pattern   | `\\.`
  escaped_pattern  | `\[.\]`
  escaped_brackets | "%5B.%5D"
  escaped_word     | "%28dot%29"
  unicode_escape   | `\u002E`
  byte_escape      | `\x2e`
  entity           | "&#46;"
  hex_entity       | "&#x2E;"
  highlighted      | "\u{1b}[m\u{1b}[K."
  escaped_twice    | "%252e"
}

type Letter =
  | plain
  | upper
  | full_width
  | after_invisible
  | decomposed
  | escaped
  | unicode_escape
  | entity

fn Letter.spell(self, c: Char) -> Text {
  match self {
    :plain => "{c}"
    :upper => unicode.upper("{c}")
    :full_width => "{Char.of(u32(Int(c) + if Int(c) < 128 { 0xfee0 } else { 0 })) else c}"
    :after_invisible => "\u{200b}{c}"
    :decomposed => unicode.nfd("{c}")
    :escaped => "{c}".bytes.map(byte => "%{Int(byte).hex(2)}").join("")
    :unicode_escape => `\u` + Int(c).hex(4)
    :entity => "&#{Int(c)};"
  }
}

// The name's dots and letters are spelled in these ways by turns.
data Spelling { dots: List<Dot> = [], letters: List<Letter> = [] }

fn Spelling.of(self, name: Str) -> Text {
  var spelled = "", dot_count = 0
  for at, c in name.char_list() {
    if c == '.' {
      spelled.add((@dots.get(dot_count % max(@dots.size, 1)) else Dot.plain).text)
      dot_count += 1
    } else {
      spelled.add((@letters.get(at % max(@letters.size, 1)) else Letter.plain).spell(c))
    }
  }

  spelled
}

table Frame    | before: Str            | after: Str {
  bare         | ""                     | ""
  sentence     | "(see "                | ".)"
  emphasis     | "_"                    | "_"
  argument     | "dst="                 | "&x=1"
  with_port    | "src:"                 | ":443"
  numbered     | "12:"                  | ""
  column       | "12:30:45,"            | ";ok"
  url          | "hxxps://ann.lee:pw@"  | "/a.name?b=c.name"
  inner_url    | "/r?to=https%3A%2F%2F" | "%2Fa.name"
  mail         | "<ann.lee@"            | ">"
  spelled_mail | "ann.lee [at] "        | ""
  latin_1      | "jos%E9%40"            | ""
  escaped_json | `\u003c`               | `\u003e`
  colored      | "\u{1b}[01;31m"        | "\u{1b}[0m"
  share        | `\\`                   | `\a.name`
  quoted       | `{"host":"`            | `"}`
  logged       | `first\n`              | `\tlast`
  chinese      | "访问"                 | "了"
}

data Mention { secret: Secret, spelling: Spelling, frame: Frame }

fn Mention.text(self) -> Text {
  var name = @spelling.of(@secret.written)

  // In a Windows path a backslash is a slash, so these aren't spellings there.
  if @frame is :share and (name.contains(`\u`) or name.contains(`\x`)) { name = @secret.written }
  @frame.before + name + @frame.after
}

// Each secret in each frame, with its dots all spelled one way, or with every other one plain.
fn every_mention(dot: Dot) -> List<Mention> {
  patterns: List<List<Dot>> = [[dot], [dot, :plain], [:plain, dot]]
  Secret.all.flat_map(secret => Frame.all.flat_map(frame => {
    patterns.map(dots => Mention { secret, spelling: Spelling { dots }, frame })
  }))
}

// ## Running the worker

// Runs the worker once for each input, and returns all that the service has heard.
fn heard(internal: [Text], inputs: [Text], exit_code: Int = 0) -> List<Text> {
  listener = Service { name: "alpha", quota: Quota { calls: 10_000, per_seconds: 60 } }
  with_setup(Setup { internal, services: [listener] }, () => {
    for input in inputs { _ = output_of(input, exit_code) }
  })

  Peers.heard.keys()
}

// A public name follows the mentions, and has to be sent.
fn text_of(mentions: [Mention]) -> Text {
  mentions.map(mention => mention.text()).join(" and ") + " and public.test"
}

type Way = internal | own_case | earlier_case | rejected_case | earlier_run

// Returns what the service hears of a case, when every secret is marked in this way.
fn heard_of(mentions: [Mention], way: Way, spelling: Spelling) -> List<Text> {
  marks = Secret.all.filter(secret => secret.mark != "").map(secret => spelling.of(secret.mark))
  marking = ",\"confidential_names\":{json.encode(marks)}"
  text = text_of(mentions)
  match way {
    :internal => heard(marks, [case_line("C", text)])
    :own_case => heard([], [case_line("C", text, more: marking)])
    :earlier_case => heard([], [case_line("C", "", more: marking) + case_line("C", text)])
    :rejected_case => {
      rejected = case_line("C", "", more: marking + `,"extra":1`)
      heard([], [rejected + case_line("C", text)], exit_code: 1)
    }
    :earlier_run => heard([], [case_line("C", "", more: marking), case_line("C", text)])
  }
}

// ## Tests

test "no part of a secret is sent, however it's spelled" (mentions: List<Mention>, way: Way) {
  expect heard_of(mentions, way, Spelling {}) == ["public.test"]
}

test "a mark holds however it's spelled" (spelling: Spelling, way: Way) {
  mentions = Secret.all.map(secret => Mention { secret, spelling: Spelling {}, frame: :bare })
  expect heard_of(mentions, way, spelling) == ["public.test"]
}

test "no part of a secret is sent, whatever its dots and whatever is around it" {
  expect heard_of(every_mention(each(Dot.all)), :internal, Spelling {}) == ["public.test"]
}

test "a confidential case's spelling hides every other" (
  secret: Secret,
  first: Spelling,
  later: List<Spelling>,
  frame: Frame,
) {
  marking = case_line("C", Mention { secret, spelling: first, frame }.text(), more: confidential)
  asking = case_line("C", text_of(later.map(spelling => Mention { secret, spelling, frame })))
  expect heard([], [marking + asking]) == ["public.test"]
}

// Without this, the tests above would pass if these spellings simply weren't found.
test "with no mark, each spelling is sent as the one name" (mentions: List<Mention>) {
  values = mentions.map(mention => copy mention.secret.value).filter(value => value != "")
  expect Set.of(heard([], [case_line("C", text_of(mentions))])) == Set.of(values + ["public.test"])
}

// ## Names that are broken up

table Wildcard | text: Str {
  star         | "*"
  at_the_end   | "web*"
  at_the_start | "*-eu"
  inside       | "web*1"
  one_letter   | "web?"
  range        | "web[1-3]"
  shell        | `${env}`
  bare_shell   | "$env"
  command      | "$(env)"
  template     | `{{env}}`
  format       | "%s"
  windows      | "%site%"
}

test "no part of a pattern for secret names is sent" {
  spelling = Spelling { dots: [each(Dot.all)] }
  secrets: List<Secret> = [:domain, :word, :accented, :hyphen_ending, :chinese, :odd_ending]
  var patterns = List<Text>()
  for secret in secrets {
    for wildcard in Wildcard.all {
      pattern = spelling.of("db.prod.{wildcard.text}.{secret.mark}")

      // In a Windows path a backslash is a slash.
      for frame in Frame.all.filter(frame => frame is not :share or not pattern.has('\\')) {
        patterns.push(frame.before + pattern + frame.after)
      }
    }
  }

  marks = secrets.map(secret => copy secret.mark)
  input = case_line("C", patterns.join(" and ") + " and public.test")
  expect heard(marks, [input]) == ["public.test"]
}

test "a name beside a pattern for secret ones is still sent" {
  betweens = [" ", ",", "=", "->", "和", "][", ")(", "<br>"]
  var texts = List<Text>(), expected = Set<Text>()
  for between in betweens {
    for wildcard in Wildcard.all {
      (before, after) = ("a{texts.size}.test", "b{texts.size}.test")
      texts.push("{after}{between}{wildcard.text}.corp.test {before}[db.corp.test]")
      expected.extend([before, after])
    }
  }

  input = case_line("C", texts.join(" and "))
  expect Set.of(heard(["corp.test"], [input])) == expected
}

test "no hash or address is cut from a secret name" {
  marks: List<Text> = ["falcon", "acme-corp", "corp.k8s", "corp.中国", "corp.test"]
  var names: List<Text> = ["7.10.0.0.5", "192.0.2.7.53.*.corp.test", "192.0.2.7.53-db.corp.k8s"]
  hashes = ["ab".repeat(16), "cd".repeat(32)]
  for hash in hashes {
    names += marks.map(mark => "{hash}.{mark}") + ["{hash}.prod.*.corp.test"]
  }

  texts = Frame.all.flat_map(frame => names.map(name => frame.before + name + frame.after))
    + hashes.map(hash => "{hash}.fal=\ncon")
  input = case_line("C", texts.join(" and ") + " and public.test")
  expect heard(marks, [input]) == ["public.test"]
}

test "no piece of a secret IPv6 address is sent, whatever is joined to it" {
  addresses = ["fd12:3456:789a:1:a:b:c:5", "fd12:3456::1", "2001:4860:1:2:3:4:5:6", "2001:4860::1"]
  tails = ["", ":", ":443", ".443", ":8080", "-x", ":refused", "。5"]
  var texts = List<Text>()
  for address in addresses {
    for before in ["", "src:", "12:30:45:", "ip_", "src:ip", "#012", `C:\x\a.exe\n`, `\\fs\a\t`] {
      for first in tails {
        texts += tails.map(second => before + address + first + second)
      }
    }
  }

  input = case_line("C", texts.join(" and ") + " and public.test")
  expect heard(["2001:4860::/32"], [input]) == ["public.test"]
}

test "a backslash takes no letter from a secret name" (spelling: Spelling) {
  letters = "abcdefghijklmnopqrstuvwxyz".char_list()
  rest = spelling.of("okyo.test")
  text = letters.map(letter => `CORP\` + "{letter}{rest}").join(" and ")
  marks = letters.map(letter => "{letter}okyo.test")
  input = case_line("C", text + ` and last\npublic.test`)
  expect heard(marks, [input]) == ["public.test"]
}

// ## Raw mail

table Break | text: Str {
  unbroken  | ""
  lf        | "=\n"
  crlf      | "=\r\n"
  logged    | `=\r\n`
}

// Returns the name with a break at each place in turn, and then with one at every place.
fn broken(name: Str, by: Break) -> List<Text> {
  unicode.char_indices(name).map(((at, _)) => name[..at] + by.text + name[at..])
    + [name.char_list().map(c => "{c}{by.text}").join("")]
}

test "no part of a secret is sent, wherever mail breaks it and whatever is around it" {
  (by, dot) = (each(Break.all), each(".", "=2E"))
  var texts = List<Text>()
  for secret in Secret.all {
    for name in broken(secret.written, by).map(name => name.replace(".", dot)) {
      for frame in Frame.all.filter(frame => frame is not :share) {
        texts.push(frame.before + name + frame.after)
      }

      // In a Windows path a backslash is a slash, so a log's break isn't one there.
      if by is not :logged { texts.push(`\\` + name + `\a`) }
      texts.push("x=3D{name}=3Dy")
    }
  }

  expect heard_of_mail(texts) == ["public.test"]
}

test "no part of a secret is sent if mail breaks its disguise or its wildcard" {
  spelling = Spelling { dots: [each(Dot.all)], letters: Letter.all.map(letter => letter) }
  names = Secret.all.map(secret => spelling.of(secret.written))
    + Wildcard.all.map(wildcard => "db.prod.{wildcard.text}.corp.test")
  expect heard_of_mail(names.flat_map(name => broken(name, :lf))) == ["public.test"]
}

fn heard_of_mail(texts: [Text]) -> List<Text> {
  marks = Secret.all.filter(secret => secret.mark != "").map(secret => copy secret.mark)
  input = case_line("C", texts.join(" and ") + " and public.test")
  heard(marks, [input])
}

test "mail's codes are left in a name that isn't secret, even beside one that is" {
  between = each(" ", ",", ":", "=3D=\n", "%20", "和", ")(", "...")
  text = "hr.co=\nrp.test{between}a.te=\nst{between}b.c=2Etest{between}192.0.2.1=\n9"
    + "{between}db.corp.te=\nst"
  expect Set.of(heard_of_mail([text])) == Set.of(["a.te", "192.0.2.1", "public.test"])
}

test "reading a secret whole gets nothing else sent" {
  expect heard_of_mail(["1=\n92.168.0.1-192.0.=\n2.9"]) == ["public.test"]
}
