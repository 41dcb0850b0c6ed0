// Puts indicators beside users' names, passwords and paths, with no white space between them. Each
// part's meaning is known, so a case has to give all of the indicators and nothing else.
import ./extraction

fn taken(text: Str) -> List<Text> {
  extraction
    .read_case(text, host => host.ends_with("corp.test")).indicators
    .map(indicator => indicator.value)
}

fn once_each(values: [Str]) -> List<Text> {
  Set.of(values.filter(value => value != "").map(value => copy value)).keys()
}

// ## Mail addresses

table User    | text: Str {
  plain       | "bob"
  dotted      | "ann.lee"
  tagged      | "bounce+ann.lee=lee.test"
  two_people  | "ann.lee&bob.lee"
  accented    | "josé.lee"
  irish       | "ann.lee.o’neill"
  numbered    | "198.51.100.7"
  hashed      | "0123456789abcdef0123456789abcdef"
  relayed     | "ann@lee.test"
  in_a_domain | `CORP\ann.lee`
  commented   | "ann.lee(work)"
  chinese     | "ann.lee张三"
}

table Thing | text: Str                          | value: Str {
  nothing   | "1"                                | ""
  time      | "12:30:45"                         | ""
  domain    | "Evil[.]test"                      | "evil.test"
  with_port | "bad.test:8443"                    | "bad.test"
  internal  | "db.corp.test"                     | "db.corp.test"
  ipv4      | "203.0.113.9"                      | "203.0.113.9"
  labeled   | "src:192.0.2.1"                    | "192.0.2.1"
  ipv6      | "2001:db8::9"                      | "2001:db8::9"
  hash      | "44d88612fea8a8f36de82e1278abb02f" | "44d88612fea8a8f36de82e1278abb02f"
  mail      | "carl.lee@worse.test"              | "worse.test"
}

table Gap  | text: Str {
  argument | "&to="
  escaped  | "%26to%3D"
  comma    | "、"
  chinese  | "登录了"
  bracket  | "("
  brackets | "]["
  space    | "%20"
}

test "all that's in front of a mail address is found, and its user isn't" (
  things: List<(Thing, Gap)>,
  user: User,
) {
  // Nothing shows where these two begin, unless it's with an argument.
  var text = things.map(((thing, gap)) => thing.text + gap.text).join("")
  if user is :commented | :chinese { text.add("&to=") }

  expected = things.map(((thing, _)) => thing.value) + ["good.test"]
  expect taken("{text}{user.text}@good.test") == once_each(expected)
}

test "an address or a mail host is found in front of any user" {
  (gap, user) = (each(Gap.all), each(User.all))
  for thing in [Thing.ipv4, :ipv6, :mail] {
    expect taken("{thing.text}{gap.text}{user.text}@good.test") == [thing.value, "good.test"]
  }
}

test "a label doesn't hide a list of mail addresses" {
  label = each("To:", "mailto:", "收件人：")
  expect taken("{label}ann@a.test、bob@b.test、carl@c.test") == ["a.test", "b.test", "c.test"]
}

test "a user's name or a password isn't taken from beside a mail address" {
  before = each(
    "ann.lee(",
    "ann.lee的邮箱是",
    "username=bob.lee&mail=",
    "x=1&password=pass.word&mail=",
    "pwd=p@ss.word&mail=",
    "token=44d88612fea8a8f36de82e1278abb02f&mail=",
  )
  expect taken("{before}ann.lee@good.test") == ["good.test"]
}

table Key  | text: Str {
  word     | "pw"
  name     | "pass.word"
  hash     | "44d88612fea8a8f36de82e1278abb02f"
  argument | "&w="
  bracket  | "("
  space    | "%20"
  at       | "@"
  chinese  | "x密码"
}

test "no password is taken, whatever begins its URL" (keys: List<Key>) {
  start = each("", "url=", "//", "src=//", "url(//", "https:/", "https://")

  // With no scheme, a mail address and Chinese prose after it may be just that.
  is_prose = keys.find(:at) is some(at) and keys[at..].has(:chinese) and not start.has('/')
  if is_prose { return }

  expect taken("{start}ann.lee:{keys.map(key => key.text).join("")}@good.test/a") == ["good.test"]
}

// ## Slashes

table Start  | text: Str {
  plain      | "https://"
  one_slash  | "https:/"
  disguised  | "hxxp[:]/"
  escaped    | "u=https%3A%2F"
  attribute  | "src=//"
  style      | "background:url(//"
  in_json    | `src=\/\/`
  in_a_query | "u=%2F%2F"
}

table Login | text: Str {
  nobody    | ""
  named     | "ann.lee@"
  password  | "ann.lee:p&w=pass.word@"
  divided   | "ann.lee:p@ss.word;x@"
}

table Host | text: Str            | value: Str {
  domain   | "evil.test"          | "evil.test"
  internal | "wiki.corp.test:80"  | "wiki.corp.test"
  ipv4     | "203.0.113.9"        | "203.0.113.9"
  ipv6     | "[2001:db8::9]:8443" | "2001:db8::9"
}

table Step  | text: Str {
  name      | "/ann.lee"
  address   | "/192.0.2.7"
  archive   | "/44d88612fea8a8f36de82e1278abb02f.zip"
  doubled   | "//ann.lee"
  attribute | "/cn=ann.lee"
  argument  | "?to=//ann.lee"
  fragment  | "#ann.lee"
  date      | "/2027/01/08にann.lee"
  mail      | "/x=ann.lee&to=bob@lee.test"
}

test "a URL gives just its host, however it begins" (login: Login, host: Host, path: List<Step>) {
  rest = login.text + host.text + path.map(step => step.text).join("")
  for start in Start.all { expect taken(start.text + rest) == [host.value] }
}

test "an escaped slash in a user doesn't end a host, however its URL begins" {
  start = each("https:/", "src=//", "url(//")
  expect taken("{start}{each("ann.lee%2Fx", "ann.lee:80%23x")}@evil.test/a") == ["evil.test"]
}

table Folder | text: Str {
  word       | "people"
  name       | "ann.lee"
  like_tab   | "team"
  like_break | "nina.lee"
}

test "a URL gives just its host if its path has backslashes" (host: Host, path: List<Folder>) {
  first = each(`\people`, `\team\people`, "%5Cpeople")
  slash = if first.has('%') { "%5C" } else { `\` }
  text = "https://{host.text}{first}{path.map(folder => slash + folder.text).join("")}"
  expect taken(text) == [host.value]
  if host is :internal { expect taken("{text},bob.lee") == [host.value] }
}

test "a log's escape after a host still ends its URL" {
  between = each(`\n`, `\r\n`, `\u003e\n`, `\nok\t`, `\,`)
  expect taken("https://wiki.corp.test{between}evil.test" + each("", `\nCORP\ann`, `\`))
    == ["wiki.corp.test", "evil.test"]
}

test "a share gives its host, with or without WebDAV's port" {
  (before, port) = (each("", "cmd="), each("", "@80", "@SSL", "@SSL@8443"))
  for host in ["evil.test", "203.0.113.9", "fs.corp.test"] {
    expect taken(before + `\\` + host + port + `\ann.lee\b.dll,bad.test`) == [host, "bad.test"]
  }
}

test "a file on a share may still be named for its hash" {
  expect taken(`image=\\fs.test\a\` + Thing.hash.text + ".exe") == ["fs.test", Thing.hash.value]
}

test "a date's slashes hide nothing" (things: List<Thing>) {
  date = each("2027/01/08", "1/8", "08/01/27", "日時:2027/1/8", "2027/01/08から2027/01/09")
  text = date + things.map(thing => "に{thing.text}").join("")
  expect taken(text) == once_each(things.map(thing => thing.value))
}

test "a certificate's common name is found" {
  start = each("subject=", "", "s:")
  owner = each("", "/C=US/O=Acme", "/C=US/ST=New York/O=Acme, Inc./OU=Ann's team")
  expect taken("{start}{owner}/CN={each("", "*.")}evil.test{each("", "/emailAddress=ann.lee@x")}")
    == ["evil.test"]
}

test "a file's path gives no domain" (path: List<Step>) {
  start = each(
    "/home",
    "home",
    "path=/srv",
    "2027/01/08",
    "2027/01/08_x.lee",
    "docs/報告ann.lee",
    "logs/2027/01/08にann.lee",
    "/o=Acme/ou=Staff/cn=Recipients",
    "file:/home",
    "$(home)/",
    `C:\x`,
  )
  expect taken(start + each("/cn=ann.lee", "/x") + path.map(step => step.text).join(""))
    .all(value => value == "192.0.2.7" or value == Thing.hash.value)
}
