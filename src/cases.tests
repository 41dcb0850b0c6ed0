fn read(line: Str) -> Arrival { parse(line, Secrets.of([])) }

fn marked(line: Str) -> List<Text> {
  read(line).marks.map(mark => match mark {
    :name(name) => copy name
    :network(network) => "{network}"
  })
}

test "a case is routine and has no marks unless it says so" {
  arrival = read(`{"id":"C-1","deadline_seconds":1.5,"text":"see Evil[.]test"}`)
  expect arrival.marks.is_empty()
  expect arrival.outcome is :accepted(case)
    and (case.id, case.priority, case.time_allowed) == ("C-1", :routine, 1.5s)
    and case.indicators.map(indicator => indicator.value) == ["evil.test"]
}

test "a case marks the names that it lists, or all that it has" {
  start = `{"id":"C-1","deadline_seconds":5,"text":"a.test 192.0.2.1",`
  expect marked(start + `"confidential":true}`) == ["a.test", "192.0.2.1"]
  expect marked(start + `"confidential_names":["B.test","192.0.2.0/24"]}`)
    == ["b.test", "192.0.2.0/24"]
  expect marked(start + `"confidential":true,"confidential_names":["b.test"]}`)
    == ["a.test", "192.0.2.1", "b.test"]
}

test "a case with a mistake is rejected by its id" {
  rest = each(
    `"deadline_seconds":0}`,
    `"priority":"urgent"}`,
    `"deadline_seconds":5,"priority":"high"}`,
    `"deadline_seconds":5,"confidental":true}`,
    `"deadline_seconds":5,"confidential":null}`,
    `"deadline_seconds":5,"confidential_names":["two words"]}`,
  )
  expect read(`{"id":"C-1","text":"a.test",` + rest).outcome is :rejected(case, _) and case == "C-1"
}

test "a follow-up's time is checked as a deadline is" {
  seconds = each("1.5", "1e12", "1e99", "0", "-1", "1e-9", "null", `"5"`)
  start = `{"id":"C-1","text":"","deadline_seconds":`
  followed = read(start + "5,\"follow_seconds\":{seconds}}").outcome
  match read(start + "{seconds}}").outcome {
    :accepted(plain) => expect followed
      == :accepted(Case { ..plain, time_allowed: 5s, follow_for: plain.time_allowed })
    :unfollow(_) => panic("the line is a case")
    :rejected(case, reason) =>
      expect followed == :rejected(case, reason.replace("deadline", "follow"))
  }
}

test "a line that unfollows has an id and nothing else" {
  expect read(`{"unfollow":"C-1"}`).outcome == :unfollow("C-1")
  expect read(each(`{"unfollow":7}`, `{"unfollow":null}`)).outcome is :rejected(_, _)

  marking = `{"unfollow":"C-1","confidential_names":["b.test"]}`
  expect read(marking).outcome is :rejected(_, _) and marked(marking) == ["b.test"]
}

test "a line that isn't a case is rejected without one" {
  line = each("[]", `{"id":`, `{"confidential":true,"confidential":false}`)
  expect read(line).outcome is :rejected(none, _)
}

test "a rejected case's marks still hold" {
  expect marked(`{"text":"a.test","confidential":true,"confidential_names":["?","b.test"]}`)
    == ["a.test", "b.test"]
  expect marked(`{"confidential_names":["192.0.2.1-192.0.2.9"]}`) == ["192.0.2.1", "192.0.2.9"]
  expect marked(`{"confidential_names":["a.test,192.0.2.0/24"]}`)
    == ["192.0.2.0/24", "a.test", "192.0.2.0"]
}

test "a mark holds even if the list that it's in is the mistake" {
  names = each(`"b.test"`, `["b.test",null]`, `[7,"b.test"]`)
  expect marked(`{"id":"C-1","deadline_seconds":5,"text":"","confidential_names":` + names + "}")
    == ["b.test"]
}

test "a confidential case's marks hold even if its line isn't JSON" {
  start = `{"id":"C-1","deadline_seconds":5,"confidential":true,"text":"secret.test `
  expect marked(start + each(`C:\Users"}`, "a\tb\"}", "cut sho")) == ["secret.test"]
}

// ## Damaged lines

// Each of these gets a line rejected, and none touches a mark.
table Slip      | written: Str {
  tab           | "\"note\":\"a\tb\","
  backslash     | `"note":"C:\Users",`
  inner_quotes  | `"note":"a "b" c",`
  odd_quote     | `"note":"a 5" disk",`
  repeated      | `"id":"C-1","id":"C-2",`
  missing_comma | `"priority":"urgent" `
  python        | `"seen":True,`
  unknown_field | `"seen":{"by":["a"]},`
}

table Marking   | written: Str {
  whole_case    | `"confidential":true,"text":"to db.bücher.test\n203.0.113.7"`
  flag_last     | `"text":"to db.b\u00fccher.test\n203.0.113.7", "confidential" : true`
  quoted_flag   | `"Confidential":"true","text":["db\\.bücher\\.test","203.0.113.7"]`
  slip_in_text  | `"confidential":true,"text":"C:\Users "db.bücher.test" 203.0.113.7"`
  listed        | `"confidential_names":["db.bücher.test", null, "203.0.113.7"],"text":"public.test"`
  listed_first  | `"confidential_names":["db.bücher.test","203.0.113.7"]`
  not_in_a_list | `"confidential_names":"db.bücher.test, 203.0.113.7","text":"public.test"`
}

// Unlike a slip, these may stand after a mark.
fn endings() -> List<List<u8>> {
  [
    copy "}".bytes,
    copy "".bytes,
    copy `,"note":"cut sho`.bytes,
    concat([`,"note":"caf`, [0xe9], `"}`]),
  ]
}

fn marks_in(slips: [Slip], fields: Str, ending: [u8]) -> List<Mark> {
  start = "\{\"deadline_seconds\":5,{slips.map(slip => slip.written).join("")}"
  parse(concat([start, fields, ending]), Secrets.of([])).marks
}

test "whatever else is wrong with a line, it marks just what it says" (
  slips: List<Slip>,
  marking: Marking,
) {
  for ending in endings() {
    expect Set.of(marks_in(slips, marking.written, ending))
      == Set.of([Mark.name("db.xn--bcher-kva.test"), Mark.name("203.0.113.7")])
  }
}

test "a damaged line that isn't confidential marks nothing" (slips: List<Slip>) {
  flag = each("", `"confidential":false,`, `"confidential": null,`, `"confidential_names":[],`)
  text = each("public.test", "confidential", `\"confidential\":true public.test`)
  for ending in endings() {
    expect marks_in(slips, flag + "\"text\":\"{text}\",\"id\":\"other.test\"", ending).is_empty()
  }
}

test "a name that's cut short isn't marked" {
  expect marked(`{"confidential_names":["a.test","com`) == ["a.test"]
}

// ## All that a confidential case mentions

table Mentioned | written: Str                       | value: Str {
  domain        | "Merger[.]test"                    | "merger.test"
  ipv4          | "203.0.113.9"                      | "203.0.113.9"
  ipv6          | "2001:db8::9"                      | "2001:db8::9"
  full_ipv6     | "2001:db8:1:2:3:4:5:6"             | "2001:db8:1:2:3:4:5:6"
  hash          | "44d88612fea8a8f36de82e1278abb02f" | "44d88612fea8a8f36de82e1278abb02f"
  chinese       | "中文.test"                        | "中文.test"
  escaped       | "%E4%B8%AD%E6%96%87%2Etest"        | "中文.test"
  mixed         | "a1中文-b.中国"                    | "a1中文-b.中国"
  arabic        | "مثال٣.test"                       | "مثال٣.test"
  hindi         | "उदाहरण.भारत"                      | "उदाहरण.भारत"
}

table Place     | before: Str                | after: Str {
  bare          | ""                         | ""
  sentence      | "见。"                     | "。然后"
  quoted        | "见「"                     | "」了"
  emphasis      | "and..._"                  | "_..."
  logged        | `first\n`                  | `\tlast`
  windows_path  | `C:\x\a.exe\n`             | ""
  path          | "https://a.example/x/"     | "/y"
  file          | "https://a.example/"       | ".html"
  query         | "a.example?q=x+"           | "&y=1"
  fragment      | "https://a.example#"       | ""
  escaped       | "https://a.example/?q=%22" | "%20x"
  as_a_user     | "https://a.example/?to="   | "@a.example"
  inner         | "https://a.example/?u=https%3A%2F%2Fa.example%2F" | "%3F"
  in_mail       | "x=3D"                     | ""
  after_a_break | "key=xyz=\n"               | "=\nx"
}

fn secrets_after(text: Str, ending: Str) -> Secrets {
  line = `{"id":"C-1","deadline_seconds":5,"confidential":true,"text":` + json.quote(text) + ending
  Secrets.of(read(line).marks)
}

fn is_hidden(value: Str, by: Secrets) -> Bool {
  by.hides(Indicator.parse(value) else panic("the indicator is valid"))
}

test "a confidential case hides what it mentions anywhere, even if it's rejected" {
  (name, place, ending) = (each(Mentioned.all), each(Place.all), each("}", `,"extra":1}`, ","))
  wrapped = name.written.char_list().map(c => "{c}").join("=\r\n").replace(".", "=2E")
  for written in [name.written, wrapped] {
    // Mail is read with all of its codes undone, or with none.
    if place is :after_a_break and written == wrapped { continue }

    secrets = secrets_after(place.before + written + place.after, ending)
    expect is_hidden(name.value, by: secrets)
    expect not ["b.test", "b.example", "b.中国", "203.0.113.90"].any(
      other => is_hidden(other, secrets)
    )
  }
}

fn hides_just(name: Mentioned, text: Str) -> Bool {
  secrets = secrets_after(text, "}")
  is_hidden(name.value, by: secrets)
    and not ["b.test", "merger.example", "203.0.113.90"].any(other => is_hidden(other, secrets))
}

test "a confidential case hides what stands before a full stop, however that's written" {
  (name, stop) = (each(Mentioned.all), each("。", "｡", "．", "%E3%80%82", `\u3002`))
  for next in ["", "CEO已知情", "3天后", "443", "a.b.c", "-x", "。ok", "v1.2", "txt", "é", "然后"] {
    for before in ["", "OK{stop}", "见{stop}"] {
      expect hides_just(name, before + name.written + stop + next)
    }

    // The name's own dots may be written in the same way.
    expect hides_just(name, name.value.replace(".", stop) + stop + next)
  }
}

test "a confidential case hides what stands before a full stop, whatever follows" (
  name: Mentioned,
  next: Text,
) {
  expect is_hidden(name.value, by: secrets_after("{name.written}。{next}", "}"))
}

test "a confidential case hides a name whatever punctuation or port follows it" {
  name = each(Mentioned.all)
  port = each("", ":443", ".443", ".51234", ":https", ".https")
  for sign in (`!"#$%&'()*+,-./:;<=>?@[\]^_{|}~` + "、，：！？…—」）").chars {
    for next in ["", "-", ":", "3", "天"] {
      is_longer_name = sign is '.' | '-' | '_' and next is "3" | "天"
      if not is_longer_name { expect hides_just(name, "{name.written}{port}{sign}{next}") }
    }
  }
}

test "a confidential case hides both ends of a range of IPv6 addresses" {
  secrets = secrets_after("src:2001:db8::1-2001:db8::9", "}")
  expect is_hidden(each("2001:db8::1", "2001:db8::9"), by: secrets)
}

test "a confidential case marks an address or a hash that's part of a longer name in a URL" {
  value = each("203.0.113.9", "a".repeat(32), "b".repeat(64))
  text = "https://a.example/{each("", "log.", "x_")}{value}{each(".zip", ".tar.gz", ".443")}"
  expect is_hidden(value, by: secrets_after(text, "}"))
}

test "what may be a password or a column is marked as a column" {
  text = json.quote("https://a.test:[REDACTED]@c.test")
  fields = each(`"confidential":true,"text":` + text, `"confidential_names":[` + "{text}]")
  names = marked(`{"id":"C-1","deadline_seconds":5,` + "{fields}}")
  expect ["a.test", "b.test", "c.test"].all(name => names.has(name))
}

// ## Parents

fn line_with(text: Str, more: Str) -> Text {
  `{"id":"C-1","deadline_seconds":5,"text":` + "{json.quote(text)}{more}}"
}

test "`parents` is true or false" {
  value = each("null", "1", `"true"`, "[]", "\{}")
  expect read(line_with("a.test", `,"parents":` + value)).outcome
    == :rejected("C-1", `"parents": must be true or false`)
}

test "a confidential case marks its parents just if it asks for them, even if it's rejected" {
  more = `,"confidential":true` + each("", `,"extra":1`, ",")
  text = "https://deal.merger.test/www.other.test"
  names: List<Text> = ["deal.merger.test", "www.other.test"]
  expect marked(line_with(text, each("", `,"parents":false`) + more)) == names
  expect Set.of(marked(line_with(text, `,"parents":` + each("true", `"yes"`) + more)))
    == Set.of(names + ["merger.test"])
}

test "asking for parents marks nothing" {
  expect marked(line_with("a.b.test", `,"parents":true,"confidential_names":["a.b.test"]`))
    == ["a.b.test"]
}

test "a name that isn't taken from a URL gives no parent, and a link stays unread" {
  text = "https://10.0.0.5/a,x.ann.lee https://y.bob.lee@www.good.test.恶意.cn/z.other.test"
  expect read(line_with(text, `,"parents":true`)).outcome is :accepted(case)
    and case.indicators.map(each => each.value) == ["10.0.0.5", "www.good.test", "good.test"]
    and case.has_unread_link
}
