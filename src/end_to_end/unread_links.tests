// What the worker says of a link that it may not have read as a browser would.
import server/scenarios { Peers, run_command, set_peer }
import ./fake_services { FakeServices, two_services }
import ./harness {
  ListFile, Setup, case_line, command, digest, harmless_list, output_of, two_lists, with_setup,
}

with scenarios
with Peers = FakeServices {}

const only_good = `"indicators":[{"kind":"domain","value":"good.example","verdict":"harmless",`
  + `"evidence":[{"source":"known","says":"harmless"},`
  + `{"source":"rep","says":"unknown","why":"not_needed"}]}]`

test "a case with an unread link is unknown, and its report says why" {
  text = each(
    "https://good.example.恶意.cn/",
    `hxxps://evil[.]example\@good.example/`,
    "http://3405803785/ https://good.example/",
  )
  with_setup(two_lists, () => {
    expect output_of(case_line("C", text))
      == `{"type":"report","case":"C","verdict":"unknown",` + "{only_good},\"unread_link\":true}\n"
  })
}

test "a report mentions an unread link just when there is one, whatever its verdict" {
  with_setup(two_lists, () => {
    all_read = "https://good.example/恶意 (https://good.example). See https://good.example."
      + " 请访问good.example了解 https://ann:p%5Cw@good.example:8443 file:///a.txt"
    expect output_of(case_line("C", all_read))
      == `{"type":"report","case":"C","verdict":"harmless",` + "{only_good}}\n"
    expect output_of(case_line("C", "https://恶意.cn/ blocked.example"))
      == `{"type":"report","case":"C","verdict":"malicious","indicators":[`
        + `{"kind":"domain","value":"blocked.example","verdict":"malicious","evidence":[`
        + `{"source":"blocked","says":"malicious"},`
        + `{"source":"rep","says":"unknown","why":"not_needed"}]}],"unread_link":true}`
        + "\n"
  })
}

test "a late answer doesn't make a case with an unread link harmless" {
  with_setup(two_services, () => {
    set_peer("alpha", :slow(5s))
    input = case_line("C-1", "http://192.0.2.1.恶意.cn/", seconds: 2)
      + case_line("C-2", "http://192.0.2.1/", seconds: 3)
    output = run_command(command, input: input).stdout
    expect digest(output) == ["C-1 unknown", "C-2 unknown", "C-1 now unknown", "C-2 now harmless"]
    expect output.count("unread_link") == 1
  })
}

// ## Generated links

table Scheme | text: Str                    | is_link: Bool {
  http       | "http://"                    | true
  https      | "HTTPS://"                   | true
  crossed    | "hXXps[://]"                 | true
  starred    | "h**p[:]//"                  | true
  bracketed  | "[http]s://"                 | true
  full_width | "ｈｔｔｐ：\u{ff0f}\u{ff0f}" | true
  escaped    | "%68ttps%3A%2F%2F"           | true
  in_json    | `https:\/\/`                 | true
  in_script  | `https:\u002f\u002f`         | true
  in_html    | "https&#58;//"               | true
  ftp        | "ftp://"                     | false
  other      | "httpd://"                   | false
}

table User          | text: Str           | is_read: Bool {
  nobody            | ""                  | true
  named             | "恶意.cn:pw@"       | true
  escaped_backslash | "ann:p%5Cw@"        | true
  escaped_at        | `ann\u0040`         | true
  backslash         | `evil.example\@`    | false
  in_password       | `ann:p\w@`          | false
  before_a_dot      | `evil.example\.@`   | false
  before_an_escape  | `evil.example\%40`  | false
  as_an_escape      | `evil.example\x41@` | false
}

table Host      | text: Str                | is_read: Bool {
  domain        | "good.test"              | true
  disguised     | `www[.]good\.test.`      | true
  with_port     | "good.test:8443"         | true
  accented      | "bücher.good.test"       | true
  pattern       | `${env}.good.test`       | true
  ipv4          | "192.0.2.1"              | true
  ipv6          | "[2001:db8::1]:443"      | true
  nothing       | ""                       | false
  word          | "intranet"               | false
  number        | "3405803785"             | false
  odd_ending    | "good.test.k8s"          | false
  chinese       | "恶意.cn"                | false
  beside        | "恶意.cn、good.test"     | false
  more_labels   | "good.test.恶意.cn"      | false
  touching      | "good.testب"             | false
  hyphen        | "good.test-evil"         | false
  underscore    | "good.test._恶意.cn"     | false
  before        | "恶意-good.test"         | false
  digit         | "good.test.٣.cn"         | false
  numeral       | "good.test.〇.cn"        | false
  emoji         | "good.test.💩.la"        | false
  emoji_before  | "❤\u{fe0f}good.test"     | false
  escaped       | "good.test.%E6%81%B6.cn" | false
  emoji_in_html | "good.test.&#x1F4A9;.la" | false
  emoji_in_json | `good.test\ud83d\udca9`  | false
  after_ipv4    | "192.0.2.1.恶意.cn"      | false
  range         | "192.0.2.1-9"            | false
}

table Frame | before: Str                    | after: Str {
  bare      | ""                             | ""
  path      | ""                             | `/恶意\@x`
  sentence  | "(见"                          | ")了。"
  emphasis  | "**"                           | "**."
  ellipsis  | ""                             | "...and"
  column    | "12:30,"                       | `,n/a,CORP\ann@good.test`
  logged    | `first\n`                      | `\tlast`
  inner     | "https://good.test/?to="       | "&x=1"
  private   | "https://go.corp.test/a,b?to=" | "&x=1"
}

// A list calls all that's found harmless, so only an unread link can make a case anything else.
fn reports_on(texts: [Text]) -> List<Text> {
  known = ListFile { ..harmless_list("*.test\n192.0.2.1\n2001:db8::1\n"), trust: 100 }
  var output = ""
  with_setup(Setup { internal: ["corp.test"], lists: [known], services: [] }, () => {
    output = output_of(texts.map(text => case_line("C", text)).join(""))
  })

  output.lines().map(line => copy line)
}

fn gist(report: Str) -> Text {
  (if report.contains(`"case":"C","verdict":"harmless"`) { "harmless" } else { "" })
    + (if report.ends_with(`,"unread_link":true}`) { "unread" } else { "" })
}

test "a case is harmless just when all of its links were read" {
  scheme = each(Scheme.all)
  var texts = List<Text>(), are_unread = List<Bool>()
  for user in User.all {
    for host in Host.all {
      for frame in Frame.all {
        texts.push("good.test {frame.before}{scheme.text}{user.text}{host.text}{frame.after}")

        // A URL inside a private one needs a scheme in letters, and its host is one word.
        is_skipped = frame is :private and (host is :pattern or scheme is :starred | :bracketed)
        is_host_read = host.is_read and not is_skipped
        are_unread.push(scheme.is_link and not (user.is_read and is_host_read))
      }
    }
  }

  reports = reports_on(texts)
  for at, text in texts {
    expect "{text} {gist(reports[at])}"
      == "{text} {if are_unread[at] { "unread" } else { "harmless" }}"
  }
}

test "a link whose password has a divider is unread only for a backslash or a missed host" {
  links: List<Text> = [
    "https://ann.lee:p;w@good.test",
    `https://ann.lee:p;\w@good.test`,
    "https://good.test:p;%2Fw@evil.example good.test",
    "https://go.corp.test/?to=https://good.test:p;w@evil.example",
  ]
  expect reports_on(links).map(report => gist(report)) == ["harmless", "unread", "unread", "unread"]
}
