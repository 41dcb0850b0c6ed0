// Follows cases through a series of runs, and checks every byte that's written.
import server/scenarios { run_command, write_file }
import ./main

with scenarios

fn set_up(quota: Str = `"calls":0`, internal: Str = `"corp.example"`) {
  config = `
    {
      "internal": [INTERNAL],
      "lists": [
        {"name": "known", "file": "known.txt", "says": "harmless", "trust": 1000},
        {"name": "blocked", "file": "blocked.txt", "says": "malicious", "trust": 1000}
      ],
      "services": [
        {"name": "rep", "url": "http://127.0.0.1:9/rep", "trust": 100, "max_attempts": 1,
         "quota": {QUOTA, "per_seconds": 86400}}
      ]
    }
    `
  write_file("setup/config.json", config.replace("INTERNAL", internal).replace("QUOTA", quota))
}

fn with_first_setup(scene: fn()) {
  files: [(Str, [u8])] = [
    ("setup/known.txt", "good.example\n"),
    ("setup/blocked.txt", "blocked.example\n"),
  ]
  scenarios.run(main.main, autostart: false, files: files, () => {
    set_up()
    scene()
  })
}

fn check_run(input: [Str], output: [Text], exit_code: Int = 0) {
  run = run_command("--setup setup --state state", input: input.map(line => "{line}\n").join(""))
  expect (run.exit_code, run.stdout) == (exit_code, output.map(line => "{line}\n").join(""))
}

fn object(members: Str) -> Text { "\{{members.replace("'", "\"")}}" }

fn finding(name: Str, verdict: Str, evidence: [Text]) -> Text {
  object(
    "'kind':'domain','value':'{name}.example','verdict':'{verdict}','evidence':[{evidence.join(",")}]"
  )
}

fn silence(why: Str) -> Text { object("'source':'rep','says':'unknown','why':'{why}'") }

fn unknown(name: Str, why: Str = "quota_exhausted") -> Text {
  finding(name, "unknown", [silence(why)])
}

fn listed(name: Str, list: Str, says: Str) -> Text {
  finding(name, says, [object("'source':'{list}','says':'{says}'"), silence("not_needed")])
}

fn known(name: Str) -> Text { listed(name, "known", "harmless") }

fn blocked(name: Str) -> Text { listed(name, "blocked", "malicious") }

const unread = ",'unread_link':true"

fn report(case: Str, findings: [Text], verdict: Str = "unknown", more: Str = "") -> Text {
  object(
    "'type':'report','case':'{case}','verdict':'{verdict}','indicators':[{findings.join(",")}]{more}"
  )
}

fn summary(
  case: Str,
  ended: Str,
  findings: [Text],
  verdict: Str = "unknown",
  more: Str = "",
) -> Text {
  object(
    "'type':'summary','case':'{case}','ended':'{ended}','verdict':'{verdict}',"
      + "'indicators':[{findings.join(",")}]{more}"
  )
}

fn supplement(case: Str, verdict: Str, indicator: Str) -> Text {
  object(
    "'type':'supplement','case':'{case}','verdict':'{verdict}',"
      + "'was':'unknown','indicator':{indicator}"
  )
}

test "follow-ups end as the lists, the marks and the quota change" {
  with_first_setup(() => {
    check_run(
      [
        `{"id":"S","deadline_seconds":0.4,"follow_seconds":86400,"text":"late.example good.example"}`,
        `{"id":"T","deadline_seconds":0.8,"follow_seconds":86400,"text":"https://new.example.恶意.cn/"}`,
        `{"id":"U","deadline_seconds":1.2,"follow_seconds":86400,"text":"drop.example"}`,
        `{"id":"V","deadline_seconds":1.6,"follow_seconds":86400,"text":"www.bought.example"}`,
        `{"id":"W","deadline_seconds":2,"follow_seconds":86400,"text":"deal.example"}`,
        `{"id":"X","deadline_seconds":2.4,"priority":"urgent","follow_seconds":86400,"text":"wait.example"}`,
      ],
      [
        report("S", [unknown("late"), known("good")]),
        report("T", [unknown("new")], more: unread),
        report("U", [unknown("drop")]),
        report("V", [unknown("www.bought")]),
        report("W", [unknown("deal")]),
        report("X", [unknown("wait")]),
      ],
    )

    write_file("setup/known.txt", "good.example\nnew.example\n")
    write_file("setup/blocked.txt", "blocked.example\nlate.example\n")
    check_run(
      [],
      [
        supplement("S", "malicious", blocked("late")),
        summary("S", "settled", [blocked("late"), known("good")], "malicious"),
        supplement("T", "unknown", known("new")),
        summary("T", "settled", [known("new")], more: unread),
      ],
    )

    check_run(
      [`{"unfollow":"S"}`, `{"unfollow":"U"}`],
      [
        `{"type":"rejection","line":1,"case":"S","reason":"no such follow-up"}`,
        summary("U", "stopped", [unknown("drop")]),
      ],
      exit_code: 1,
    )

    set_up(internal: `"corp.example","bought.example"`)
    check_run(
      [
        `{"id":"Y","deadline_seconds":1,"confidential_names":["deal.example"],"text":"deal.example other.example"}`,
      ],
      [
        summary("V", "settled", [unknown("www.bought", "withheld")]),
        summary("W", "settled", [unknown("deal", "withheld")]),
        report("Y", [unknown("deal", "withheld"), unknown("other")]),
      ],
    )

    set_up(`"calls":2,"reserved_for_urgent":1,"reserved_for_new":1`)
    check_run(
      [`{"id":"Z","deadline_seconds":5,"text":"fresh.example"}`],
      [report("Z", [unknown("fresh", "failed")])],
    )

    set_up(`"calls":4,"reserved_for_urgent":1,"reserved_for_new":1`)
    check_run([], [summary("X", "settled", [unknown("wait", "failed")])])
  })
}

test "a follow-up may be refused, end at once or expire" {
  with_first_setup(
    () => check_run(
      [
        `{"id":"AA","deadline_seconds":0.5,"follow_seconds":0,"text":"a.example"}`,
        `{"id":"AB","deadline_seconds":0.5,"follow_seconds":60,"text":"blocked.example"}`,
        `{"id":"AC","deadline_seconds":0.5,"follow_seconds":1,"text":"brief.example"}`,
        `{"id":"AD","deadline_seconds":1.2,"text":"b.example"}`,
        `{"id":"AE","deadline_seconds":2.5,"text":"c.example"}`,
      ],
      [
        `{"type":"rejection","line":1,"case":"AA","reason":"\"follow_seconds\": must be more than 0"}`,
        report("AB", [blocked("blocked")], "malicious"),
        summary("AB", "settled", [blocked("blocked")], "malicious"),
        report("AC", [unknown("brief")]),
        report("AD", [unknown("b")]),
        summary("AC", "expired", [unknown("brief")]),
        report("AE", [unknown("c")]),
      ],
      exit_code: 1,
    )
  )
}

// ## Parents

fn with_lists_of_parents(scene: fn()) {
  with_first_setup(() => {
    write_file("setup/known.txt", "good.example\nwww.good.example\nsafe.evil.example\n")
    write_file("setup/blocked.txt", "evil.example\nbad.good.example\n")
    scene()
  })
}

fn case_with_parents(id: Str, text: Str, more: Str = "") -> Text {
  object("'id':'{id}','deadline_seconds':0.5,'parents':true,'text':'{text}'{more}")
}

fn unasked(value: Str, kind: Str = "domain") -> Text {
  object(
    "'kind':'{kind}','value':'{value}','verdict':'unknown','evidence':[{silence("quota_exhausted")}]"
  )
}

test "only a case that asks for parents gets them" {
  with_lists_of_parents(
    () => check_run(
      [
        `{"id":"AQ","deadline_seconds":0.5,"parents":"yes","text":"www.good.example"}`,
        case_with_parents("AF", "hxxps://x7f3.login.Evil[.]example/a"),
        `{"id":"AG","deadline_seconds":1,"text":"x7f3.login.evil.example"}`,
        `{"id":"AH","deadline_seconds":1.5,"parents":false,"text":"x7f3.login.evil.example"}`,
      ],
      [
        `{"type":"rejection","line":1,"case":"AQ","reason":"\"parents\": must be true or false"}`,
        report("AF", [unknown("x7f3.login.evil"), blocked("evil")], "malicious"),
        report("AG", [unknown("x7f3.login.evil")]),
        report("AH", [unknown("x7f3.login.evil")]),
      ],
      exit_code: 1,
    )
  )
}

test "a report has each parent once, in its place" {
  md5 = "44d88612fea8a8f36de82e1278abb02f"
  mixed = [
    unknown("a.one"),
    unknown("one"),
    unasked("203.0.113.9", "address"),
    unknown("b.one"),
    unknown("c.two"),
    unasked(md5, "hash"),
    unknown("two"),
  ]
  national = "a.b.example.co.uk example.co.uk example.com.au gov.uk www.example.de example.de"
    + " m.shop.co.example co.example"
  with_lists_of_parents(
    () => check_run(
      [
        case_with_parents(
          "AI",
          "a.one.example 203.0.113.9 b.one.example c.two.example {md5} two.example",
        ),
        case_with_parents(
          "AJ",
          "a.b.example.co.uk example.com.au gov.uk www.example.de m.shop.co.example",
        ),
      ],
      [report("AI", mixed), report("AJ", national.words().map(name => unasked(name)))],
    )
  )
}

test "a parent can make a case worse, but never safer" {
  with_lists_of_parents(
    () => check_run(
      [
        case_with_parents("AK", "www.good.example"),
        case_with_parents("AL", "bad.good.example"),
        case_with_parents("AM", "safe.evil.example"),
        case_with_parents("AN", "new.good.example"),
      ],
      [
        report("AK", [known("www.good"), known("good")], "harmless"),
        report("AL", [blocked("bad.good"), known("good")], "malicious"),
        report("AM", [known("safe.evil"), blocked("evil")], "malicious"),
        report("AN", [unknown("new.good"), known("good")]),
      ],
    )
  )
}

test "two names share their parent's call" {
  with_lists_of_parents(() => {
    set_up(`"calls":3`)
    check_run(
      [case_with_parents("AO", "ann@a.one.example https://b.one.example/x")],
      [report("AO", ["a.one", "one", "b.one"].map(name => unknown(name, "failed")))],
    )
  })
}

const for_a_day = ",'follow_seconds':86400"

test "a parent is followed up after a restart" {
  with_lists_of_parents(() => {
    check_run(
      [case_with_parents("AP", "cdn.late.example", for_a_day)],
      [report("AP", [unknown("cdn.late"), unknown("late")])],
    )

    write_file("setup/blocked.txt", "late.example\n")
    check_run(
      [`{"unfollow":"AP"}`],
      [
        supplement("AP", "malicious", blocked("late")),
        summary("AP", "stopped", [unknown("cdn.late"), blocked("late")], "malicious"),
      ],
    )
  })
}

test "a secret's parent is withheld, but still judged by the lists" {
  marking = each(",'confidential':true", ",'confidential_names':['ann.evil.example']")
  inside = ["ann.evil", "db.corp", "corp"].map(name => unknown(name, "withheld"))
  evil = blocked("evil").replace("not_needed", "withheld")
  with_lists_of_parents(() => {
    check_run(
      [case_with_parents("S", "ann.evil.example db.corp.example", marking)],
      [report("S", [inside[0], evil, inside[1], inside[2]], "malicious")],
    )
  })
}

test "a follow-up doesn't send the parent of a name that has since been made internal" {
  names = ["db.lab.acme", "acme"]
  with_lists_of_parents(() => {
    check_run(
      [case_with_parents("S", "db.lab.acme.example", for_a_day)],
      [report("S", names.map(name => unknown(name)))],
    )

    set_up(`"calls":9`, internal: `"lab.acme.example"`)
    check_run([], [summary("S", "settled", names.map(name => unknown(name, "withheld")))])
  })
}
