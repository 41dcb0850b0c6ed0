// Follows cases through a series of runs, and checks every byte that's written.
import server/scenarios { write_file }
import ./exact_output { blocked, check_run, known, report, summary, supplement, unknown, unread }
import ./harness {
  Quota, Setup, case_line, confidential, for_a_day, harmless_list, malicious_list, set_up,
  unfollow_line, urgent, with_parents, with_setup,
}

with scenarios

const first_setup = Setup {
  lists: [harmless_list("good.example\n"), malicious_list("blocked.example\n")],
}

test "follow-ups end as the lists, the marks and the quota change" {
  with_setup(first_setup, () => {
    check_run(
      [
        case_line("S", "late.example good.example", 0.4, for_a_day),
        case_line("T", "https://new.example.恶意.cn/", 0.8, for_a_day),
        case_line("U", "drop.example", 1.2, for_a_day),
        case_line("V", "www.bought.example", 1.6, for_a_day),
        case_line("W", "deal.example", 2, for_a_day),
        case_line("X", "wait.example", 2.4, urgent + for_a_day),
      ],
      [
        report("S", [unknown("late.example"), known("good.example")]),
        report("T", [unknown("new.example")], more: unread),
        report("U", [unknown("drop.example")]),
        report("V", [unknown("www.bought.example")]),
        report("W", [unknown("deal.example")]),
        report("X", [unknown("wait.example")]),
      ],
    )

    relisted = Setup {
      lists: [
        harmless_list("good.example\nnew.example\n"),
        malicious_list("blocked.example\nlate.example\n"),
      ],
    }

    set_up(relisted)
    check_run(
      [],
      [
        supplement("S", "malicious", blocked("late.example")),
        summary("S", "settled", [blocked("late.example"), known("good.example")], "malicious"),
        supplement("T", "unknown", known("new.example")),
        summary("T", "settled", [known("new.example")], more: unread),
      ],
    )

    check_run(
      [unfollow_line("S"), unfollow_line("U")],
      [
        `{"type":"rejection","line":1,"case":"S","reason":"no such follow-up"}`,
        summary("U", "stopped", [unknown("drop.example")]),
      ],
      exit_code: 1,
    )

    set_up(Setup { ..relisted, internal: ["corp.example", "bought.example"] })
    check_run(
      [case_line("Y", "deal.example other.example", 1, `,"confidential_names":["deal.example"]`)],
      [
        summary("V", "settled", [unknown("www.bought.example", "withheld")]),
        summary("W", "settled", [unknown("deal.example", "withheld")]),
        report("Y", [unknown("deal.example", "withheld"), unknown("other.example")]),
      ],
    )

    set_up(relisted.with_quota(Quota { calls: 2, reserved_for_urgent: 1, reserved_for_new: 1 }))
    check_run(
      [case_line("Z", "fresh.example", 5)],
      [report("Z", [unknown("fresh.example", "failed")])],
    )

    set_up(relisted.with_quota(Quota { calls: 4, reserved_for_urgent: 1, reserved_for_new: 1 }))
    check_run([], [summary("X", "settled", [unknown("wait.example", "failed")])])
  })
}

test "a follow-up may be refused, end at once or expire" {
  with_setup(first_setup, () => {
    check_run(
      [
        case_line("AA", "a.example", 0.5, `,"follow_seconds":0`),
        case_line("AB", "blocked.example", 0.5, `,"follow_seconds":60`),
        case_line("AC", "brief.example", 0.5, `,"follow_seconds":1`),
        case_line("AD", "b.example", 1.2),
        case_line("AE", "c.example", 2.5),
      ],
      [
        `{"type":"rejection","line":1,"case":"AA","reason":"\"follow_seconds\": must be more than 0"}`,
        report("AB", [blocked("blocked.example")], "malicious"),
        summary("AB", "settled", [blocked("blocked.example")], "malicious"),
        report("AC", [unknown("brief.example")]),
        report("AD", [unknown("b.example")]),
        summary("AC", "expired", [unknown("brief.example")]),
        report("AE", [unknown("c.example")]),
      ],
      exit_code: 1,
    )
  })
}

// ## Parents

const parents_listed = Setup {
  lists: [
    harmless_list("good.example\nwww.good.example\nsafe.evil.example\n"),
    malicious_list("evil.example\nbad.good.example\n"),
  ],
}

test "only a case that asks for parents gets them" {
  with_setup(parents_listed, () => {
    check_run(
      [
        case_line("AQ", "www.good.example", 0.5, `,"parents":"yes"`),
        case_line("AF", "hxxps://x7f3.login.Evil[.]example/a", 0.5, with_parents),
        case_line("AG", "x7f3.login.evil.example", 1),
        case_line("AH", "x7f3.login.evil.example", 1.5, `,"parents":false`),
      ],
      [
        `{"type":"rejection","line":1,"case":"AQ","reason":"\"parents\": must be true or false"}`,
        report("AF", [unknown("x7f3.login.evil.example"), blocked("evil.example")], "malicious"),
        report("AG", [unknown("x7f3.login.evil.example")]),
        report("AH", [unknown("x7f3.login.evil.example")]),
      ],
      exit_code: 1,
    )
  })
}

test "a report has each parent once, in its place" {
  md5 = "44d88612fea8a8f36de82e1278abb02f"
  mixed = [
    unknown("a.one.example"),
    unknown("one.example"),
    unknown("203.0.113.9", kind: "address"),
    unknown("b.one.example"),
    unknown("c.two.example"),
    unknown(md5, kind: "hash"),
    unknown("two.example"),
  ]
  national = "a.b.example.co.uk example.co.uk example.com.au gov.uk www.example.de example.de"
    + " m.shop.co.example co.example"
  with_setup(parents_listed, () => {
    check_run(
      [
        case_line(
          "AI",
          "a.one.example 203.0.113.9 b.one.example c.two.example {md5} two.example",
          0.5,
          with_parents,
        ),
        case_line(
          "AJ",
          "a.b.example.co.uk example.com.au gov.uk www.example.de m.shop.co.example",
          0.5,
          with_parents,
        ),
      ],
      [report("AI", mixed), report("AJ", national.words().map(name => unknown(name)))],
    )
  })
}

test "a parent can make a case worse, but never safer" {
  with_setup(parents_listed, () => {
    check_run(
      [
        case_line("AK", "www.good.example", 0.5, with_parents),
        case_line("AL", "bad.good.example", 0.5, with_parents),
        case_line("AM", "safe.evil.example", 0.5, with_parents),
        case_line("AN", "new.good.example", 0.5, with_parents),
      ],
      [
        report("AK", [known("www.good.example"), known("good.example")], "harmless"),
        report("AL", [blocked("bad.good.example"), known("good.example")], "malicious"),
        report("AM", [known("safe.evil.example"), blocked("evil.example")], "malicious"),
        report("AN", [unknown("new.good.example"), known("good.example")]),
      ],
    )
  })
}

test "two names share their parent's call" {
  with_setup(parents_listed, () => {
    set_up(parents_listed.with_quota(Quota { calls: 3 }))
    check_run(
      [case_line("AO", "ann@a.one.example https://b.one.example/x", 0.5, with_parents)],
      [
        report(
          "AO",
          ["a.one.example", "one.example", "b.one.example"].map(name => unknown(name, "failed")),
        ),
      ],
    )
  })
}

test "a parent is followed up after a restart" {
  with_setup(parents_listed, () => {
    check_run(
      [case_line("AP", "cdn.late.example", 0.5, with_parents + for_a_day)],
      [report("AP", [unknown("cdn.late.example"), unknown("late.example")])],
    )

    write_file("setup/blocked.txt", "late.example\n")
    check_run(
      [unfollow_line("AP")],
      [
        supplement("AP", "malicious", blocked("late.example")),
        summary(
          "AP",
          "stopped",
          [unknown("cdn.late.example"), blocked("late.example")],
          "malicious",
        ),
      ],
    )
  })
}

test "a secret's parent is withheld, but still judged by the lists" {
  marking = each(confidential, `,"confidential_names":["ann.evil.example"]`)
  inside =
    ["ann.evil.example", "db.corp.example", "corp.example"].map(name => unknown(name, "withheld"))
  evil = blocked("evil.example", "withheld")
  with_setup(parents_listed, () => {
    check_run(
      [case_line("S", "ann.evil.example db.corp.example", 0.5, with_parents + marking)],
      [report("S", [inside[0], evil, inside[1], inside[2]], "malicious")],
    )
  })
}

test "a follow-up doesn't send the parent of a name that has since been made internal" {
  names = ["db.lab.acme.example", "acme.example"]
  with_setup(parents_listed, () => {
    check_run(
      [case_line("S", "db.lab.acme.example", 0.5, with_parents + for_a_day)],
      [report("S", names.map(name => unknown(name)))],
    )

    set_up(Setup { ..parents_listed, internal: ["lab.acme.example"] }.with_quota(Quota {
      calls: 9,
    }))

    check_run([], [summary("S", "settled", names.map(name => unknown(name, "withheld")))])
  })
}
