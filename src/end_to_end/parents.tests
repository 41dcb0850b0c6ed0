// Cases that ask for their domains' parents.
import server/scenarios { Peers, write_file }
import ./exact_output {
  blocked, check_run, known, rejection, report, summary, supplement, unknown, withheld,
}
import ./fake_services { FakeServices, asked, two_services }
import ./harness {
  Quota, Setup, case_line, confidential, for_a_day, harmless_list, malicious_list, news, set_up,
  unfollow_line, with_parents, with_setup,
}

with scenarios
with Peers = FakeServices {}

const parents_listed = Setup {
  lists: [
    harmless_list("good.example\nwww.good.example\nsafe.evil.example\n"),
    malicious_list("evil.example\nbad.good.example\n"),
  ],
}

test "only a case that asks for parents gets them" {
  with_setup(parents_listed, () => {
    check_run(
      [
        case_line("AQ", "www.good.example", 0.5, `,"parents":"yes"`),
        case_line("AF", "hxxps://x7f3.login.Evil[.]example/a", 0.5, with_parents),
        case_line("AG", "x7f3.login.evil.example", 1),
        case_line("AH", "x7f3.login.evil.example", 1.5, `,"parents":false`),
      ],
      [
        rejection(1, "AQ", `"parents": must be true or false`),
        report("AF", [unknown("x7f3.login.evil.example"), blocked("evil.example")], "malicious"),
        report("AG", [unknown("x7f3.login.evil.example")]),
        report("AH", [unknown("x7f3.login.evil.example")]),
      ],
      exit_code: 1,
    )
  })
}

test "a report has each parent once, in its place" {
  md5 = "44d88612fea8a8f36de82e1278abb02f"
  mixed = [
    unknown("a.one.example"),
    unknown("one.example"),
    unknown("203.0.113.9", kind: "address"),
    unknown("b.one.example"),
    unknown("c.two.example"),
    unknown(md5, kind: "hash"),
    unknown("two.example"),
  ]
  national = "a.b.example.co.uk example.co.uk example.com.au gov.uk www.example.de example.de"
    + " m.shop.co.example co.example"
  with_setup(parents_listed, () => {
    check_run(
      [
        case_line(
          "AI",
          "a.one.example 203.0.113.9 b.one.example c.two.example {md5} two.example",
          0.5,
          with_parents,
        ),
        case_line(
          "AJ",
          "a.b.example.co.uk example.com.au gov.uk www.example.de m.shop.co.example",
          0.5,
          with_parents,
        ),
      ],
      [report("AI", mixed), report("AJ", national.words().map(name => unknown(name)))],
    )
  })
}

test "a parent can make a case worse, but never safer" {
  with_setup(parents_listed, () => {
    check_run(
      [
        case_line("AK", "www.good.example", 0.5, with_parents),
        case_line("AL", "bad.good.example", 0.5, with_parents),
        case_line("AM", "safe.evil.example", 0.5, with_parents),
        case_line("AN", "new.good.example", 0.5, with_parents),
      ],
      [
        report("AK", [known("www.good.example"), known("good.example")], "harmless"),
        report("AL", [blocked("bad.good.example"), known("good.example")], "malicious"),
        report("AM", [known("safe.evil.example"), blocked("evil.example")], "malicious"),
        report("AN", [unknown("new.good.example"), known("good.example")]),
      ],
    )
  })
}

test "two names share their parent's call" {
  with_setup(parents_listed, () => {
    set_up(parents_listed.with_quota(Quota { calls: 3 }))
    check_run(
      [case_line("AO", "ann@a.one.example https://b.one.example/x", 0.5, with_parents)],
      [
        report(
          "AO",
          ["a.one.example", "one.example", "b.one.example"].map(name => unknown(name, "failed")),
        ),
      ],
    )
  })
}

test "a parent is followed up after a restart" {
  with_setup(parents_listed, () => {
    check_run(
      [case_line("AP", "cdn.late.example", 0.5, with_parents + for_a_day)],
      [report("AP", [unknown("cdn.late.example"), unknown("late.example")])],
    )

    write_file("setup/blocked.txt", "late.example\n")
    check_run(
      [unfollow_line("AP")],
      [
        supplement("AP", "malicious", blocked("late.example")),
        summary(
          "AP",
          "stopped",
          [unknown("cdn.late.example"), blocked("late.example")],
          "malicious",
        ),
      ],
    )
  })
}

// ## Secrets

test "a secret's parent is withheld, but still judged by the lists" {
  marking = each(confidential, `,"confidential_names":["ann.evil.example"]`)
  inside = ["ann.evil.example", "db.corp.example", "corp.example"].map(name => withheld(name))
  evil = blocked("evil.example", "withheld")
  with_setup(parents_listed, () => {
    check_run(
      [case_line("S", "ann.evil.example db.corp.example", 0.5, with_parents + marking)],
      [report("S", [inside[0], evil, inside[1], inside[2]], "malicious")],
    )
  })
}

test "a secret's parent is sent only for a case that has it openly" {
  marking = with_parents + `,"confidential_names":["deal.merger.example"]`
  inside = ["x.deal.merger.example", "merger.example", "corp.example.evil.example"]
  with_setup(Setup {}, () => {
    check_run(
      [
        case_line("CE", "x.deal.merger.example corp.example.evil.example", 0.5, marking),
        case_line("CF", "www.merger.example", 1, with_parents),
      ],
      [
        report("CE", inside.map(name => withheld(name)) + [unknown("evil.example")]),
        report("CF", [unknown("www.merger.example"), unknown("merger.example")]),
      ],
    )
  })
}

test "a follow-up doesn't send the parent of a name that has since been made internal" {
  names = ["db.lab.acme.example", "acme.example"]
  with_setup(parents_listed, () => {
    check_run(
      [case_line("S", "db.lab.acme.example", 0.5, with_parents + for_a_day)],
      [report("S", names.map(name => unknown(name)))],
    )

    set_up(Setup { ..parents_listed, internal: ["lab.acme.example"] }.with_quota(Quota {
      calls: 9,
    }))

    check_run([], [summary("S", "settled", names.map(name => withheld(name)))])
  })
}

test "no piece of a secret is sent as a parent, whenever and however it's marked" {
  marking = each(
    case_line("M", "deal.secret.test", more: confidential),
    case_line("M", "", more: `,"confidential_names":["deal.secret.test"]`),
  )
  asking = case_line("P", "www.deal.secret.test corp.test.evil.test", more: with_parents)
  input = each(marking + asking, asking + marking)
  with_setup(two_services, () => {
    expect news(input) == ["M unknown", "P malicious"] and asked() == ["alpha evil.test"]
  })
}

test "a confidential case's parent stays inside after a restart" {
  with_setup(two_services, () => {
    expect news(case_line("M", "deal.secret.test", more: with_parents + confidential))
      == ["M unknown"]
    expect news(case_line("N", "secret.test")) == ["N unknown"] and asked().is_empty()
  })
}
