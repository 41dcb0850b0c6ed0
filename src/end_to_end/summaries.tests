// Follows cases through a series of runs, and checks every byte that's written.
import server/scenarios
import ./exact_output {
  blocked, check_run, known, rejection, report, summary, supplement, unknown, unread, withheld,
}
import ./harness {
  Quota, Setup, case_line, for_a_day, harmless_list, malicious_list, set_up, unfollow_line, urgent,
  with_setup,
}

with scenarios

const first_setup = Setup {
  lists: [harmless_list("good.example\n"), malicious_list("blocked.example\n")],
}

test "follow-ups end as the lists, the marks and the quota change" {
  with_setup(first_setup, () => {
    check_run(
      [
        case_line("S", "late.example good.example", 0.4, for_a_day),
        case_line("T", "https://new.example.恶意.cn/", 0.8, for_a_day),
        case_line("U", "drop.example", 1.2, for_a_day),
        case_line("V", "www.bought.example", 1.6, for_a_day),
        case_line("W", "deal.example", 2, for_a_day),
        case_line("X", "wait.example", 2.4, urgent + for_a_day),
      ],
      [
        report("S", [unknown("late.example"), known("good.example")]),
        report("T", [unknown("new.example")], more: unread),
        report("U", [unknown("drop.example")]),
        report("V", [unknown("www.bought.example")]),
        report("W", [unknown("deal.example")]),
        report("X", [unknown("wait.example")]),
      ],
    )

    relisted = Setup {
      lists: [
        harmless_list("good.example\nnew.example\n"),
        malicious_list("blocked.example\nlate.example\n"),
      ],
    }

    set_up(relisted)
    check_run(
      [],
      [
        supplement("S", "malicious", blocked("late.example")),
        summary("S", "settled", [blocked("late.example"), known("good.example")], "malicious"),
        supplement("T", "unknown", known("new.example")),
        summary("T", "settled", [known("new.example")], more: unread),
      ],
    )

    check_run(
      [unfollow_line("S"), unfollow_line("U")],
      [rejection(1, "S", "no such follow-up"), summary("U", "stopped", [unknown("drop.example")])],
      exit_code: 1,
    )

    set_up(Setup { ..relisted, internal: ["corp.example", "bought.example"] })
    check_run(
      [case_line("Y", "deal.example other.example", 1, `,"confidential_names":["deal.example"]`)],
      [
        summary("V", "settled", [withheld("www.bought.example")]),
        summary("W", "settled", [withheld("deal.example")]),
        report("Y", [withheld("deal.example"), unknown("other.example")]),
      ],
    )

    set_up(relisted.with_quota(Quota { calls: 2, reserved_for_urgent: 1, reserved_for_new: 1 }))
    check_run(
      [case_line("Z", "fresh.example", 5)],
      [report("Z", [unknown("fresh.example", "failed")])],
    )

    set_up(relisted.with_quota(Quota { calls: 4, reserved_for_urgent: 1, reserved_for_new: 1 }))
    check_run([], [summary("X", "settled", [unknown("wait.example", "failed")])])
  })
}

test "a follow-up may be refused, end at once or expire" {
  with_setup(first_setup, () => {
    check_run(
      [
        case_line("AA", "a.example", 0.5, `,"follow_seconds":0`),
        case_line("AB", "blocked.example", 0.5, `,"follow_seconds":60`),
        case_line("AC", "brief.example", 0.5, `,"follow_seconds":1`),
        case_line("AD", "b.example", 1.2),
        case_line("AE", "c.example", 2.5),
      ],
      [
        rejection(1, "AA", `"follow_seconds": must be more than 0`),
        report("AB", [blocked("blocked.example")], "malicious"),
        summary("AB", "settled", [blocked("blocked.example")], "malicious"),
        report("AC", [unknown("brief.example")]),
        report("AD", [unknown("b.example")]),
        summary("AC", "expired", [unknown("brief.example")]),
        report("AE", [unknown("c.example")]),
      ],
      exit_code: 1,
    )
  })
}
