// Which services the worker asks, and what it makes of their answers, their failures and the lists.
import server/scenarios { Peers, run_command, set_peer, start_command, wait }
import ./exact_output { check_run, finding, opinion, report, unknown }
import ./fake_services { FakeServices, alpha, asked, beta, two_services }
import ./harness {
  ListFile, Quota, Service, Setup, case_line, command, digest, set_up, unreachable, urgent,
  with_setup,
}

with scenarios
with Peers = FakeServices {}

test "cases share their lookups, which run at the same time" {
  with_setup(two_services, () => {
    process = start_command(command)
    process.type_text(
      case_line("C-1", "evil.test 192.0.2.1 listed.test") + case_line("C-2", "good.test 192.0.2.1")
    )
    wait(1.5s)
    expect digest(process.stdout()).sorted() == ["C-1 malicious", "C-2 harmless"]
    expect asked() == ["alpha 192.0.2.1", "alpha evil.test", "alpha good.test"]

    process.close_input()
    expect process.wait_for_exit(1s) == 0 and process.stderr() == ""
  })
}

test "of two services with the same trust, the quicker is asked first" {
  quicker = Service { ..beta, trust: 200, delay_seconds: 0.5 }
  with_setup(Setup { ..two_services, services: [quicker, alpha] }, () => {
    expect run_command(command, input: case_line("C-1", "evil.test")).exit_code == 0
    expect Peers.seen.map(call => call.service) == ["beta", "alpha"]
  })
}

test "a slow answer misses the deadline, and comes as a supplement" {
  with_setup(two_services, () => {
    set_peer("alpha", :slow(5s))
    process = start_command(command)
    process.type_text(case_line("C-1", "evil.test", seconds: 4))
    process.close_input()
    wait(3.9s)
    expect process.stdout() == ""
    wait(0.2s)
    expect digest(process.stdout()) == ["C-1 suspicious"]
    expect process.wait_for_exit(5s) == 0
    expect digest(process.stdout()) == ["C-1 suspicious", "C-1 now malicious"]
  })
}

test "the setup says how long a call may take" {
  patient = Service { ..alpha, timeout_seconds: 30 }
  with_setup(Setup { ..two_services, services: [beta, patient] }, () => {
    set_peer("alpha", :slow(20s))
    expect digest(run_command(command, input: case_line("C-1", "192.0.2.1")).stdout)
      == ["C-1 harmless"]
  })
}

test "the setup says how long an answer is reused" {
  with_setup(Setup { ..two_services, remember_seconds: 60 }, () => {
    process = start_command(command)
    for expected_calls in [1, 1, 2] {
      process.type_text(case_line("C-1", "192.0.2.1"))
      wait(35s)
      expect asked().size == expected_calls
    }
  })
}

test "a service that hangs is unknown, and its retries use up the routine calls" {
  with_setup(two_services, () => {
    set_peer("alpha", :stall)
    process = start_command(command)
    process.type_text(case_line("C-1", "good.test"))
    wait(40s)
    expect digest(process.stdout()) == ["C-1 unknown"]
    expect process.stdout().contains(`{"source":"alpha","says":"unknown","why":"timed_out"}`)
    expect not process.stderr().contains("good.test")

    set_peer("alpha", :ok)
    process.type_text(case_line("C-2", "192.0.2.2") + case_line("C-3", "192.0.2.3", more: urgent))
    process.close_input()
    expect process.wait_for_exit(2m) == 0
    expect digest(process.stdout()) == ["C-1 unknown", "C-3 harmless", "C-2 unknown"]
    expect process.stdout().contains(`{"source":"alpha","says":"unknown","why":"quota_exhausted"}`)
  })
}

test "a service that fails is retried and shown as failed, and the log names no indicator" {
  with_setup(two_services, () => {
    set_peer("alpha", each(:drop, :down, :status(500)))
    run = run_command(command, input: case_line("C-1", "192.0.2.1"))
    expect digest(run.stdout) == ["C-1 unknown"] and run.stdout.contains(`"why":"failed"`)
    expect run.stderr.count("no answer from alpha") == 3 and run.stderr.count("\n") == 3
    expect not run.stderr.contains("192.0.2.1")
  })
}

test "retries leave the reserve to an urgent case, even in a later run" {
  quota = Quota { calls: 3, reserved_for_urgent: 1 }
  with_setup(Setup { services: [Service { ..unreachable, quota, max_attempts: 3 }] }, () => {
    check_run([case_line("BY", "retried.example", 5)], [report("BY", [unknown("retried.example")])])

    set_up(Setup {}.with_quota(quota))
    check_run(
      [case_line("BZ", "routine.example", 2), case_line("CA", "urgent.example", 5, urgent)],
      [
        report("CA", [unknown("urgent.example", "failed")]),
        report("BZ", [unknown("routine.example")]),
      ],
    )
  })
}

test "with no services, the lists' trust adds up to each verdict" {
  entries =
    "# this week's\na.example\n*.b.example\n203.0.113.0/24  # a bad host's range\nc.example\n"
  lists: List<ListFile> = [
    ListFile { name: "feed", says: "malicious", trust: 60, entries },
    ListFile { name: "tips", says: "malicious", trust: 40, entries: "A.example\n" },
    ListFile { name: "known", says: "harmless", trust: 100, entries: "c.example\nd.example\n" },
  ]
  in_feed = opinion("feed", "malicious")
  in_tips = opinion("tips", "malicious")
  in_known = opinion("known", "harmless")
  on_two_lists = [
    finding("a.example", "malicious", [in_feed, in_tips]),
    finding("c.example", "unknown", [in_feed, in_known]),
  ]
  on_fewer = [
    finding("x.b.example", "suspicious", [in_feed]),
    finding("b.example", "unknown", []),
    finding("203.0.113.9", "suspicious", [in_feed], kind: "address"),
    finding("d.example", "harmless", [in_known]),
  ]
  with_setup(Setup { internal: [], lists, services: [] }, () => {
    check_run(
      [
        case_line("BT", "a.example c.example", 0.5),
        case_line("BU", "x.b.example b.example 203.0.113.9 d.example", 0.5),
        case_line("BV", "nothing here", 0.5),
      ],
      [
        report("BT", on_two_lists, "malicious"),
        report("BU", on_fewer, "suspicious"),
        report("BV", []),
      ],
    )
  })
}
