// What the state folder keeps from one run to the next.
import server/scenarios {
  CommandResult, Peers, move_clock, peer_address, power_loss, read_file, run_command,
  set_disk_fault, set_peer, start_command, wait, write_file,
}
import ./exact_output { check_run, finding, opinion, report, summary, unknown, unread, withheld }
import ./fake_services { FakeServices, alpha, asked, beta, leave_follow_up, two_services }
import ./harness {
  Service, Setup, case_line, command, confidential, digest, set_up, unfollow_line, urgent,
  with_setup,
}

with scenarios
with Peers = FakeServices {}

// ## Answers

test "an answer is reused after a restart, until it's too old" {
  with_setup(two_services, () => {
    for expected_calls in [1, 1, 2] {
      run = run_command(command, input: case_line("C-1", "evil.test"))
      expect digest(run.stdout) == ["C-1 malicious"] and asked().size == expected_calls
      power_loss()
      wait(35m)
    }
  })
}

test "a saved answer counts under its service's name, with the present trust" {
  with_setup(two_services, () => {
    line = case_line("C-1", "192.0.2.1")
    expect digest(run_command(command, input: line).stdout) == ["C-1 harmless"]
    set_peer("alpha", :down)
    renamed = Service { ..alpha, name: "gamma", url: peer_address("alpha") }
    set_up(Setup { ..two_services, services: [beta, renamed] })
    expect run_command(command, input: line).stdout
      .contains(`[{"source":"gamma","says":"unknown","why":"failed"}]`)
    set_up(Setup { ..two_services, services: [beta, Service { ..alpha, trust: 20 }] })
    expect run_command(command, input: line).stdout
      .contains(`"unknown","evidence":[{"source":"alpha","says":"harmless"}]`)
  })
}

test "an answer that's dated in the future isn't reused" {
  with_setup(two_services, () => {
    for change in [1000h, -1000h] {
      move_clock(change)
      expect run_command(command, input: case_line("C-1", "evil.test")).exit_code == 0
    }

    expect asked().size == 2
  })
}

// ## Marks and quotas

test "a restart forgets no mark and no call, and the quota still refills" {
  with_setup(two_services, () => {
    marking = case_line(
      "C-1",
      "192.0.2.1 192.0.2.2 192.0.2.3",
      more: `,"confidential_names":["secret.test","198.51.100.0/24"]`,
    )
    expect digest(run_command(command, input: marking).stdout) == ["C-1 harmless"]
    power_loss()

    // However often it's restarted, the calls count for an hour and no longer.
    later = case_line("C-2", "www.secret.test 198.51.100.7 192.0.2.4", seconds: 2)
    for _ in 0..5 {
      wait(11m)
      expect run_command(command, input: later).exit_code == 0 and asked().size == 3
    }

    wait(6m)
    expect run_command(command, input: later).exit_code == 0
    expect asked()[3..] == ["alpha 192.0.2.4"]
  })
}

test "a clock that's set back doesn't lock the quota up for longer than its period" {
  with_setup(two_services, () => {
    move_clock(1000h)
    expect run_command(command, input: case_line("C-1", "192.0.2.1 192.0.2.2 192.0.2.3")).exit_code
      == 0
    move_clock(-1000h)
    Peers.seen.clear()
    run = run_command(command, input: case_line("C-2", "192.0.2.4", seconds: 30))
    expect digest(run.stdout) == ["C-2 unknown"]
    wait(61m)
    expect digest(run_command(command, input: case_line("C-3", "192.0.2.4")).stdout)
      == ["C-3 harmless"]
  })
}

test "a date that's corrected while the worker runs doesn't refill the quota at the next start" {
  with_setup(two_services, () => {
    process = start_command(command)
    wait(1s)
    move_clock(1000h)
    process.type_text(case_line("C-1", "192.0.2.1 192.0.2.2 192.0.2.3"))
    process.close_input()
    expect process.wait_for_exit(1m) == 0

    run = run_command(command, input: case_line("C-2", "192.0.2.4", seconds: 2))
    expect digest(run.stdout) == ["C-2 unknown"] and asked().size == 3
  })
}

test "whatever fails, no quota is exceeded and no reported case's mark is lost" {
  with_setup(two_services, () => {
    first = case_line("C-1", "192.0.2.1 192.0.2.2", more: `,"confidential_names":["secret.test"]`)
    output = simulate(() => run_command(command, input: first).stdout)
    mentions = if output.contains("C-1") { "secret.test" } else { "" }
    expect run_command(
      command,
      input: case_line("C-2", "{mentions} 192.0.2.3 192.0.2.4 192.0.2.5"),
    ).exit_code == 0
    expect asked().size <= 3

    // The fake checks the whole quota.
    last = case_line("C-3", "192.0.2.6 192.0.2.7 192.0.2.8", more: urgent)
    expect run_command(command, input: last).exit_code == 0
    expect asked().count(call => call >= "alpha 192.0.2.6") >= 2
  })
}

// ## Earlier versions

// The worker wrote these files, so don't edit them. They have marks, a spent call, and a follow-up
// with an old answer, a secret's parent and an unread link.
const earlier_state = embed "earlier_state/"

test "a folder that an earlier version wrote still opens" {
  followed = [
    finding("evil.example", "malicious", [opinion("rep", "malicious")]),
    withheld("x.deal.merger.example"),
    withheld("merger.example"),
    unknown("wait.example"),
  ]
  fresh = [
    withheld("www.deal.merger.example"),
    unknown("198.51.100.7", "withheld", kind: "address"),
    unknown("evil.example"),
  ]
  with_setup(Setup {}, () => {
    for (name, contents) in earlier_state { write_file("state/{name}", contents) }
    check_run(
      [
        unfollow_line("CI"),
        case_line("CJ", "www.deal.merger.example 198.51.100.7 evil.example", 0.5),
      ],
      [summary("CI", "stopped", followed, "malicious", unread), report("CJ", fresh)],
    )
  })
}

// ## A folder that can't be used

test "if the state can't be saved, no call is made and no case is reported" {
  with_setup(two_services, () => {
    process = start_command(command)
    wait(1s)
    set_disk_fault(:full)
    process.type_text(
      case_line("C-1", "evil.test") + case_line("C-2", "secret.test", more: confidential)
    )
    expect process.wait_for_exit(1m) == 3 and process.stderr().contains("can't save the state")
    expect asked().is_empty() and process.stdout() == ""
  })
}

test "a second worker can't share the state" {
  with_setup(two_services, () => {
    _ = start_command(command)
    wait(1s)
    expect run_command(command) == CommandResult {
      exit_code: 2,
      stderr: "enrich: can't use the state folder: another worker is using it\n",
    }
  })
}

test "a damaged state file stops the worker, and is left as it is" {
  with_setup(two_services, () => {
    file = each("state/marks.json", "state/calls.json", "state/archive.json", "state/changes.json")
    write_file(file, `{"mar`)
    run = run_command(command, input: case_line("C-1", "evil.test"))
    expect run.exit_code == 2 and run.stderr.contains("is damaged") and read_file(file) == `{"mar`
  })
}

test "an archive whose numbers have run out stops the worker" {
  with_setup(two_services, () => {
    archive = `{"answers":[],"follow_ups":[],"last_number":9223372036854775807}`
    write_file("state/archive.json", `{"edition":0,"archive":` + "{archive}}")
    run = run_command(command, input: case_line("C-1", "evil.test"))
    expect run.exit_code == 2 and run.stderr.contains("is damaged")
  })
}

test "an archive that has a number beyond its last stops the worker" {
  with_setup(two_services, () => {
    leave_follow_up()
    saved = read_file("state/archive.json") else panic("there's an archive")
    (start, some(_)) = saved.cut_text(`"last_number":`) else panic("it has a last number")
    write_file("state/archive.json", start + `"last_number":1}}`)
    write_file("state/changes.json", `{"edition":0,"entries":[]}`)
    run = run_command(command)
    expect run.exit_code == 2 and run.stderr.contains("is damaged")
  })
}

test "changes without their archive stop the worker" {
  changes =
    each(`{"edition":1,"entries":[]}`, `{"edition":0,"entries":[{"receipt":{"summary":1}}]}`)
  with_setup(two_services, () => {
    write_file("state/changes.json", changes)
    run = run_command(command)
    expect run.exit_code == 2
    expect run.stderr.contains(
      if changes.contains("summary") { "isn't saved" } else { "is missing" }
    )
  })
}
