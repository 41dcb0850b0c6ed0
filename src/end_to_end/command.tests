// These tests run the real main against fake services, on a simulated machine.
import server/scenarios {
  CommandResult, Peers, move_clock, peer_address, power_loss, read_file, run_command,
  set_disk_fault, set_peer, start_command, wait, write_file,
}
import ./fake_services { FakeServices, alpha, asked, beta, leave_follow_up, two_services }
import ./harness {
  Service, Setup, case_line, command, confidential, digest, set_up, urgent, with_setup,
}

with scenarios

with Peers = FakeServices {}

// ## Tests

test "cases share their lookups, which run at the same time" {
  with_setup(two_services, () => {
    process = start_command(command)
    process.type_text(
      case_line("C-1", "evil.test 192.0.2.1 listed.test") + case_line("C-2", "good.test 192.0.2.1")
    )
    wait(1.5s)
    expect digest(process.stdout()).sorted() == ["C-1 malicious", "C-2 harmless"]
    expect asked() == ["alpha 192.0.2.1", "alpha evil.test", "alpha good.test"]

    process.close_input()
    expect process.wait_for_exit(1s) == 0 and process.stderr() == ""
  })
}

test "a slow answer misses the deadline, and comes as a supplement" {
  with_setup(two_services, () => {
    set_peer("alpha", :slow(5s))
    process = start_command(command)
    process.type_text(case_line("C-1", "evil.test", seconds: 4))
    process.close_input()
    wait(3.9s)
    expect process.stdout() == ""
    wait(0.2s)
    expect digest(process.stdout()) == ["C-1 suspicious"]
    expect process.wait_for_exit(5s) == 0
    expect digest(process.stdout()) == ["C-1 suspicious", "C-1 now malicious"]
  })
}

test "a service that hangs is unknown, and its retries use up the routine calls" {
  with_setup(two_services, () => {
    set_peer("alpha", :stall)
    process = start_command(command)
    process.type_text(case_line("C-1", "good.test"))
    wait(40s)
    expect digest(process.stdout()) == ["C-1 unknown"]
    expect process.stdout().contains(`{"source":"alpha","says":"unknown","why":"timed_out"}`)
    expect not process.stderr().contains("good.test")

    set_peer("alpha", :ok)
    process.type_text(case_line("C-2", "192.0.2.2") + case_line("C-3", "192.0.2.3", more: urgent))
    process.close_input()
    expect process.wait_for_exit(2m) == 0
    expect digest(process.stdout()) == ["C-1 unknown", "C-3 harmless", "C-2 unknown"]
    expect process.stdout().contains(`{"source":"alpha","says":"unknown","why":"quota_exhausted"}`)
  })
}

test "a service that fails is retried and shown as failed, and the log names no indicator" {
  with_setup(two_services, () => {
    set_peer("alpha", each(:drop, :down, :status(500)))
    run = run_command(command, input: case_line("C-1", "192.0.2.1"))
    expect digest(run.stdout) == ["C-1 unknown"] and run.stdout.contains(`"why":"failed"`)
    expect run.stderr.count("no answer from alpha") == 3 and run.stderr.count("\n") == 3
    expect not run.stderr.contains("192.0.2.1")
  })
}

test "of two services with the same trust, the quicker is asked first" {
  quicker = Service { ..beta, trust: 200, delay_seconds: 0.5 }
  with_setup(Setup { ..two_services, services: [quicker, alpha] }, () => {
    expect run_command(command, input: case_line("C-1", "evil.test")).exit_code == 0
    expect Peers.seen.map(call => call.service) == ["beta", "alpha"]
  })
}

test "the setup says how long an answer is reused" {
  with_setup(Setup { ..two_services, remember_seconds: 60 }, () => {
    process = start_command(command)
    for expected_calls in [1, 1, 2] {
      process.type_text(case_line("C-1", "192.0.2.1"))
      wait(35s)
      expect asked().size == expected_calls
    }
  })
}

test "an answer is reused after a restart, until it's too old" {
  with_setup(two_services, () => {
    for expected_calls in [1, 1, 2] {
      run = run_command(command, input: case_line("C-1", "evil.test"))
      expect digest(run.stdout) == ["C-1 malicious"] and asked().size == expected_calls
      power_loss()
      wait(35m)
    }
  })
}

test "a saved answer counts under its service's name, with the present trust" {
  with_setup(two_services, () => {
    line = case_line("C-1", "192.0.2.1")
    expect digest(run_command(command, input: line).stdout) == ["C-1 harmless"]
    set_peer("alpha", :down)
    renamed = Service { ..alpha, name: "gamma", url: peer_address("alpha") }
    set_up(Setup { ..two_services, services: [beta, renamed] })
    expect run_command(command, input: line).stdout
      .contains(`[{"source":"gamma","says":"unknown","why":"failed"}]`)
    set_up(Setup { ..two_services, services: [beta, Service { ..alpha, trust: 20 }] })
    expect run_command(command, input: line).stdout
      .contains(`"unknown","evidence":[{"source":"alpha","says":"harmless"}]`)
  })
}

test "an answer that's dated in the future isn't reused" {
  with_setup(two_services, () => {
    for change in [1000h, -1000h] {
      move_clock(change)
      expect run_command(command, input: case_line("C-1", "evil.test")).exit_code == 0
    }

    expect asked().size == 2
  })
}

test "the setup says how long a call may take" {
  patient = Service { ..alpha, timeout_seconds: 30 }
  with_setup(Setup { ..two_services, services: [beta, patient] }, () => {
    set_peer("alpha", :slow(20s))
    expect digest(run_command(command, input: case_line("C-1", "192.0.2.1")).stdout)
      == ["C-1 harmless"]
  })
}

test "a bad line is rejected, and the rest are served" {
  with_setup(two_services, () => {
    run = run_command(
      command,
      input: "nonsense\n\n" + case_line("C-1", "listed.test") + `{"id":"C-2"}`,
    )
    expect digest(run.stdout).sorted() == ["C-1 malicious", "line 1 rejected", "line 4 rejected"]
    expect (run.exit_code, run.stderr) == (1, "enrich: rejected 2 lines\n")
  })
}

test "the input may have a byte-order mark, CR LF, and no break after its last line" {
  with_setup(two_services, () => {
    line = case_line("C-1", "listed.test").trim_end()
    input = "\u{feff}\r\n{line}\r\nnonsense\n{line}"
    expect digest(run_command(command, input: input).stdout).sorted()
      == ["C-1 malicious", "C-1 malicious", "line 3 rejected"]
  })
}

test "the worker stops when nobody reads its reports" {
  with_setup(two_services, () => {
    process = start_command(command)
    process.close_output()
    process.type_text(case_line("C-1", "listed.test"))
    expect process.wait_for_exit(1m) == 3
  })
}

test "a restart forgets no mark and no call, and the quota still refills" {
  with_setup(two_services, () => {
    marking = case_line(
      "C-1",
      "192.0.2.1 192.0.2.2 192.0.2.3",
      more: `,"confidential_names":["secret.test","198.51.100.0/24"]`,
    )
    expect digest(run_command(command, input: marking).stdout) == ["C-1 harmless"]
    power_loss()

    // However often it's restarted, the calls count for an hour and no longer.
    later = case_line("C-2", "www.secret.test 198.51.100.7 192.0.2.4", seconds: 2)
    for _ in 0..5 {
      wait(11m)
      expect run_command(command, input: later).exit_code == 0 and asked().size == 3
    }

    wait(6m)
    expect run_command(command, input: later).exit_code == 0
    expect asked()[3..] == ["alpha 192.0.2.4"]
  })
}

test "a clock that's set back doesn't lock the quota up for longer than its period" {
  with_setup(two_services, () => {
    move_clock(1000h)
    expect run_command(command, input: case_line("C-1", "192.0.2.1 192.0.2.2 192.0.2.3")).exit_code
      == 0
    move_clock(-1000h)
    Peers.seen.clear()
    run = run_command(command, input: case_line("C-2", "192.0.2.4", seconds: 30))
    expect digest(run.stdout) == ["C-2 unknown"]
    wait(61m)
    expect digest(run_command(command, input: case_line("C-3", "192.0.2.4")).stdout)
      == ["C-3 harmless"]
  })
}

test "a date that's corrected while the worker runs doesn't refill the quota at the next start" {
  with_setup(two_services, () => {
    process = start_command(command)
    wait(1s)
    move_clock(1000h)
    process.type_text(case_line("C-1", "192.0.2.1 192.0.2.2 192.0.2.3"))
    process.close_input()
    expect process.wait_for_exit(1m) == 0

    run = run_command(command, input: case_line("C-2", "192.0.2.4", seconds: 2))
    expect digest(run.stdout) == ["C-2 unknown"] and asked().size == 3
  })
}

test "whatever fails, no quota is exceeded and no reported case's mark is lost" {
  with_setup(two_services, () => {
    first = case_line("C-1", "192.0.2.1 192.0.2.2", more: `,"confidential_names":["secret.test"]`)
    output = simulate(() => run_command(command, input: first).stdout)
    mentions = if output.contains("C-1") { "secret.test" } else { "" }
    expect run_command(
      command,
      input: case_line("C-2", "{mentions} 192.0.2.3 192.0.2.4 192.0.2.5"),
    ).exit_code == 0
    expect asked().size <= 3

    // The fake checks the whole quota.
    last = case_line("C-3", "192.0.2.6 192.0.2.7 192.0.2.8", more: urgent)
    expect run_command(command, input: last).exit_code == 0
    expect asked().count(call => call >= "alpha 192.0.2.6") >= 2
  })
}

test "if the state can't be saved, no call is made and no case is reported" {
  with_setup(two_services, () => {
    process = start_command(command)
    wait(1s)
    set_disk_fault(:full)
    process.type_text(
      case_line("C-1", "evil.test") + case_line("C-2", "secret.test", more: confidential)
    )
    expect process.wait_for_exit(1m) == 3 and process.stderr().contains("can't save the state")
    expect asked().is_empty() and process.stdout() == ""
  })
}

test "at a signal, the open cases get what's known" {
  with_setup(two_services, () => {
    set_peer("alpha", :stall)
    process = start_command(command)
    process.type_text(case_line("C-1", "listed.test good.test") + case_line("C-2", "good.test"))
    wait(2s)
    process.signal(:term)
    expect process.wait_for_exit(1s) == 143 and process.stderr() == ""
    expect digest(process.stdout()) == ["C-1 malicious", "C-2 unknown"]
  })
}

test "a second worker can't share the state" {
  with_setup(two_services, () => {
    _ = start_command(command)
    wait(1s)
    expect run_command(command) == CommandResult {
      exit_code: 2,
      stderr: "enrich: can't use the state folder: another worker is using it\n",
    }
  })
}

test "a damaged state file stops the worker, and is left as it is" {
  with_setup(two_services, () => {
    file = each("state/marks.json", "state/calls.json", "state/archive.json", "state/changes.json")
    write_file(file, `{"mar`)
    run = run_command(command, input: case_line("C-1", "evil.test"))
    expect run.exit_code == 2 and run.stderr.contains("is damaged") and read_file(file) == `{"mar`
  })
}

// Runs the command with this config, and returns what it complains of.
fn complaint(text: Str) -> Text {
  write_file("setup/config.json", text)
  run = run_command(command)
  expect run.stdout == "" and run.exit_code == if run.stderr.is_empty() { 0 } else { 2 }
  run.stderr
}

test "a mistake in the setup is explained, and nothing runs" {
  list = `"name":"alpha","says":"malicious","trust":100`
  service = `"name":"alpha","trust":100,"url":"https://alpha.example"`
  quota = `"quota":{"calls":1,"per_seconds":60}`
  with_setup(Setup {}, () => {
    write_file("setup/good.txt", "a.test\n")
    write_file("setup/bad.txt", "a.test\nb test\n")
    start = `{"internal":["corp.test"],`
    expect complaint(start + `"services":[{` + "{service},{quota}}]}") == ""
    for (text, expected) in [
      (`{}`, "internal"),
      (`{"internal":["two words"]}`, "isn't a domain or a network"),
      (start + `"list":[]}`, "list"),
      (start + `"lists":[{` + list + `,"file":"bad.txt"}]}`, "bad.txt:2: not an indicator"),
      (start + `"lists":[{` + list + `,"file":"gone.txt"}]}`, "no such file"),
      (start + `"lists":[{` + list + `,"file":"../good.txt"}]}`, "isn't inside the setup folder"),
      (
        start + `"services":[{` + "{service},{quota}},\{{service},{quota}}]}",
        "two sources are named alpha",
      ),
      (
        start + `"services":[{` + "{service},{quota}," + `"reserved_for_urgent":1}]}`,
        "isn't allowed here",
      ),
      (
        start
          + `"services":[{`
          + service
          + `,"quota":{"calls":1,"per_seconds":1,"reserved_for_urgent":2}}]}`,
        "reserves more calls than it has",
      ),
      (
        start
          + `"services":[{`
          + service
          + `,"quota":{"calls":3,"per_seconds":1,"reserved_for_urgent":2,"reserved_for_new":2}}]}`,
        "reserves more calls than it has",
      ),
      (
        start + `"services":[{` + service.replace("https", "ftp") + ",{quota}}]}",
        "alpha: url isn't",
      ),
    ] {
      expect complaint(text).contains(expected)
    }
  })
}

test "an archive whose numbers have run out stops the worker" {
  with_setup(two_services, () => {
    archive = `{"answers":[],"follow_ups":[],"last_number":9223372036854775807}`
    write_file("state/archive.json", `{"edition":0,"archive":` + "{archive}}")
    run = run_command(command, input: case_line("C-1", "evil.test"))
    expect run.exit_code == 2 and run.stderr.contains("is damaged")
  })
}

test "an archive that has a number beyond its last stops the worker" {
  with_setup(two_services, () => {
    leave_follow_up()
    saved = read_file("state/archive.json") else panic("there's an archive")
    (start, some(_)) = saved.cut_text(`"last_number":`) else panic("it has a last number")
    write_file("state/archive.json", start + `"last_number":1}}`)
    write_file("state/changes.json", `{"edition":0,"entries":[]}`)
    run = run_command(command)
    expect run.exit_code == 2 and run.stderr.contains("is damaged")
  })
}

test "changes without their archive stop the worker" {
  changes =
    each(`{"edition":1,"entries":[]}`, `{"edition":0,"entries":[{"receipt":{"summary":1}}]}`)
  with_setup(two_services, () => {
    write_file("state/changes.json", changes)
    run = run_command(command)
    expect run.exit_code == 2
    expect run.stderr.contains(
      if changes.contains("summary") { "isn't saved" } else { "is missing" }
    )
  })
}
