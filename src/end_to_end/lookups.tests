// Which services the worker asks, and what it makes of their answers and failures.
import server/scenarios { Peers, run_command, set_peer, start_command, wait }
import ./fake_services { FakeServices, alpha, asked, beta, two_services }
import ./harness { Service, Setup, case_line, command, digest, urgent, with_setup }

with scenarios
with Peers = FakeServices {}

test "cases share their lookups, which run at the same time" {
  with_setup(two_services, () => {
    process = start_command(command)
    process.type_text(
      case_line("C-1", "evil.test 192.0.2.1 listed.test") + case_line("C-2", "good.test 192.0.2.1")
    )
    wait(1.5s)
    expect digest(process.stdout()).sorted() == ["C-1 malicious", "C-2 harmless"]
    expect asked() == ["alpha 192.0.2.1", "alpha evil.test", "alpha good.test"]

    process.close_input()
    expect process.wait_for_exit(1s) == 0 and process.stderr() == ""
  })
}

test "of two services with the same trust, the quicker is asked first" {
  quicker = Service { ..beta, trust: 200, delay_seconds: 0.5 }
  with_setup(Setup { ..two_services, services: [quicker, alpha] }, () => {
    expect run_command(command, input: case_line("C-1", "evil.test")).exit_code == 0
    expect Peers.seen.map(call => call.service) == ["beta", "alpha"]
  })
}

test "a slow answer misses the deadline, and comes as a supplement" {
  with_setup(two_services, () => {
    set_peer("alpha", :slow(5s))
    process = start_command(command)
    process.type_text(case_line("C-1", "evil.test", seconds: 4))
    process.close_input()
    wait(3.9s)
    expect process.stdout() == ""
    wait(0.2s)
    expect digest(process.stdout()) == ["C-1 suspicious"]
    expect process.wait_for_exit(5s) == 0
    expect digest(process.stdout()) == ["C-1 suspicious", "C-1 now malicious"]
  })
}

test "the setup says how long a call may take" {
  patient = Service { ..alpha, timeout_seconds: 30 }
  with_setup(Setup { ..two_services, services: [beta, patient] }, () => {
    set_peer("alpha", :slow(20s))
    expect digest(run_command(command, input: case_line("C-1", "192.0.2.1")).stdout)
      == ["C-1 harmless"]
  })
}

test "the setup says how long an answer is reused" {
  with_setup(Setup { ..two_services, remember_seconds: 60 }, () => {
    process = start_command(command)
    for expected_calls in [1, 1, 2] {
      process.type_text(case_line("C-1", "192.0.2.1"))
      wait(35s)
      expect asked().size == expected_calls
    }
  })
}

test "a service that hangs is unknown, and its retries use up the routine calls" {
  with_setup(two_services, () => {
    set_peer("alpha", :stall)
    process = start_command(command)
    process.type_text(case_line("C-1", "good.test"))
    wait(40s)
    expect digest(process.stdout()) == ["C-1 unknown"]
    expect process.stdout().contains(`{"source":"alpha","says":"unknown","why":"timed_out"}`)
    expect not process.stderr().contains("good.test")

    set_peer("alpha", :ok)
    process.type_text(case_line("C-2", "192.0.2.2") + case_line("C-3", "192.0.2.3", more: urgent))
    process.close_input()
    expect process.wait_for_exit(2m) == 0
    expect digest(process.stdout()) == ["C-1 unknown", "C-3 harmless", "C-2 unknown"]
    expect process.stdout().contains(`{"source":"alpha","says":"unknown","why":"quota_exhausted"}`)
  })
}

test "a service that fails is retried and shown as failed, and the log names no indicator" {
  with_setup(two_services, () => {
    set_peer("alpha", each(:drop, :down, :status(500)))
    run = run_command(command, input: case_line("C-1", "192.0.2.1"))
    expect digest(run.stdout) == ["C-1 unknown"] and run.stdout.contains(`"why":"failed"`)
    expect run.stderr.count("no answer from alpha") == 3 and run.stderr.count("\n") == 3
    expect not run.stderr.contains("192.0.2.1")
  })
}
