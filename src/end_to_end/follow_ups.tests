// Follow-ups through outages, restarts and crashes. summaries.tests checks what they write.
import server/scenarios {
  HostProcess, Peers, power_loss, read_file, run_command, set_disk_fault, set_peer, start_command,
  wait, write_file,
}
import ./fake_services {
  FakeServices, alpha, asked, beta, five_addresses, leave_follow_up, two_services,
}
import ./harness {
  Quota, Service, Setup, case_line, command, digest, for_a_day, messages_in, news, set_up,
  unfollow_line, urgent, with_setup,
}

with scenarios
with Peers = FakeServices {}

test "a run with no input works off what it can, and a follow-up keeps its old answers" {
  with_setup(two_services, () => {
    expect news(case_line("F", "Ann saw {five_addresses}", more: for_a_day)) == ["F unknown"]
    expect news() == [] and asked().size == 3
    for file in ["archive", "changes"] {
      expect read_file("state/{file}.json") is some(saved) and not saved.contains("Ann")
    }

    wait(2h)
    expect news() == ["F now unknown", "F now harmless", "F settled harmless"]
    expect news() == [] and asked().size == 5
  })
}

test "a follow-up's time runs on between runs, however long it is" {
  with_setup(two_services, () => {
    input = case_line("F", five_addresses, more: for_a_day)
      + case_line("G", "192.0.2.5", more: `,"follow_seconds":1e12`)
      + case_line("H", "192.0.2.1 192.0.2.2 192.0.2.3", more: urgent)
    expect news(input) == ["H harmless", "F unknown", "G unknown"]
    wait(24h)
    expect news() == ["F expired unknown", "G now harmless", "G settled harmless"]
    expect not asked().has("alpha 192.0.2.4")
  })
}

test "a follow-up outlasts a signal, and the call that's cut short isn't a failure" {
  tried_once = Service { ..alpha, max_attempts: 1 }
  with_setup(Setup { ..two_services, services: [beta, tried_once] }, () => {
    set_peer("alpha", :stall)
    process = start_command(command)
    process.type_text(case_line("F", "192.0.2.1", seconds: each(1, 60), more: for_a_day))
    wait(2s)
    process.signal(:term)
    expect process.wait_for_exit(1s) == 143 and digest(process.stdout()) == ["F unknown"]
    set_peer("alpha", :ok)
    expect news() == ["F now harmless", "F settled harmless"]
  })
}

test "enough attempts take a follow-up through an outage" {
  attempts = each(3, 20)
  roomy = Service { ..alpha, max_attempts: attempts, quota: Quota { ..alpha.quota, calls: 50 } }
  with_setup(Setup { ..two_services, services: [beta, roomy] }, () => {
    set_peer("alpha", :down)
    process = start_command(command)
    process.type_text(case_line("F", "192.0.2.1", seconds: 1, more: for_a_day))
    wait(10m)
    set_peer("alpha", :ok)
    wait(2m)
    expect digest(process.stdout()).last()
      == if attempts == 3 { "F settled unknown" } else { "F settled harmless" }
  })
}

test "the worker doesn't stay for a follow-up's retry" {
  with_setup(two_services, () => {
    set_peer("alpha", :stall)
    began = Clock.now()
    expect news(case_line("F", "192.0.2.1", seconds: 1, more: for_a_day)) == ["F unknown"]
    expect Clock.now() - began < 11s
  })
}

// ## Holding them back for a restart's input

test "after a restart, the cases and marks that are already in the input come first" {
  with_setup(two_services, () => {
    expect news(case_line("F", five_addresses, more: for_a_day)) == ["F unknown"]
    wait(2h)
    marking = `,"confidential_names":["192.0.2.4"]`
    expect news(case_line("N", "192.0.2.7 192.0.2.8 192.0.2.9", more: marking)) == ["N harmless"]
    wait(2h)
    set_up(Setup { ..two_services, internal: ["corp.test", "192.0.2.5/32"] })
    expect news() == ["F settled unknown"]
    expect asked()[3..] == ["alpha 192.0.2.7", "alpha 192.0.2.8", "alpha 192.0.2.9"]
  })
}

const marking_both = `,"confidential_names":["192.0.2.4","192.0.2.5"]`

test "after a restart, a mark comes first even at the end of a long input" {
  with_setup(two_services, () => {
    leave_follow_up()
    input = case_line("A", "")
      + case_line("B", "nothing here ".repeat(5500))
      + case_line("M", "", more: marking_both)
    expect news(input).sorted() == ["A unknown", "B unknown", "F settled unknown", "M unknown"]
    expect asked().size == 3
  })
}

type Pause = Int where 0 <= it <= 95  // in milliseconds

table Filler | text: Str {
  whole_case | `{"id":"C","deadline_seconds":1,"text":""}` + "\n"
  blank_line | "\n"
  line_start | " "
}

test "after a restart, no follow-up's call starts while input keeps coming" (
  feed: List<(Filler, Pause)>,
) {
  with_setup(two_services, () => {
    leave_follow_up()
    process = start_command(command)
    for (filler, pause) in feed {
      process.type_text(filler.text)
      wait(1ms * pause)
    }

    process.type_text(case_line("M", "", more: `,"confidential_names":["192.0.2.4"]`))
    wait(95ms)
    expect asked().size == 3

    // The input is still open, but has had nothing more to read.
    wait(100ms)
    expect asked()[3..] == ["alpha 192.0.2.5"]
  })
}

fn keep_typing(process: HostProcess, time: Duration) {
  end = Clock.now() + time
  while Clock.now() < end {
    process.type_text("\n")
    wait(50ms)
  }
}

test "a busy feed holds follow-ups back for a minute, and new cases not at all" {
  with_setup(two_services, () => {
    leave_follow_up()
    process = start_command(command)
    process.type_text(case_line("N", "192.0.2.4"))
    keep_typing(process, 1.5s)
    expect digest(process.stdout()) == ["F now unknown", "N harmless"]
    keep_typing(process, 58s)
    expect asked()[3..] == ["alpha 192.0.2.4"]
    keep_typing(process, 1s)
    expect asked()[3..] == ["alpha 192.0.2.4", "alpha 192.0.2.5"]
  })
}

test "a busy feed holds nothing back if no follow-up was saved" {
  with_setup(two_services, () => {
    set_peer("alpha", :down)
    process = start_command(command)
    process.type_text(case_line("F", "192.0.2.1", seconds: 1, more: for_a_day))
    keep_typing(process, 0.5s)
    set_peer("alpha", :ok)
    keep_typing(process, 5s)
    expect digest(process.stdout()).last() == "F settled harmless"
  })
}

// ## Crashes and lost output

// Returns each verdict that a reader of this output would be left with, going by the report and the
// supplements alone.
fn beliefs(output: Str) -> List<Text> {
  var believed = Map<Text, Text>()
  for message in messages_in(output) {
    match message {
      :report(report) => for each in report.indicators { believed[each.value] = each.verdict.name }
      :supplement(late) => believed[late.indicator.value] = late.indicator.verdict.name
      :summary(_) | :rejection(_) => {}
    }
  }

  believed.values()
}

test "whatever fails, a reported case gets its summary and every change of its verdicts" {
  faulty_run = each(0, 1)
  with_setup(two_services, () => {
    var output = ""
    for run, input in [case_line("F", five_addresses, seconds: 1, more: for_a_day), "", "", ""] {
      printed = if run == faulty_run {
        simulate(() => run_command(command, input: input).stdout)
      } else {
        run_command(command, input: input).stdout
      }

      // The last line may be cut short.
      output.add(printed[..(printed.find_last('\n') else -1) + 1])
      wait(2h)
    }

    if not output.contains(`"report"`) { return }

    expect messages_in(output).last() is some(:summary(summary))
      and summary.ended == :settled
      and beliefs(output) == summary.indicators.map(finding => copy finding.verdict.name)
    expect output.count(`"report"`) == 1 and news() == []
  })
}

test "what can't be written is written by the next run" {
  with_setup(two_services, () => {
    expect news(case_line("F", five_addresses, more: for_a_day)) == ["F unknown"]
    process = start_command(command)
    process.close_output()
    process.type_text(unfollow_line("F"))
    expect process.wait_for_exit(1m) == 3
    expect news() == ["F stopped unknown"] and news() == []
  })
}

test "a verdict that changes back after a crash is told again" {
  syncs = each(0..8)
  with_setup(two_services, () => {
    var output = run_command(command, input: case_line("F", five_addresses, more: for_a_day)).stdout
    reported = beliefs(output)
    write_file("setup/blocked.txt", "192.0.2.5\n")
    set_disk_fault(:error_after(syncs), optional: true)
    output.add(run_command(command).stdout)
    set_disk_fault(:ok)
    power_loss()
    write_file("setup/blocked.txt", "")
    expect beliefs(output + run_command(command).stdout) == reported and news() == []
  })
}
