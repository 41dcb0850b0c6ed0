// How the command treats its input, its output, signals and a bad setup.
import server/scenarios { Peers, run_command, set_peer, start_command, wait, write_file }
import ./fake_services { FakeServices, two_services }
import ./harness { Setup, case_line, command, digest, with_setup }

with scenarios
with Peers = FakeServices {}

test "a bad line is rejected, and the rest are served" {
  with_setup(two_services, () => {
    run = run_command(
      command,
      input: "nonsense\n\n" + case_line("C-1", "listed.test") + `{"id":"C-2"}`,
    )
    expect digest(run.stdout).sorted() == ["C-1 malicious", "line 1 rejected", "line 4 rejected"]
    expect (run.exit_code, run.stderr) == (1, "enrich: rejected 2 lines\n")
  })
}

test "the input may have a byte-order mark, CR LF, and no break after its last line" {
  with_setup(two_services, () => {
    line = case_line("C-1", "listed.test").trim_end()
    input = "\u{feff}\r\n{line}\r\nnonsense\n{line}"
    expect digest(run_command(command, input: input).stdout).sorted()
      == ["C-1 malicious", "C-1 malicious", "line 3 rejected"]
  })
}

test "the worker stops when nobody reads its reports" {
  with_setup(two_services, () => {
    process = start_command(command)
    process.close_output()
    process.type_text(case_line("C-1", "listed.test"))
    expect process.wait_for_exit(1m) == 3
  })
}

test "at a signal, the open cases get what's known" {
  with_setup(two_services, () => {
    set_peer("alpha", :stall)
    process = start_command(command)
    process.type_text(case_line("C-1", "listed.test good.test") + case_line("C-2", "good.test"))
    wait(2s)
    process.signal(:term)
    expect process.wait_for_exit(1s) == 143 and process.stderr() == ""
    expect digest(process.stdout()) == ["C-1 malicious", "C-2 unknown"]
  })
}

// Runs the command with this config, and returns what it complains of.
fn complaint(text: Str) -> Text {
  write_file("setup/config.json", text)
  run = run_command(command)
  expect run.stdout == "" and run.exit_code == if run.stderr.is_empty() { 0 } else { 2 }
  run.stderr
}

test "a mistake in the setup is explained, and nothing runs" {
  list = `"name":"alpha","says":"malicious","trust":100`
  service = `"name":"alpha","trust":100,"url":"https://alpha.example"`
  quota = `"quota":{"calls":1,"per_seconds":60}`
  with_setup(Setup {}, () => {
    write_file("setup/good.txt", "a.test\n")
    write_file("setup/bad.txt", "a.test\nb test\n")
    start = `{"internal":["corp.test"],`
    expect complaint(start + `"services":[{` + "{service},{quota}}]}") == ""
    for (text, expected) in [
      (`{}`, "internal"),
      (`{"internal":["two words"]}`, "isn't a domain or a network"),
      (start + `"list":[]}`, "list"),
      (start + `"lists":[{` + list + `,"file":"bad.txt"}]}`, "bad.txt:2: not an indicator"),
      (start + `"lists":[{` + list + `,"file":"gone.txt"}]}`, "no such file"),
      (start + `"lists":[{` + list + `,"file":"../good.txt"}]}`, "isn't inside the setup folder"),
      (
        start + `"services":[{` + "{service},{quota}},\{{service},{quota}}]}",
        "two sources are named alpha",
      ),
      (
        start + `"services":[{` + "{service},{quota}," + `"reserved_for_urgent":1}]}`,
        "isn't allowed here",
      ),
      (
        start
          + `"services":[{`
          + service
          + `,"quota":{"calls":1,"per_seconds":1,"reserved_for_urgent":2}}]}`,
        "reserves more calls than it has",
      ),
      (
        start
          + `"services":[{`
          + service
          + `,"quota":{"calls":3,"per_seconds":1,"reserved_for_urgent":2,"reserved_for_new":2}}]}`,
        "reserves more calls than it has",
      ),
      (
        start + `"services":[{` + service.replace("https", "ftp") + ",{quota}}]}",
        "alpha: url isn't",
      ),
    ] {
      expect complaint(text).contains(expected)
    }
  })
}
