// These tests run the real main on a simulated machine.
import server/scenarios { CommandResult, run_command, write_file }

with scenarios

const command = "--setup setup"

// Runs the command with this config, and returns what it complains of.
fn complaint(config: Str) -> Text {
  write_file("setup/config.json", config)
  run = run_command(command)
  expect run.stdout == "" and run.exit_code == if run.stderr.is_empty() { 0 } else { 2 }
  run.stderr
}

test "a mistake in the setup is explained, and nothing runs" {
  list = `"name":"alpha","says":"malicious","trust":100`
  service = `"name":"alpha","trust":100,"url":"https://alpha.example"`
  quota = `"quota":{"calls":1,"per_seconds":60}`
  files: [(Str, [u8])] = [("setup/good.txt", "a.test\n"), ("setup/bad.txt", "a.test\nb test\n")]
  scenarios.run(main, autostart: false, files: files, () => {
    start = `{"internal":["corp.test"],`
    expect complaint(start + `"services":[{` + "{service},{quota}}]}") == ""
    for (config, expected) in [
      (`{}`, "internal"),
      (`{"internal":["two words"]}`, "isn't a domain or a network"),
      (start + `"list":[]}`, "list"),
      (start + `"lists":[{` + list + `,"file":"bad.txt"}]}`, "bad.txt:2: not an indicator"),
      (start + `"lists":[{` + list + `,"file":"gone.txt"}]}`, "no such file"),
      (start + `"lists":[{` + list + `,"file":"../good.txt"}]}`, "isn't inside the setup folder"),
      (
        start + `"services":[{` + "{service},{quota}},\{{service},{quota}}]}",
        "two sources are named alpha",
      ),
      (
        start + `"services":[{` + "{service},{quota}," + `"reserved_for_urgent":1}]}`,
        "isn't allowed here",
      ),
      (
        start
          + `"services":[{`
          + service
          + `,"quota":{"calls":1,"per_seconds":1,"reserved_for_urgent":2}}]}`,
        "reserves more calls than it has",
      ),
      (
        start + `"services":[{` + service.replace("https", "ftp") + ",{quota}}]}",
        "alpha: url isn't",
      ),
    ] {
      expect complaint(config).contains(expected)
    }
  })
}
