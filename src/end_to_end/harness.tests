// Runs the real main on a simulated machine, for the tests in this folder.
import json { Json }
import server/scenarios { peer_address, run_command, write_file }
import ../main
import ../reports

// ## The setup

// By default no call can be made, so `quota_exhausted` shows what would have been sent.
pub data Setup {
  internal: List<Text> = ["corp.example"],
  lists: List<ListFile> = [],
  services: List<Service> = [unreachable],
  remember_seconds: Int? = none,
}

pub data ListFile { name: Text, says: Text, entries: Text, trust: Int = 1000 }

// A setting that's none is left out of the config, so it gets the worker's own default.
pub data Service is Json {
  name: Text,
  url: Text? = none,  // By default it's the test's fake with this name.
  quota: Quota,
  trust: Int = 100,
  kinds: List<Text>? = none,
  token_file: Text? = none,
  delay_seconds: F64? = none,
  timeout_seconds: Int? = none,
  max_attempts: Int? = none,
}

pub data Quota {
  calls: Int,
  per_seconds: Int = 86400,
  reserved_for_urgent: Int? = none,
  reserved_for_new: Int? = none,
}

// If it's given a quota, each of its lookups fails after one call.
pub const unreachable = Service {
  name: "rep",
  url: "http://127.0.0.1:9/rep",
  quota: Quota { calls: 0 },
  max_attempts: 1,
}

pub fn Setup.with_quota(self, quota: Quota) -> Setup {
  Setup { ..self, services: @services.map(service => Service { ..service, quota }) }
}

// Every service that has a token file has this in it.
pub const token = "placeholder"

pub fn harmless_list(entries: Str) -> ListFile {
  ListFile { name: "known", says: "harmless", entries }
}

pub fn malicious_list(entries: Str) -> ListFile {
  ListFile { name: "blocked", says: "malicious", entries }
}

pub const bad_hash = "e3b0c44298fc1c149afbf4c8996fb92427ae41e4649b934ca495991b7852b855"

pub const two_lists = Setup {
  lists: [
    harmless_list("good.example\n"),
    malicious_list("blocked.example\nevil.example\n203.0.113.9\n{bad_hash}\n"),
  ],
}

data Config is Json {
  internal: List<Text>,
  lists: List<ListEntry>,
  services: List<Service>,
  remember_seconds: Int?,
}

data ListEntry { name: Text, file: Text, says: Text, trust: Int }

// Writes the setup folder, for the next run to read.
pub fn set_up(setup: Setup) {
  var lists = List<ListEntry>()
  for list in setup.lists {
    file = "{list.name}.txt"
    write_file("setup/{file}", list.entries)
    lists.push(ListEntry { name: list.name, file, says: list.says, trust: list.trust })
  }

  var services = setup.services
  for edit service in services {
    if service.url is none { service.url = peer_address(service.name) }
    if service.token_file is some(file) { write_file("setup/{file}", "{token}\n") }
  }

  config = Config {
    internal: setup.internal,
    lists,
    services,
    remember_seconds: setup.remember_seconds,
  }

  write_file("setup/config.json", json.encode(config))
}

pub fn with_setup(setup: Setup, scene: fn()) {
  scenarios.run(main.main, autostart: false, () => {
    set_up(setup)
    scene()
  })
}

// ## The input

// `more` has any other fields, each after a comma, like those below.
pub fn case_line(id: Str, text: Str, seconds: F64 = 60, more: Str = "") -> Text {
  "\{\"id\":{json.quote(id)},\"deadline_seconds\":{seconds},\"text\":{json.quote(text)}{more}}\n"
}

pub const urgent = `,"priority":"urgent"`
pub const confidential = `,"confidential":true`
pub const for_a_day = `,"follow_seconds":86400`
pub const with_parents = `,"parents":true`

pub fn unfollow_line(id: Str) -> Text { "\{\"unfollow\":{json.quote(id)}}\n" }

// ## Running the worker

pub const command = "--setup setup --state state"

pub fn output_of(input: Str, exit_code: Int = 0) -> Text {
  run = run_command(command, input: input)
  expect run.exit_code == exit_code
  run.stdout
}

pub fn news(input: Str = "") -> List<Text> { digest(output_of(input)) }

pub fn fate_of(text: Str, more: Str = "") -> Text {
  [fate] = fates(output_of(case_line("C", text, more: more))) else panic("a case gets one report")
  fate
}

// ## The output

pub fn messages_in(output: Str) -> List<reports.Message> {
  output.lines()
    .map(line => json.decode<reports.Message>(line) catch e { panic("bad output: {e}") })
}

// Returns the gist of each message, such as "C-1 now malicious".
pub fn digest(output: Str) -> List<Text> {
  messages_in(output).map(message => match message {
    :report(report) => "{report.case} {report.verdict}"
    :supplement(late) => "{late.case} now {late.verdict}"
    :summary(summary) =>
      "{summary.case} {summary.ended else panic("it says why")} {summary.verdict}"
    :rejection(rejected) => "line {rejected.line} rejected"
  })
}

// Returns each report's verdict and indicators, such as "unknown: a.example, 10.0.0.5 withheld". A
// bare indicator would have been sent if the service had quota, and any other has the reason why
// not.
pub fn fates(output: Str) -> List<Text> {
  messages_in(output).map(message => {
    :report(report) = message else panic("only reports are expected")
    listed = report.indicators.map(each => {
      why = each.evidence.last()?.why else panic("the service gives no answer")
      if why is :quota_exhausted { copy each.value } else { "{each.value} {why}" }
    })

    "{report.verdict}: {listed.join(", ")}"
  })
}
