// Spells out the lines that a run should write, so that a test can check every byte. It doesn't use
// the worker's own types.
import json
import ./harness { output_of }

pub fn check_run(input: [Text], output: [Text], exit_code: Int = 0) {
  expect output_of(input.join(""), exit_code) == output.map(line => "{line}\n").join("")
}

fn object(members: Str) -> Text { "\{{members.replace("'", "\"")}}" }

// ## Messages

pub const unread = ",'unread_link':true"

pub fn report(case: Str, findings: [Text], verdict: Str = "unknown", more: Str = "") -> Text {
  object(
    "'type':'report','case':'{case}','verdict':'{verdict}','indicators':[{findings.join(",")}]{more}"
  )
}

pub fn summary(
  case: Str,
  ended: Str,
  findings: [Text],
  verdict: Str = "unknown",
  more: Str = "",
) -> Text {
  object(
    "'type':'summary','case':'{case}','ended':'{ended}','verdict':'{verdict}',"
      + "'indicators':[{findings.join(",")}]{more}"
  )
}

pub fn supplement(case: Str, verdict: Str, indicator: Str) -> Text {
  object(
    "'type':'supplement','case':'{case}','verdict':'{verdict}',"
      + "'was':'unknown','indicator':{indicator}"
  )
}

pub fn rejection(line: Int, case: Str, reason: Str) -> Text {
  `{"type":"rejection",` + "\"line\":{line},\"case\":\"{case}\",\"reason\":{json.quote(reason)}}"
}

// ## Indicators

pub fn finding(value: Str, verdict: Str, evidence: [Text], kind: Str = "domain") -> Text {
  object(
    "'kind':'{kind}','value':'{value}','verdict':'{verdict}','evidence':[{evidence.join(",")}]"
  )
}

pub fn opinion(source: Str, says: Str) -> Text { object("'source':'{source}','says':'{says}'") }

// The rest are for a setup that has the harness's `unreachable` service.
fn silence(why: Str) -> Text { object("'source':'rep','says':'unknown','why':'{why}'") }

pub fn unknown(value: Str, why: Str = "quota_exhausted", kind: Str = "domain") -> Text {
  finding(value, "unknown", [silence(why)], kind)
}

pub fn withheld(value: Str) -> Text { unknown(value, "withheld") }

pub fn known(value: Str) -> Text {
  finding(value, "harmless", [opinion("known", "harmless"), silence("not_needed")])
}

pub fn blocked(value: Str, why: Str = "not_needed") -> Text {
  finding(value, "malicious", [opinion("blocked", "malicious"), silence(why)])
}
