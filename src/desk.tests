import random
import ./text/extraction
import ./quotas { Limit, Priority, Quota }

const start = MonotonicTime.distant_past() + 24h
const memory = 10m
const plenty = Limit { calls: 100, per_seconds: 1h }

// A desk, with the calls that it has under way and all that it has said.
unique type Bench { desk: Desk, running: List<Call> = [], said: List<Message> = [] }

fn Bench.new(services: [Profile]) -> Bench {
  gate = Gate.new([:name("corp.test")], services.map(service => Quota.new(service.quota, [])))
  Bench { desk: Desk([], services, gate, memory, start) }
}

fn service(name: Str, trust: verdicts.Trust, quota: Limit = plenty) -> Profile {
  Profile { name, trust, quota }
}

fn Bench.add(
  edit self,
  id: Str,
  text: Str,
  priority: Priority = :routine,
  time_allowed: Duration = 1m,
  follow_for: Duration? = none,
  has_parents: Bool = false,
) {
  found = extraction.extract(text)
  @desk.accept(Case {
    id,
    priority,
    time_allowed,
    indicators: if has_parents { parents.add_to(found) } else { found },
    has_unread_link: false,
    follow_for,
    parents: if has_parents { parents.origins(found) } else { Map() },
  })
}

// Returns the calls that this step started, such as "alpha a.test, beta b.test".
fn Bench.step(edit self) -> Text {
  Actions { calls, messages, .. } = take @desk.step()
  started = calls.map(call => @label(call)).join(", ")
  @running.append(calls)
  @said.append(messages)
  started
}

fn Bench.label(self, call: Call) -> Text {
  "{@desk.services[call.permit.service].name} {call.permit.indicator.value}"
}

fn Bench.reply(edit self, to: Str, reply: Reply) -> Text {
  call = @running.remove(@running.find_where(call => @label(call) == to) else panic("no such call"))
  @desk.record(CallResult { inquiry: call.inquiry, service: call.permit.service, reply })
  @step()
}

// Steps only when the desk asks to, as the worker does.
fn Bench.wait(edit self, time: Duration) -> Text {
  end = @desk.now + time
  var started = List<Text>()
  while @desk.next_step_at() is some(next) and next <= end {
    @desk.advance(next)
    started.push(@step())
  }

  @desk.advance(end)
  started.filter(calls => not calls.is_empty()).join(", ")
}

// Returns what has been said since the last call, such as "C-1 unknown (timed_out)".
fn Bench.news(edit self) -> Text {
  replace(edit @said, [])
    .map(message => match message {
      :report(report) => "{report.case} {report.verdict} ({evidence_of(report.indicators)})"
      :supplement(late) => "{late.case} now {late.verdict}: {late.indicator.value} was {late.was}"
      :summary(summary) => {
        ended = summary.ended else panic("a summary says why")
        "{summary.case} {ended}: {summary.verdict} ({evidence_of(summary.indicators)})"
      }
      :rejection(_) => panic("a desk rejects nothing")
    })
    .join(", ")
}

fn evidence_of(findings: [reports.Finding]) -> Text {
  findings
    .flat_map(finding => finding.evidence.map(each => each.why?.name else each.says.name))
    .join(" ")
}

test "cases share a lookup, while it runs and afterward" {
  var bench = Bench([service("alpha", 100)])
  bench.add("C-1", "a.test")
  expect bench.step() == "alpha a.test"
  bench.add("C-2", "A[.]test")
  expect bench.step() == "" and bench.reply("alpha a.test", :answer(:harmless)) == ""
  bench.add("C-3", "a.test")
  expect bench.step() == "" and bench.desk.is_idle()
  expect bench.news() == "C-1 harmless (harmless), C-2 harmless (harmless), C-3 harmless (harmless)"
}

test "a case is reported as soon as more answers couldn't change it" {
  var bench = Bench([service("alpha", 200), service("beta", 50)])
  bench.add("C-1", "a.test db.corp.test")
  bench.add("empty", "nothing here")
  expect bench.step() == "alpha a.test" and bench.news() == "empty unknown ()"
  expect bench.reply("alpha a.test", :answer(:malicious)) == ""
  expect bench.news() == "C-1 malicious (malicious not_needed withheld withheld)"
}

test "at its deadline a case gets what's known, and no more calls start" {
  var bench = Bench([service("alpha", 200), service("beta", 100)])
  bench.add("C-1", "a.test")
  expect bench.step() == "alpha a.test" and bench.wait(30s) == "beta a.test"
  expect bench.reply("beta a.test", :answer(:harmless)) + bench.wait(30s - 1us) + bench.news() == ""
  expect bench.wait(1us) == "" and bench.news() == "C-1 unknown (pending harmless)"
  expect bench.reply("alpha a.test", :timed_out) + bench.wait(1h) == "" and bench.desk.is_idle()
}

test "a scarce quota goes to the urgent case, and then to what most cases need" {
  var bench = Bench([service("alpha", 100, Limit { calls: 2, per_seconds: 1h })])
  bench.add("C-1", "lone.test common.test")
  bench.add("C-2", "common.test")
  bench.add("C-3", "urgent.test", :urgent)
  expect bench.step() == "alpha urgent.test, alpha common.test"
}

test "a routine case leaves the reserve alone, and turns to the next service" {
  reserved = Limit { calls: 1, per_seconds: 1h, reserved_for_urgent: 1 }
  var bench = Bench([service("alpha", 200, reserved), service("beta", 100)])
  bench.add("routine", "a.test")
  expect bench.step() == "beta a.test"
  expect bench.reply("beta a.test", :answer(:harmless)) + bench.wait(1m) == ""
  expect bench.news() == "routine unknown (quota_exhausted harmless)"
  bench.add("urgent", "a.test", :urgent)
  expect bench.step() == "alpha a.test"
}

test "retries use up the quota, and go on when it refills" {
  var bench = Bench([service("alpha", 100, Limit { calls: 2, per_seconds: 20s })])
  bench.add("C-1", "a.test")
  expect bench.step() == "alpha a.test"
  expect bench.reply("alpha a.test", :timed_out) == "" and bench.wait(1s) == "alpha a.test"
  expect bench.reply("alpha a.test", :timed_out) + bench.wait(18s) == ""
  expect bench.wait(1s) == "alpha a.test" and bench.reply("alpha a.test", :timed_out) == ""
  expect bench.news() == "C-1 unknown (timed_out)"
}

test "a name that's marked while it waits for a busy service is never sent" {
  var bench = Bench([Profile { ..service("alpha", 100), max_parallel: 1 }])
  bench.add("C-1", "a.test mail.partner.test")
  expect bench.step() == "alpha a.test"
  bench.desk.mark(:name("partner.test"))
  expect bench.reply("alpha a.test", :answer(:harmless)) == ""
  expect bench.news() == "C-1 unknown (harmless withheld)"
}

test "a late answer brings a supplement only if it changes a verdict" {
  var bench = Bench([service("alpha", 100)])
  bench.add("hasty", "a.test b.test", time_allowed: 1s)
  bench.add("patient", "a.test")
  expect bench.step() == "alpha a.test, alpha b.test" and bench.wait(2s) == ""
  expect bench.news() == "hasty unknown (pending pending)"
  expect bench.reply("alpha b.test", :answer(:unknown)) + bench.news() == ""
  expect bench.reply("alpha a.test", :answer(:malicious)) == ""
  expect bench.news() == "hasty now malicious: a.test was unknown, patient malicious (malicious)"
}

test "an urgent case's lookup brings a supplement to a routine one that had no quota" {
  reserved = Limit { calls: 1, per_seconds: 1h, reserved_for_urgent: 1 }
  var bench = Bench([service("alpha", 100, reserved)])
  bench.add("routine", "a.test")
  expect bench.step() + bench.wait(5m) == "" and bench.news() == "routine unknown (quota_exhausted)"
  bench.add("urgent", "a.test", :urgent)
  expect bench.step() == "alpha a.test" and bench.reply("alpha a.test", :answer(:harmless)) == ""
  expect bench.news() == "routine now harmless: a.test was unknown, urgent harmless (harmless)"
}

test "an old answer isn't reused, however often it's needed" {
  var bench = Bench([service("alpha", 100)])
  bench.add("C-1", "a.test")
  expect bench.step() == "alpha a.test" and bench.reply("alpha a.test", :answer(:harmless)) == ""
  expect bench.wait(memory - 1s) == ""
  bench.add("C-2", "a.test")
  expect bench.step() + bench.wait(1s) == ""
  bench.add("C-3", "a.test")
  expect bench.step() == "alpha a.test"
}

test "a case is followed until its last call ends, and then forgotten" {
  var bench = Bench([service("alpha", 100)])
  bench.add("C-1", "a.test")
  expect bench.step() == "alpha a.test" and bench.wait(1h) == ""
  expect bench.reply("alpha a.test", :answer(:malicious)) + bench.wait(memory) == ""
  expect bench.news() == "C-1 unknown (pending), C-1 now malicious: a.test was unknown"
  expect bench.desk.remembers_nothing()
}

fn Desk.remembers_nothing(self) -> Bool {
  @files.is_empty()
    and @inquiries.size + @by_indicator.size + @under_way.size == 0
    and @next_step_at() is none
}

test "a service that says it has had too many calls gets none until its pause is over" {
  var bench = Bench([service("alpha", 100)])
  bench.add("C-1", "a.test", time_allowed: 10s)
  expect bench.step() == "alpha a.test" and bench.reply("alpha a.test", :over_quota(30s)) == ""
  bench.add("C-2", "b.test", :urgent)
  expect bench.step() + bench.wait(29s) == "" and bench.wait(1s) == "alpha b.test"
  expect bench.news() == "C-1 unknown (quota_exhausted)"
}

test "a case that's settled by another's arrival shows all that was withheld" {
  var bench = Bench([service("alpha", 100, Limit { calls: 0, per_seconds: 1h })])
  bench.desk.known.push(KnownList.parse("blocked", :malicious, 1000, "b.partner.test"))
  bench.add("C-1", "a.partner.test b.partner.test")
  expect bench.step() + bench.news() == ""
  bench.desk.mark(:name("partner.test"))
  bench.add("C-2", "a.partner.test b.partner.test")
  expect bench.step() == ""
  expect bench.news()
    == "C-1 malicious (withheld malicious withheld), C-2 malicious (withheld malicious withheld)"
}

// ## Follow-ups

const hourly = Limit { calls: 1, per_seconds: 1h }
const only_for_new = Limit { calls: 9, per_seconds: 1h, reserved_for_new: 9 }
const only_for_urgent = Limit { calls: 9, per_seconds: 1h, reserved_for_urgent: 9 }

test "a follow-up spends the quota as it refills, until its verdicts are settled" {
  var bench = Bench([service("alpha", 100, hourly)])
  bench.add("F", "a.test b.test", follow_for: 24h)
  expect bench.step() == "alpha a.test" and bench.reply("alpha a.test", :answer(:harmless)) == ""
  expect bench.wait(59m) == "" and bench.news() == "F unknown (harmless quota_exhausted)"
  expect bench.desk.is_idle() and bench.wait(1m) == "alpha b.test" and not bench.desk.is_idle()
  expect bench.reply("alpha b.test", :answer(:malicious)) + bench.wait(memory) == ""
  expect bench.news()
    == "F now malicious: b.test was unknown, F settled: malicious (harmless malicious)"
  expect bench.desk.remembers_nothing()
}

test "a follow-up that's settled early leaves no timer for the service that it didn't need" {
  var bench = Bench([service("alpha", 200), service("beta", 50, only_for_urgent)])
  bench.add("F", "a.test b.test", follow_for: 24h)
  expect bench.step() + bench.wait(1h) == "alpha a.test, alpha b.test"
  for call in ["alpha a.test", "alpha b.test"] {
    expect bench.reply(call, :answer(:malicious)) + bench.wait(1h) == ""
  }

  expect bench.desk.remembers_nothing()
}

test "a follow-up with nothing to ask ends straight after its report" {
  var bench = Bench([service("alpha", 100)])
  bench.add("F", "db.corp.test", follow_for: 1h)
  bench.add("G", "nothing", follow_for: 1h)
  expect bench.step() == ""
  expect bench.news()
    == "F unknown (withheld), F settled: unknown (withheld), G unknown (), G settled: unknown ()"
}

test "a follow-up's time counts from its report, and a call that's under way outlasts it" {
  var bench = Bench([service("alpha", 100, hourly)])
  bench.add("F", "a.test b.test c.test", follow_for: 1h)
  expect bench.step() == "alpha a.test" and bench.reply("alpha a.test", :answer(:unknown)) == ""
  expect bench.wait(61m - 1us) == "alpha b.test" and not bench.news().contains("expired")
  expect bench.wait(1us) == ""
    and bench.news() == "F expired: unknown (no_record pending quota_exhausted)"
  expect bench.reply("alpha b.test", :answer(:malicious)) + bench.wait(24h) == ""
  expect bench.news() == "F now malicious: b.test was unknown" and bench.desk.remembers_nothing()
}

test "after its summary a case gets supplements for as long as any other" {
  var bench = Bench([service("alpha", 100, only_for_urgent)])
  bench.add("F", "a.test", follow_for: 1s)
  expect bench.step() + bench.wait(memory) == "" and bench.news().contains("F expired")
  bench.add("U", "a.test", :urgent)
  expect bench.step() == "alpha a.test" and bench.reply("alpha a.test", :answer(:harmless)) == ""
  expect bench.news() == "F now harmless: a.test was unknown, U harmless (harmless)"
}

test "an urgent case's follow-up spends no reserved call, even on a retry" {
  var bench = Bench([service("alpha", 100, each(only_for_new, only_for_urgent))])
  bench.add("F", "a.test", :urgent, follow_for: 1h)
  expect bench.step() + bench.wait(1m) == "alpha a.test"
  expect bench.reply("alpha a.test", :timed_out) + bench.wait(1h) == ""
  expect bench.news() == "F unknown (pending), F expired: unknown (quota_exhausted)"
}

test "follow-ups leave a parallel call free for new cases, and wait behind them" {
  var bench = Bench([Profile { ..service("alpha", 100), max_parallel: 2 }])
  bench.add("F", "a.test b.test c.test d.test", :urgent, follow_for: 1h)
  expect bench.step() + bench.wait(1m) == "alpha a.test, alpha b.test"
  expect bench.reply("alpha a.test", :refused) == ""
  expect bench.reply("alpha b.test", :refused) == "alpha c.test"
  bench.add("N", "e.test f.test")
  expect bench.step() == "alpha e.test" and bench.reply("alpha c.test", :refused) == "alpha f.test"
  expect bench.reply("alpha e.test", :refused) == ""
  expect bench.reply("alpha f.test", :refused) == "alpha d.test"
}

test "a new case doesn't pass over a busy service that only follow-ups have no quota for" {
  var bench = Bench([
    Profile { ..service("alpha", 200, only_for_new), max_parallel: 1 },
    service("beta", 50, only_for_urgent),
  ])
  bench.add("F", "a.test b.test", follow_for: 1h)
  expect bench.step() + bench.wait(2m) == "alpha a.test"
  bench.add("U", "b.test", :urgent)
  expect bench.step() == "" and bench.reply("alpha a.test", :answer(:harmless)) == "alpha b.test"
}

test "unfollowing stops every follow-up with that id, and an unreported one after its report" {
  var bench = Bench([service("alpha", 100, only_for_urgent)])
  for id in ["F", "F", "G"] { bench.add(id, "a.test", time_allowed: 1s, follow_for: 1h) }
  bench.add("F", "b.test", follow_for: 1h)
  bench.add("plain", "b.test", time_allowed: 2m)
  expect bench.step() + bench.wait(1s) == "" and bench.news().count("unknown") == 3

  stopped = "F stopped: unknown (quota_exhausted)"
  expect bench.desk.unfollow("F") and not bench.desk.unfollow("plain")
  expect bench.step() == "" and bench.news() == "{stopped}, {stopped}"
  expect bench.wait(1m) == "" and bench.news() == "F unknown (quota_exhausted), {stopped}"
  expect not bench.desk.unfollow("F") and bench.desk.unfollow("G")
}

test "settled comes before expired, and expired before stopped" {
  var bench = Bench([service("alpha", 100)])
  bench.add("F", "a.test", follow_for: 1m)
  bench.add("G", "b.test", follow_for: 1m)
  expect bench.step() + bench.wait(1m) == "alpha a.test, alpha b.test"
  expect bench.news() == "F unknown (pending), G unknown (pending)"
  bench.desk.advance(start + 2m)
  expect bench.desk.unfollow("G") and bench.reply("alpha a.test", :refused) == ""
  expect bench.news() == "G expired: unknown (pending), F settled: unknown (failed)"
}

// F's answer from alpha is too old to reuse, and it waits for beta, whose pause ends in a minute.
fn bench_with_an_old_answer(time_allowed: Duration = 1m) -> Bench {
  var bench = Bench([service("alpha", 90), service("beta", 60)])
  bench.add("F", "a.test", :routine, time_allowed, follow_for: 24h)
  expect bench.step() == "alpha a.test"
  expect bench.reply("alpha a.test", :answer(:malicious)) == "beta a.test"
  expect bench.reply("beta a.test", :over_quota(1h)) + bench.wait(59m) == ""
  bench.said.clear()
  bench
}

const f_is_settled =
  "F now malicious: a.test was suspicious, F settled: malicious (malicious malicious)"

test "a follow-up keeps its old answer, and shares a later case's call for its missing one" {
  var bench = bench_with_an_old_answer()
  bench.add("G", "a.test", time_allowed: each(1s, 1h), follow_for: 1h)
  expect bench.step() == "alpha a.test" and bench.reply("alpha a.test", :answer(:unknown)) == ""
  expect bench.wait(1m) == "beta a.test" and bench.reply("beta a.test", :timed_out) == ""
  expect bench.wait(1s) == "beta a.test" and not bench.news().contains("F")
  expect bench.reply("beta a.test", :answer(:malicious)) + bench.wait(1h) == ""

  news = bench.news()
  expect news.starts_with(f_is_settled)
    and news.ends_with("G settled: suspicious (no_record malicious)")
  expect bench.desk.remembers_nothing()
}

test "a follow-up whose own call hangs takes a later case's answer, and keeps it" {
  var bench = bench_with_an_old_answer()
  expect bench.wait(1m) == "beta a.test"
  hung = bench.running.remove(0)
  bench.add("N", "a.test")
  expect bench.step() == "alpha a.test"
  expect bench.reply("alpha a.test", :answer(:unknown)) == "beta a.test"
  expect bench.reply("beta a.test", :answer(:malicious)) + bench.wait(1h) == ""
  expect bench.news() == "{f_is_settled}, N suspicious (no_record malicious)"

  bench.running.push(hung)
  expect bench.reply("beta a.test", :answer(:harmless)) + bench.wait(1h) + bench.news() == ""
  expect bench.desk.remembers_nothing()
}

test "a follow-up begins by taking an answer that a later case has just had" {
  var bench = bench_with_an_old_answer(time_allowed: 62m)
  expect bench.wait(1m) == "beta a.test"
  _hung = bench.running.remove(0)
  bench.add("N", "a.test")
  expect bench.step() == "alpha a.test"
  expect bench.reply("alpha a.test", :answer(:unknown)) == "beta a.test"
  expect bench.reply("beta a.test", :answer(:malicious)) == "" and not bench.news().contains("F")
  expect bench.wait(2m) == "" and bench.news() == "F suspicious (malicious pending), {f_is_settled}"
}

test "a follow-up with an old answer is withheld once a later case mentions its marked name" {
  var bench = bench_with_an_old_answer()
  bench.add("ahead", "b.test", :urgent)
  expect bench.step() + bench.reply("alpha b.test", :answer(:unknown)) == "alpha b.test"
  bench.desk.mark(:name("a.test"))
  bench.add("N", "a.test")
  expect bench.step() == ""
  expect bench.news() == "N unknown (withheld withheld), F settled: suspicious (malicious withheld)"
}

test "a follow-up that ends when its marked name's turn comes is forgotten in the same step" {
  var bench = Bench([service("alpha", 100, only_for_urgent)])
  bench.add("F", "a.test", follow_for: 24h)
  expect bench.step() + bench.wait(1h) == "" and bench.news() == "F unknown (quota_exhausted)"
  bench.desk.mark(:name("a.test"))
  expect bench.step() == "" and bench.news() == "F settled: unknown (withheld)"
  expect bench.desk.remembers_nothing()
}

// ## Parents

test "cases share a parent's lookup, and its late answer brings each a supplement" {
  var bench = Bench([service("alpha", 100, hourly)])
  bench.add("P", "a.evil.test", has_parents: true)
  bench.add("Q", "b.evil.test", has_parents: true)
  bench.add("plain", "a.evil.test")
  bench.add("named", "evil.test")
  expect bench.step() + bench.wait(1m) == "alpha evil.test" and bench.news().count("unknown") == 4
  expect bench.reply("alpha evil.test", :answer(:malicious)) == ""
  expect bench.news()
    == ["P", "Q", "named"].map(id => "{id} now malicious: evil.test was unknown").join(", ")
}

test "a harmless parent doesn't stop the asking about the name under it" {
  var bench = Bench([service("alpha", 100)])
  bench.add("named", "good.test")
  expect bench.step() + bench.reply("alpha good.test", :answer(:harmless)) == "alpha good.test"
  bench.add("P", "new.good.test", has_parents: true)
  expect bench.step() + bench.reply("alpha new.good.test", :refused) == "alpha new.good.test"
  expect bench.news() == "named harmless (harmless), P unknown (failed harmless)"
}

test "a parent that's cut from a secret is sent only for a case that has it openly" {
  var bench = Bench([service("alpha", 100)])
  bench.desk.mark(:name("deal.merger.test"))
  bench.add("S", "deal.merger.test", follow_for: 1h, has_parents: true)
  expect bench.step() == ""
  expect bench.news() == "S unknown (withheld withheld), S settled: unknown (withheld withheld)"

  bench.add("N", "merger.test")
  expect bench.step() + bench.reply("alpha merger.test", :answer(:malicious)) == "alpha merger.test"
  expect bench.news() == "S now malicious: merger.test was unknown, N malicious (malicious)"
  expect bench.wait(memory) == "" and bench.desk.remembers_nothing()
}

test "a follow-up goes on without a parent that's cut from a secret" {
  var bench = Bench([service("alpha", 100)])
  bench.desk.mark(:name("deal.merger.test"))
  bench.add("S", "deal.merger.test corp.test.evil.test", follow_for: 1h, has_parents: true)
  expect bench.step() + bench.wait(2m) + bench.reply("alpha evil.test", :refused)
    == "alpha evil.test"
  expect bench.news().ends_with("S settled: unknown (withheld withheld withheld failed)")
}

test "a parent isn't sent once the name under it is marked, by a case or by its follow-up" {
  var bench = Bench([Profile { ..service("alpha", 100), max_parallel: 1 }])
  bench.add("S", "a.test deal.merger.test", follow_for: 1h, has_parents: true)
  expect bench.step() + bench.wait(each(0s, 2m)) == "alpha a.test"
  bench.desk.mark(:name("deal.merger.test"))
  expect bench.reply("alpha a.test", :refused) == ""
  expect bench.news().ends_with("S settled: unknown (failed withheld withheld)")
  expect bench.wait(memory) == "" and bench.desk.remembers_nothing()
}

test "an urgent case whose name is marked doesn't get a routine one's call out of the reserve" {
  var bench = Bench([service("alpha", 100, only_for_urgent)])
  bench.add("N", "merger.test", time_allowed: 1s)
  bench.add("S", "deal.merger.test", :urgent, has_parents: true)
  bench.desk.mark(:name("deal.merger.test"))
  expect bench.step() + bench.wait(1s) == ""
  expect bench.news() == "S unknown (withheld withheld), N unknown (quota_exhausted)"
}

// A case of one name, which is p.test or is under it.
data Asker { name: Text, priority: Priority, is_followed: Bool, is_reported: Bool = false }

// Brings the cases up to date with what has been said, and drops those that have had their last
// word.
fn Bench.tell(edit self, edit askers: Map<Text, Asker>, marked: Set<Text>) {
  for message in replace(edit @said, []) {
    (:report(report) | :summary(report)) = message else continue
    edit asker = askers.get(report.case) else panic("a case gets one report and one summary")
    expect asker.is_reported == (message is :summary(_))
    expect marked.has(asker.name) or not evidence_of(report.indicators).contains("withheld")
    asker.is_reported = true
    if message is :summary(_) or not asker.is_followed { askers.swap_remove(report.case) }
  }
}

test "however marks and cases come, each call for a parent is one that an open name may have" (
  seed: u64,
) {
  var rng = random.new(seed), askers = Map<Text, Asker>(), marked = Set<Text>()
  var bench = Bench([
    service("reserved", 90, only_for_urgent),
    Profile { ..service("scarce", 60, Limit { calls: 1, per_seconds: 2m }), max_parallel: 1 },
  ])
  for turn in 0..60 {
    name = ["p.test", "a.p.test", "b.p.test", "c.p.test", "d.p.test", "e.p.test"][rng.below(6)]
    match rng.below(8) {
      0..=2 => {
        asker = Asker { name, priority: Priority.all[rng.below(2)], is_followed: rng.below(2) == 0 }
        follow_for: Duration? = if asker.is_followed { 1h } else { none }
        bench.add("{turn}", name, asker.priority, follow_for: follow_for, has_parents: true)
        askers["{turn}"] = asker
        continue
      }
      3 if name != "p.test" => {
        bench.desk.mark(:name(name))
        marked.add(name)
      }
      4 | 5 if not bench.running.is_empty() => {
        call = bench.running.remove(0)
        reply: Reply = if rng.below(3) == 0 { :answer(:malicious) } else { :timed_out }
        bench.desk.record(CallResult { inquiry: call.inquiry, service: call.permit.service, reply })
      }
      else => bench.desk.advance(bench.desk.now + [2s, 40s, memory][rng.below(3)])
    }

    started = bench.step()
    bench.tell(edit askers, marked)
    open = askers.values().filter(asker => not marked.has(asker.name))
    if started.contains("scarce p.test") { expect not open.is_empty() }
    if started.contains("reserved p.test") {
      expect open.any(asker => asker.priority is :urgent and not asker.is_reported)
    }
  }

  _ = bench.step() + bench.wait(2h)
  bench.tell(edit askers, marked)
  expect askers.is_empty()
}
