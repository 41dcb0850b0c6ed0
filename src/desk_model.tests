// Plays generated stories at a desk, and holds all that it does to the rules in NOTES.md. The
// referee works from its own log, and calls none of the desk's rules.
import random
import ./cases { Case }
import ./desk { Actions, Call, Desk, Outcome }
import ./gate { Gate }
import ./indicators { Indicator, Kind }
import ./inquiries { Profile, Reply }
import ./lists { KnownList }
import ./quotas { Limit, Priority, Quota }
import ./reports { Evidence, Finding, Message }
import ./secrecy
import ./verdicts { Opinion, Verdict }

// ## The world

const start = MonotonicTime.distant_past() + 24h
const memory = 1000h  // This is longer than any story.

const services: List<Profile> = [
  Profile {
    name: "alpha",
    trust: 150,
    max_parallel: 1,
    quota: Limit { calls: 3, per_seconds: 20s, reserved_for_urgent: 1 },
  },
  Profile {
    name: "beta",
    kinds: [:address, :domain],
    trust: 110,
    max_attempts: 2,
    quota: Limit { calls: 4, per_seconds: 1m, reserved_for_urgent: 2 },
  },
  Profile {
    name: "gamma",
    trust: 40,
    delay_seconds: 5s,
    quota: Limit { calls: 2, per_seconds: 5s },
  },
]

table Roster | says: Opinion | trust: verdicts.Trust | entries: Str {
  blocked    | :malicious    | 120                   | "bad.test\n*.c.test\n198.51.100.0/25"
  allowed    | :harmless     | 400                   | "good.test\n*.corp.test\nmail.c.test"
}

// The first two are in force from the start.
table Secret | text: Str {
  internal   | "corp.test"
  private    | "10.0.0.0/8"
  domain     | "c.test"
  word       | "Bluebird"
  network    | "198.51.100.0/24"
  hash       | "44D88612FEA8A8F36DE82E1278ABB02F"
}

table Name      | text: Str                          | kind: Kind | is_blocked: Bool | is_allowed: Bool | secret: Secret? {
  a             | "a.test"                           | :domain    | false            | false            | none
  b             | "b.test"                           | :domain    | false            | false            | none
  c             | "c.test"                           | :domain    | false            | false            | :domain
  under_c       | "mail.c.test"                      | :domain    | true             | true             | :domain
  internal_host | "db.corp.test"                     | :domain    | false            | true             | :internal
  bad           | "bad.test"                         | :domain    | true             | false            | none
  good          | "good.test"                        | :domain    | false            | true             | none
  project       | "bluebird-x.test"                  | :domain    | false            | false            | :word
  address       | "198.51.100.7"                     | :address   | true             | false            | :network
  private       | "10.0.0.5"                         | :address   | false            | false            | :private
  hash          | "44d88612fea8a8f36de82e1278abb02f" | :hash      | false            | false            | :hash
}

fn Name.rosters(self) -> List<Roster> {
  Roster.all.filter(roster => if roster is :blocked { @is_blocked } else { @is_allowed })
}

fn Name.written(text: Str) -> Name {
  Name.all.first_where(name => name.text == text) else panic("no case has that name")
}

type Seconds = Int where 1 <= it <= 40

type Step =
  | add(Name, Name, Priority, Seconds)
  | answer(call: u8, Opinion)
  | reply(call: u8, Reply)
  | wait(Seconds)
  | mark(Secret)

// ## What the referee knows

data Sent {
  service: Int,
  name: Name,
  ended: MonotonicTime? = none,
  answer: Opinion? = none,
  paused_until: MonotonicTime = start,
}

data Submitted {
  names: List<Name>,
  priority: Priority,
  deadline: MonotonicTime,
  told: Map<Name, Verdict>? = none,
}

unique type Referee {
  desk: Desk,
  now: MonotonicTime = start,
  secrets: List<Secret> = [:internal, :private],
  cases: List<Submitted> = [],
  sent: List<Sent> = [],
  running: List<(Int, Outcome)> = [],  // each with its position in `sent`
}

fn Referee.new() -> Referee {
  known = Roster.all.map(roster => {
    KnownList.parse(roster.name, roster.says, roster.trust, roster.entries) catch _ {
      panic("the list is valid")
    }
  })

  gate = Gate.new([:name("corp.test")], services.map(service => Quota.new(service.quota, [])))
  Referee { desk: Desk(known, services, gate, memory, start) }
}

fn Referee.is_hidden(self, name: Name) -> Bool {
  name.secret is some(secret) and @secrets.has(secret)
}

fn Referee.answer(self, service: Int, name: Name) -> Opinion? {
  @sent.last_where(call => call.service == service and call.name == name)?.answer
}

fn weight(says: Opinion, trust: Int) -> Int {
  match says {
    :malicious => trust
    :harmless => -trust
    :unknown => 0
  }
}

// The score if every service that hasn't answered were to say `rest`.
fn Referee.score(self, name: Name, rest: Opinion) -> Int {
  var score = name.rosters().sum(roster => weight(roster.says, roster.trust))
  for service, profile in services {
    if profile.kinds.has(name.kind) {
      score += weight(@answer(service, name) else rest, profile.trust)
    }
  }

  score
}

fn Referee.verdict(self, name: Name) -> Verdict {
  if @score(name, :malicious) <= -100 { return :harmless }
  score = @score(name, :unknown)
  if score >= 100 { :malicious } else if score > 0 { :suspicious } else { :unknown }
}

fn Referee.case_verdict(self, case: Submitted) -> Verdict {
  case.names.map(name => @verdict(name)).max_by(verdict => Int(verdict)) else :unknown
}

fn Referee.is_beyond_doubt(self, name: Name) -> Bool {
  @score(name, :harmless) >= 100 or @score(name, :malicious) <= -100
}

fn Referee.may_call(self, service: Int, name: Name) -> Bool {
  waiting = @cases.filter(case => case.told is none and case.names.has(name))
  quota = services[service].quota
  used = @sent.count(
    call => call.service == service and (call.ended else @now) + quota.per_seconds > @now
  )
  kept = if waiting.any(case => case.priority is :urgent) { 0 } else { quota.reserved_for_urgent }
  is_paused = @sent.any(call => call.service == service and call.paused_until > @now)
  waiting.size > 0
    and services[service].kinds.has(name.kind)
    and not is_paused
    and not @is_hidden(name)
    and used + kept < quota.calls
}

// ## The calls

fn Referee.check_call(edit self, call: Call) {
  (service, name) = (call.permit.service, Name.written(call.permit.indicator.value))
  expect @may_call(service, name)

  // Nothing is asked twice, or once its verdict is beyond doubt.
  expect @answer(service, name) is none
  expect not @sent.any(
    other => other.service == service and other.name == name and other.ended is none
  )
  expect not @is_beyond_doubt(name)

  @running.push((@sent.size, Outcome { inquiry: call.inquiry, service, reply: :refused }))
  @sent.push(Sent { service, name })
  expect @running.count(((_, other)) => other.service == service) <= services[service].max_parallel
}

// ## The reports

fn Referee.check_message(edit self, message: Message) {
  match message {
    :report(report) => {
      number = report.case.to_int() else panic("an id is a position")
      case = @cases[number]
      expect case.told is none and @now <= case.deadline
      expect report.verdict == @case_verdict(case)
      expect report.indicators.map(finding => Name.written(finding.value)) == case.names
      for finding in report.indicators { @check_finding(finding) }
      @cases[number].told =
        Map.of(report.indicators, each => (Name.written(each.value), each.verdict))
    }
    :supplement(late) => {
      number = late.case.to_int() else panic("an id is a position")
      expect late.verdict == @case_verdict(@cases[number])
      @check_finding(late.indicator)

      name = Name.written(late.indicator.value)
      edit told = @cases[number].told else panic("a supplement comes after its report")
      expect told.get(name) == late.was and late.was != late.indicator.verdict
      told[name] = late.indicator.verdict
    }
    :rejection(_) => panic("a desk rejects nothing")
  }
}

// The evidence has each list that has the name, and then each service that takes its kind.
fn Referee.check_finding(self, finding: Finding) {
  name = Name.written(finding.value)
  expect finding.kind == name.kind and finding.verdict == @verdict(name)

  var expected = name.rosters().map(roster => (copy roster.name, roster.says))
  for service, profile in services {
    if profile.kinds.has(name.kind) {
      expected.push((profile.name, @answer(service, name) else :unknown))
    }
  }

  expect finding.evidence.map(each => (copy each.source, each.says)) == expected
  expect finding.evidence.all(each => (each.why is not none) == (each.says is :unknown))
}

fn Referee.check_case(self, case: Submitted) {
  for name in case.names {
    if case.told is some(told) {
      expect told.get(name) == @verdict(name)
    } else if @running.is_empty() and not @sent.any(call => call.name == name) {
      // The desk doesn't sit idle while it could make a first call that's needed.
      for service in 0..services.size {
        expect @is_beyond_doubt(name) or not @may_call(service, name)
      }
    }
  }

  expect case.told is not none or @now < case.deadline
}

// ## Playing a story

fn Referee.step(edit self) {
  Actions { calls, messages } = take @desk.step()
  for message in messages { @check_message(message) }
  for call in calls { @check_call(call) }
  for case in @cases { @check_case(case) }
}

fn Referee.add(edit self, names: [Name], priority: Priority, time_allowed: Duration) {
  indicators = names.map(name => Indicator.parse(name.text) else panic("the name is valid"))
  @desk.accept(Case { id: "{@cases.size}", priority, time_allowed, indicators })
  @cases.push(Submitted { names, priority, deadline: @now + time_allowed })
}

fn Referee.wait(edit self, time: Duration) {
  end = @now + time
  while @now < end {
    @now = min(@desk.next_step_at() else end, end)
    @desk.advance(@now)
    @step()
  }
}

fn Referee.reply(edit self, choice: u8, reply: Reply) {
  if @running.is_empty() { return }

  (position, outcome) = @running.remove(Int(choice) % @running.size)
  @sent[position].ended = @now
  if reply is :answer(opinion) { @sent[position].answer = opinion }
  if reply is :over_quota(pause) { @sent[position].paused_until = @now + pause }
  @desk.record(Outcome { ..outcome, reply })
}

fn Referee.play(edit self, step: Step) {
  match step {
    :add(first, second, priority, seconds) =>
      @add(Set.of([first, second]).keys(), priority, 1s * seconds)
    :answer(choice, opinion) => @reply(choice, :answer(opinion))
    :reply(choice, reply) => @reply(choice, reply)
    :wait(seconds) => @wait(1s * seconds)
    :mark(secret) => {
      for mark in secrecy.parse_marks(secret.text) else [] { @desk.mark(mark) }
      @secrets.push(secret)
    }
  }

  @step()
}

fn play_story(steps: [Step]) {
  var referee = Referee()
  for step in steps { referee.play(step) }

  referee.wait(40s)
  while not referee.running.is_empty() { referee.play(:answer(0, :malicious)) }
  expect referee.desk.is_idle() and referee.cases.all(case => case.told is not none)

  referee.wait(memory)
  expect referee.desk.next_step_at() is none
}

test "every story keeps the rules" (steps: List<Step>) { play_story(steps) }

fn one_of<T: Copy>(edit rng: random.Rng, choices: [T]) -> T { choices[rng.below(choices.size)] }

fn draw_seconds(edit rng: random.Rng, most: Int) -> Seconds { Seconds(1 + rng.below(most)) }

// Generated lists are short and full of marks, so they seldom have lookups compete for a call.
test "a long and busy story keeps the rules" (seed: u64) {
  var rng = random.new(seed), steps = List<Step>()
  names = Name.all.filter(_ => rng.below(2) == 0) + [Name.a]
  failures: List<Reply> = [:timed_out, :unavailable, :refused, :over_quota(8s)]
  for _ in 0..80 {
    call = u8(rng.below(256))
    steps.push(match rng.below(40) {
      0..=11 => :add(
        one_of(edit rng, names),
        one_of(edit rng, names),
        if rng.below(4) == 0 { :urgent } else { :routine },
        draw_seconds(edit rng, 40),
      )
      12..=18 => :answer(call, one_of(edit rng, Opinion.all))
      19..=27 => :reply(call, one_of(edit rng, failures))
      28..=35 => :wait(draw_seconds(edit rng, 4))
      36..=38 => :wait(draw_seconds(edit rng, 40))
      else => :mark(one_of(edit rng, Secret.all))
    })
  }

  play_story(steps)
}
