// Plays generated stories at a desk, and holds all that it does to the rules in NOTES.md. The
// referee works from its own log, and calls none of the desk's rules.
import ./cases { Case }
import ./desk { Actions, Call, Desk, Outcome }
import ./extraction
import ./gate { Gate }
import ./inquiries { Profile, Reply }
import ./quotas { Limit, Priority, Quota }
import ./verdicts { Opinion, Verdict }

const start = MonotonicTime.distant_past() + 24h
const memory = 1000h  // This is longer than any story.

const services: List<Profile> = [
  Profile {
    name: "alpha",
    trust: 150,
    max_parallel: 1,
    quota: Limit { calls: 3, per_seconds: 20s, reserved_for_urgent: 1 },
  },
  Profile {
    name: "beta",
    trust: 110,
    max_attempts: 2,
    quota: Limit { calls: 4, per_seconds: 1m, reserved_for_urgent: 2 },
  },
  Profile {
    name: "gamma",
    trust: 40,
    delay_seconds: 5s,
    quota: Limit { calls: 2, per_seconds: 5s },
  },
]

table Name      | text: Str {
  a             | "a.test"
  b             | "b.test"
  c             | "c.test"
  under_c       | "mail.c.test"
  internal_host | "db.corp.test"
}

type Seconds = Int where 1 <= it <= 40

type Step =
  | add(Name, Name, Priority, Seconds)
  | answer(call: u8, Opinion)
  | reply(call: u8, Reply)
  | wait(Seconds)
  | mark_c

data Sent {
  service: Int,
  name: Text,
  ended: MonotonicTime? = none,
  answer: Opinion? = none,
  paused_until: MonotonicTime = start,
}

data Submitted {
  names: List<Text>,
  priority: Priority,
  deadline: MonotonicTime,
  told: Map<Text, Verdict>? = none,
}

unique type Referee {
  desk: Desk,
  now: MonotonicTime = start,
  hidden: List<Text> = ["db.corp.test"],
  cases: List<Submitted> = [],
  sent: List<Sent> = [],
  running: List<(Int, Outcome)> = [],  // each with its position in `sent`
}

fn Referee.answer(self, service: Int, name: Str) -> Opinion? {
  @sent.last_where(call => call.service == service and call.name == name)?.answer
}

// The score if every service that hasn't answered were to say `rest`.
fn Referee.score(self, name: Str, rest: Opinion) -> Int {
  var score = 0
  for service, profile in services {
    says = @answer(service, name) else rest
    if says is :malicious { score += profile.trust }
    if says is :harmless { score -= profile.trust }
  }

  score
}

fn Referee.verdict(self, name: Str) -> Verdict {
  if @score(name, :malicious) <= -100 { return :harmless }
  score = @score(name, :unknown)
  if score >= 100 { :malicious } else if score > 0 { :suspicious } else { :unknown }
}

fn Referee.may_call(self, service: Int, name: Str) -> Bool {
  waiting = @cases.filter(case => case.told is none and case.names.has(name))
  quota = services[service].quota
  used = @sent.count(
    call => call.service == service and (call.ended else @now) + quota.per_seconds > @now
  )
  kept = if waiting.any(case => case.priority is :urgent) { 0 } else { quota.reserved_for_urgent }
  is_paused = @sent.any(call => call.service == service and call.paused_until > @now)
  waiting.size > 0 and not is_paused and not @hidden.has(name) and used + kept < quota.calls
}

fn Referee.check_call(edit self, call: Call) {
  (service, name) = (call.permit.service, call.permit.indicator.value)
  expect @may_call(service, name)

  // Nothing is asked twice, or once its verdict is beyond doubt.
  expect @answer(service, name) is none
  expect not @sent.any(
    other => other.service == service and other.name == name and other.ended is none
  )
  expect @score(name, :harmless) < 100 and @score(name, :malicious) > -100

  @running.push((@sent.size, Outcome { inquiry: call.inquiry, service, reply: :refused }))
  @sent.push(Sent { service, name })
  expect @running.count(((_, other)) => other.service == service) <= services[service].max_parallel
}

fn Referee.step(edit self) {
  Actions { calls, messages } = take @desk.step()
  for message in messages {
    match message {
      :report(report) => {
        edit case = @cases[report.case.to_int() else panic("an id is a position")]
        expect case.told is none and @now <= case.deadline
        case.told = Map.of(report.indicators, each => (copy each.value, each.verdict))
      }
      :supplement(late) => {
        edit case = @cases[late.case.to_int() else panic("an id is a position")]
        edit told = case.told else panic("a supplement comes after its report")
        expect told.get(late.indicator.value) == late.was and late.was != late.indicator.verdict
        told[late.indicator.value] = late.indicator.verdict
      }
      :rejection(_) => panic("a desk rejects nothing")
    }
  }

  for call in calls { @check_call(call) }
  for case in @cases { @check_case(case) }
}

fn Referee.check_case(self, case: Submitted) {
  for name in case.names {
    if case.told is some(told) {
      expect told.get(name) == @verdict(name)
    } else if @running.is_empty() and not @sent.any(call => call.name == name) {
      // The desk doesn't sit idle while it could make a first call.
      for service in 0..services.size { expect not @may_call(service, name) }
    }
  }

  expect case.told is not none or @now < case.deadline
}

fn Referee.wait(edit self, time: Duration) {
  end = @now + time
  while @now < end {
    @now = min(@desk.next_step_at() else end, end)
    @desk.advance(@now)
    @step()
  }
}

fn Referee.reply(edit self, choice: u8, reply: Reply) {
  if @running.is_empty() { return }

  (position, outcome) = @running.remove(Int(choice) % @running.size)
  @sent[position].ended = @now
  if reply is :answer(opinion) { @sent[position].answer = opinion }
  if reply is :over_quota(pause) { @sent[position].paused_until = @now + pause }
  @desk.record(Outcome { ..outcome, reply })
}

fn Referee.play(edit self, step: Step) {
  match step {
    :add(first, second, priority, seconds) => {
      indicators = extraction.extract("{first.text} {second.text}")
      names = indicators.map(indicator => indicator.value)
      @desk.accept(Case { id: "{@cases.size}", priority, time_allowed: 1s * seconds, indicators })
      @cases.push(Submitted { names, priority, deadline: @now + 1s * seconds })
    }
    :answer(choice, opinion) => @reply(choice, :answer(opinion))
    :reply(choice, reply) => @reply(choice, reply)
    :wait(seconds) => @wait(1s * seconds)
    :mark_c => {
      @desk.mark(:name("c.test"))
      @hidden += ["c.test", "mail.c.test"]
    }
  }

  @step()
}

test "every story keeps the rules" (steps: List<Step>) {
  gate = Gate.new([:name("corp.test")], services.map(service => Quota.new(service.quota, [])))
  var referee = Referee { desk: Desk([], services, gate, memory, start) }
  for step in steps { referee.play(step) }

  referee.wait(40s)
  while not referee.running.is_empty() { referee.play(:answer(0, :malicious)) }
  expect referee.desk.is_idle() and referee.cases.all(case => case.told is not none)

  referee.wait(memory)
  expect referee.desk.next_step_at() is none
}
