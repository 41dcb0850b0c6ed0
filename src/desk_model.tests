// Plays generated stories at a desk, and holds all that it does to the rules in NOTES.md. The
// referee works from its own log, and calls none of the desk's rules.
import json
import random
import ./archive { Archive }
import ./cases { Case }
import ./desk { Actions, Call, CallResult, Desk }
import ./gate { Gate }
import ./indicators { Indicator, Kind }
import ./inquiries { Profile, Reply }
import ./lists { KnownList }
import ./parents
import ./quotas { Limit, Priority, Quota }
import ./reports { Ending, Evidence, Finding, Message, Reason, Report, Supplement }
import ./secrecy
import ./verdicts { Opinion, Verdict }

// ## The world

const start = MonotonicTime.distant_past() + 24h

// How long an answer is reused. The longest outlasts any story.
table Memory | time: Duration {
  short      | 5s
  medium     | 70s
  long       | 1000h
}

const services: List<Profile> = [
  Profile {
    name: "alpha",
    trust: 150,
    max_parallel: 1,
    quota: Limit { calls: 3, per_seconds: 20s, reserved_for_urgent: 1 },
  },
  Profile {
    name: "beta",
    kinds: [:address, :domain],
    trust: 110,
    max_attempts: 2,
    quota: Limit { calls: 4, per_seconds: 1m, reserved_for_urgent: 2, reserved_for_new: 1 },
  },
  Profile {
    name: "gamma",
    trust: 40,
    delay_seconds: 5s,
    max_parallel: 2,
    quota: Limit { calls: 2, per_seconds: 5s },
  },
]

table Roster | says: Opinion | trust: verdicts.Trust | entries: Str {
  blocked    | :malicious    | 120                   | "bad.test\n*.c.test\n198.51.100.0/25"
  allowed    | :harmless     | 400                   | "good.test\n*.corp.test\nmail.c.test"
}

// The first three are in force from the start.
table Secret | text: Str {
  internal   | "corp.test"
  private    | "10.0.0.0/8"
  lab        | "lab.a.test"
  domain     | "c.test"
  word       | "Bluebird"
  network    | "198.51.100.0/24"
  hash       | "44D88612FEA8A8F36DE82E1278ABB02F"
}

table Name      | text: Str                          | kind: Kind | is_blocked: Bool | is_allowed: Bool | secret: Secret? {
  a             | "a.test"                           | :domain    | false            | false            | none
  b             | "b.test"                           | :domain    | false            | false            | none
  c             | "c.test"                           | :domain    | false            | false            | :domain
  under_c       | "mail.c.test"                      | :domain    | true             | true             | :domain
  internal_host | "db.corp.test"                     | :domain    | false            | true             | :internal
  internal      | "corp.test"                        | :domain    | false            | false            | :internal
  under_a       | "www.a.test"                       | :domain    | false            | false            | none
  lab           | "lab.a.test"                       | :domain    | false            | false            | :lab
  under_good    | "new.good.test"                    | :domain    | false            | false            | none
  bad           | "bad.test"                         | :domain    | true             | false            | none
  good          | "good.test"                        | :domain    | false            | true             | none
  project       | "bluebird-x.test"                  | :domain    | false            | false            | :word
  address       | "198.51.100.7"                     | :address   | true             | false            | :network
  private       | "10.0.0.5"                         | :address   | false            | false            | :private
  hash          | "44d88612fea8a8f36de82e1278abb02f" | :hash      | false            | false            | :hash
}

fn Name.rosters(self) -> List<Roster> {
  Roster.all.filter(roster => if roster is :blocked { @is_blocked } else { @is_allowed })
}

table parent_of(name: Name) -> Name? {
  :under_a or :lab => :a
  :under_c         => :c
  :under_good      => :good
  :internal_host   => :internal
  else             => none
}

fn with_parents(found: [Name]) -> List<Name> {
  var names = List<Name>()
  for name in found {
    names.push(name)
    if parent_of(name) is some(parent) and not found.has(parent) { names.push_unique(parent) }
  }

  names
}

fn Name.written(text: Str) -> Name {
  Name.all.first_where(name => name.text == text) else panic("no case has that name")
}

type Seconds = Int where 1 <= it <= 40
type FollowSeconds = Int where 1 <= it <= 200

type Step =
  | add(
    Name,
    Name,
    Priority,
    Seconds,
    has_unread_link: Bool,
    follow_for: FollowSeconds?,
    has_parents: Bool,
  )
  | unfollow(case: u8)
  | answer(call: u8, Opinion)
  | reply(call: u8, Reply)
  | wait(Seconds)
  | mark(Secret)
  | crash(downtime: Seconds)
  | end_of_hold  // The input that was waiting has been taken in.

// ## One name's search

type Standing =
  | ready(from: MonotonicTime)
  | running(call: Int)
  | answered(Opinion)
  | given_up(MonotonicTime)
  | withheld

data Ask {
  service: Int,
  standing: Standing = :ready(start),
  attempts: Int = 0,
  setback: Reason? = none,
  hurry_at: MonotonicTime = start,
  follow_up_hurry_at: MonotonicTime = start,
}

// There's an ask for each service that takes the name's kind. `waiters` has the cases' positions.
data Search {
  name: Name,
  asks: List<Ask>,
  waiters: List<Int> = [],
  follow_ups: List<Int> = [],
  first_answer_at: MonotonicTime? = none,
}

fn Search.new(name: Name) -> Search {
  asks = List.filled_by(services.size, service => Ask { service })
  Search { name, asks: asks.filter(ask => services[ask.service].kinds.has(name.kind)) }
}

fn Search.ask(self, service: Int) -> edit Ask {
  @asks.first_where(ask => ask.service == service) else panic("the service takes this kind")
}

fn Ask.says(self) -> Opinion? {
  if @standing is :answered(opinion) { opinion } else { none }
}

fn Ask.is_ready(self, now: MonotonicTime) -> Bool { @standing is :ready(from) and from <= now }

fn weight(says: Opinion, trust: Int) -> Int {
  match says {
    :malicious => trust
    :harmless => -trust
    :unknown => 0
  }
}

// The score if every service that hasn't answered were to say `rest`.
fn Search.score(self, rest: Opinion) -> Int {
  @name.rosters().sum(roster => weight(roster.says, roster.trust))
    + @asks.sum(ask => weight(ask.says() else rest, services[ask.service].trust))
}

fn Search.verdict(self) -> Verdict {
  if @score(:malicious) <= -100 { return :harmless }
  score = @score(:unknown)
  if score >= 100 { :malicious } else if score > 0 { :suspicious } else { :unknown }
}

// The verdict if every service that may still answer were to say the same.
fn Search.ending(take self, says: Opinion) -> Verdict {
  for edit ask in @asks {
    if ask.standing is :ready(_) | :running(_) { ask.standing = :answered(says) }
  }

  @verdict()
}

fn Search.is_settled(self) -> Bool { @ending(:malicious) == @ending(:harmless) }

fn Search.could_be_settled_by(self, service: Int) -> Bool {
  Opinion.all.any(says => {
    var after = copy self
    after.ask(service).standing = :answered(says)
    after.is_settled()
  })
}

fn Search.withhold(edit self) {
  for edit ask in @asks {
    if ask.standing is :ready(_) { ask.standing = :withheld }
  }
}

// A finding shows whether the desk has yet withheld a name that was marked while it waited.
fn Search.learn_withheld(edit self, finding: Finding) {
  for edit ask in @asks {
    source = services[ask.service].name
    if finding.evidence.has(Evidence { source, says: :unknown, why: :withheld }) {
      ask.standing = :withheld
    }
  }
}

fn Ask.patience(self, time_allowed: Duration) -> Duration {
  spare = time_allowed - services[@service].delay_seconds
  (if spare > 0s { spare } else { time_allowed }) / 2
}

fn Search.follow(edit self, case: Int, end: MonotonicTime, now: MonotonicTime) {
  for edit ask in @asks {
    hurry_at = now + ask.patience(end - now)
    if @follow_ups.is_empty() or hurry_at < ask.follow_up_hurry_at {
      ask.follow_up_hurry_at = hurry_at
    }
  }

  @follow_ups.push(case)
}

// The follow-ups count only if no unreported case waits.
fn Search.askers(self) -> List<Int> {
  if @waiters.is_empty() { @follow_ups } else { @waiters }
}

fn Search.share(edit self, service: Int, call: Int) {
  if @is_settled() { return }

  edit ask = @ask(service)
  if ask.standing is :ready(_) {
    ask = Ask { ..ask, standing: :running(call), attempts: ask.attempts + 1, setback: none }
  }
}

fn Search.join(edit self, case: Int, time_allowed: Duration, now: MonotonicTime) {
  for edit ask in @asks {
    hurry_at = now + ask.patience(time_allowed)
    if @waiters.is_empty() or hurry_at < ask.hurry_at { ask.hurry_at = hurry_at }
    if ask.standing is :given_up(at) and at + 1m <= now {
      ask = Ask { ..ask, standing: :ready(start), attempts: 0, setback: none }
    }
  }

  @waiters.push(case)
}

fn Search.is_turn_of(self, service: Int, now: MonotonicTime) -> Bool {
  ask = @asks.first_where(ask => ask.service == service) else return false
  is_held_up = @asks.any(other => {
    other.standing is :running(_)
      or (other.service < service and other.is_ready(now) and other.setback != :quota_exhausted)
  })

  hurry_at = if @waiters.is_empty() { ask.follow_up_hurry_at } else { ask.hurry_at }
  @waiters.size + @follow_ups.size > 0
    and ask.is_ready(now)
    and (now >= hurry_at or not is_held_up)
    and not @is_settled()
}

fn Ask.end(edit self, reply: Reply, now: MonotonicTime) {
  @setback = match reply {
    :answer(opinion) => {
      @standing = :answered(opinion)
      return
    }
    :timed_out => :timed_out
    :over_quota(_) => :quota_exhausted
    :unavailable | :refused => :failed
  }

  is_last = reply is :refused or @attempts == services[@service].max_attempts
  @standing = if is_last { :given_up(now) } else { :ready(now + 1s * 2.pow(@attempts - 1)) }
}

fn Search.why(self, ask: Ask) -> Reason? {
  match ask.standing {
    :answered(says) => if says is :unknown { :no_record } else { none }
    :running(_) => :pending
    :withheld => :withheld
    :ready(_) | :given_up(_) => ask.setback
      else if @is_settled() { :not_needed } else { :not_asked }
  }
}

// ## What the referee knows

data Sent {
  service: Int,
  search: Int,
  ended: MonotonicTime? = none,
  is_answered: Bool = false,
  paused_until: MonotonicTime = start,
}

data Submitted {
  searches: List<Int>,
  kept_inside: Int?,  // the search for a parent that only a secret gives
  priority: Priority,
  deadline: MonotonicTime,  // of its report, and then of its follow-up
  has_unread_link: Bool,
  follow_for: Duration?,  // until its summary
  is_unfollowed: Bool = false,
  told: Map<Name, Verdict>? = none,
  followed_until: MonotonicTime = MonotonicTime.distant_future(),
  reported_at: MonotonicTime = start,
  is_lost: Bool = false,  // in a crash
  is_overdue: Bool = false,
  is_forgotten: Bool = false,
}

fn Submitted.awaited(self) -> List<Int> { @searches.filter(at => @kept_inside != at) }

fn Submitted.is_followed_up(self) -> Bool { @told is not none and @follow_for is not none }

// Cases, searches and calls are known by their positions in these lists.
unique type Referee {
  desk: Desk,
  memory: Duration,
  now: MonotonicTime = start,
  secrets: List<Secret> = [:internal, :private, :lab],
  saved: Archive = Archive(),
  holds_follow_ups: Bool = false,  // since a restart that had follow-ups
  cases: List<Submitted> = [],
  reported: List<Int> = [],
  searches: List<Search> = [],
  sent: List<Sent> = [],
  starting: List<(Int, Text)> = [],       // the service and the name of each call in this step
  running: List<(Int, CallResult)> = [],  // each with its position in `sent`
}

fn new_desk(take gate: Gate, memory: Duration, now: MonotonicTime) -> Desk {
  known = Roster.all.map(roster => {
    KnownList.parse(roster.name, roster.says, roster.trust, roster.entries) catch _ {
      panic("the list is valid")
    }
  })

  var desk = Desk(known, services, gate, memory, now)
  desk.set_date(date_at(now))
  desk
}

fn date_at(time: MonotonicTime) -> Moment { Moment.epoch() + 500_000h + (time - start) }

fn Referee.new(memory: Duration) -> Referee {
  internal: List<secrecy.Mark> = [:name("corp.test"), :name("lab.a.test")]
  gate = Gate.new(internal, services.map(service => Quota.new(service.quota, [])))
  Referee { desk: new_desk(gate, memory, start), memory }
}

fn Referee.is_hidden(self, name: Name) -> Bool {
  name.secret is some(secret) and @secrets.has(secret)
}

fn Referee.case_verdict(self, case: Submitted) -> Verdict {
  var all = case.searches.map(at => @searches[at].verdict())
  if case.has_unread_link { all.push(:unknown) }
  all.max_by(verdict => Int(verdict)) else :unknown
}

fn Referee.is_urgent(self, search: Search) -> Bool {
  search.askers().any(case => @cases[case].priority is :urgent)
}

fn Referee.has_room(self, service: Int, search: Search) -> Bool {
  quota = services[service].quota
  used = @sent.count(
    call => call.service == service and (call.ended else @now) + quota.per_seconds > @now
  )
  kept = if search.waiters.is_empty() {
    quota.reserved_for_urgent + quota.reserved_for_new
  } else if @is_urgent(search) {
    0
  } else {
    quota.reserved_for_urgent
  }

  is_paused = @sent.any(call => call.service == service and call.paused_until > @now)
  not is_paused and used + kept < quota.calls
}

// ## The calls

// Returns the search that the service has to be asked about now, if there is one.
fn Referee.most_useful(self, service: Int) -> Int? {
  running = @running.count(((_, call)) => call.service == service)
  if running == services[service].max_parallel { return none }

  is_last_free = running > 0 and running + 1 == services[service].max_parallel
  List
    .filled_by(@searches.size, at => at)
    .filter(at => {
      search = @searches[at]
      search.is_turn_of(service, @now)
        and not @is_hidden(search.name)
        and @has_room(service, search)
        and not ((is_last_free or @holds_follow_ups) and search.waiters.is_empty())
    })
    .min_by(at => {
      search = @searches[at]
      (
        search.waiters.is_empty(),
        not @is_urgent(search),
        -search.askers().size,
        not search.could_be_settled_by(service),
        search.askers().map(case => @cases[case].deadline).min() else start,
      )
    })
}

// The desk has to make just these calls, in this order.
fn Referee.check_calls(edit self, calls: [Call]) {
  var made = 0
  for service in 0..services.size {
    while @most_useful(service) is some(at) {
      expect calls.get(made) is some(call)
        and (call.permit.service, call.permit.indicator.value) == (service, @searches[at].name.text)
      @start_call(at, calls[made])
      made += 1
    }

    @note_lack_of_room(service)
  }

  expect made == calls.size
}

fn Referee.note_lack_of_room(edit self, service: Int) {
  for at in 0..@searches.size {
    if @searches[at].is_turn_of(service, @now) and not @has_room(service, @searches[at]) {
      @searches[at].ask(service).setback = :quota_exhausted
    }
  }
}

fn Referee.start_call(edit self, at: Int, call: Call) {
  service = call.permit.service

  // Nothing is asked twice, or once its verdict is beyond doubt.
  earlier = @sent.filter(other => other.service == service and other.search == at)
  expect earlier.all(other => other.ended is not none and not other.is_answered)
  expect @searches[at].score(:harmless) < 100 and @searches[at].score(:malicious) > -100

  @running.push((@sent.size, CallResult { inquiry: call.inquiry, service, reply: :refused }))
  @sent.push(Sent { service, search: at })
  (name, position) = (@searches[at].name, @sent.size - 1)
  for other, edit search in @searches {
    if other == at or (search.name == name and not search.follow_ups.is_empty()) {
      search.share(service, position)
    }
  }
}

// ## The reports

fn Referee.check_message(edit self, message: Message) {
  match message {
    :report(report) => @check_report(report)
    :supplement(late) => @check_supplement(late)
    :summary(summary) => @check_summary(summary)
    :rejection(_) => panic("a desk rejects nothing")
  }
}

fn Referee.check_report(edit self, report: Report) {
  number = report.case.to_int() else panic("an id is a position")
  case = @cases[number]
  expect case.told is none and @now <= case.deadline
  expect @now == case.deadline or @awaited_by(number).all(search => @may_be_settled(search))
  expect report.ended is none
  @check_contents(report, case)
  for position, at in case.searches {
    if case.kept_inside != at { @searches[at].learn_withheld(report.indicators[position]) }
  }

  @cases[number].told = Map.of(report.indicators, each => (Name.written(each.value), each.verdict))
  (@cases[number].reported_at, @cases[number].followed_until) = (@now, @now + @memory)
  @reported.push(number)
  for edit search in @searches { search.waiters.retain(waiter => waiter != number) }
  if case.follow_for is some(time) { @begin_follow_up(number, @now + time) }
}

fn Referee.check_contents(self, report: Report, case: Submitted) {
  expect report.verdict == @case_verdict(case) and report.indicators.size == case.searches.size
  expect report.unread_link == case.has_unread_link
  for position, at in case.searches {
    @check_finding(report.indicators[position], @as_shown(case, at, report.indicators[position]))
  }
}

// A case doesn't wait for a secret's parent, so it may be reported in the very step that starts
// another case's call for that domain, either before the call or after it.
fn Referee.as_shown(self, case: Submitted, at: Int, finding: Finding) -> Search {
  var search = @searches[at]
  if case.kept_inside != at { return search }

  for (service, value) in @starting {
    pending = Evidence { source: services[service].name, says: :unknown, why: :pending }
    if value == finding.value and finding.evidence.has(pending) {
      search.share(service, @sent.size)
    }
  }

  search.withhold()
  search
}

fn Referee.begin_follow_up(edit self, number: Int, end: MonotonicTime) {
  @cases[number].deadline = end
  for at in copy @cases[number].searches {
    name = @searches[at].name
    if @reusable_search(name) is some(latest) {
      for ask in copy @searches[latest].asks {
        edit own = @searches[at].ask(ask.service)
        if ask.says() is not none and own.says() is none { own.standing = ask.standing }
      }
    }

    // Of two calls that are under way, it shares the older search's.
    for (position, call) in @running.sorted_by(((other, _)) => @sent[other].search) {
      if @searches[@sent[position].search].name == name {
        @searches[at].share(call.service, position)
      }
    }
  }

  @go_on_asking(number)
}

fn Referee.go_on_asking(edit self, number: Int) {
  (case, now) = (@cases[number], @now)
  if @is_summary_due(case) { return }

  for at in case.awaited() { @searches[at].follow(number, case.deadline, now) }
}

fn Referee.is_summary_due(self, case: Submitted) -> Bool {
  @is_settled(case) or @now >= case.deadline or case.is_unfollowed
}

fn Referee.check_summary(edit self, summary: Report) {
  number = summary.case.to_int() else panic("an id is a position")
  case = @cases[number]
  expect case.is_followed_up()
  @check_contents(summary, case)
  @check_told(case)
  if summary.ended == :settled {
    expect case.awaited().all(at => @may_be_settled(@searches[at]))
  } else {
    expect not @is_settled(case) and (@now >= case.deadline or case.is_unfollowed)
    expect summary.ended == if @now >= case.deadline { Ending.expired } else { :stopped }
  }

  @cases[number].follow_for = none
  for edit search in @searches { search.follow_ups.retain(other => other != number) }
}

fn Referee.is_settled(self, case: Submitted) -> Bool {
  case.awaited().all(at => @searches[at].is_settled())
}

fn Referee.check_told(self, case: Submitted) {
  for at in case.searches {
    expect case.told?.get(@searches[at].name) == @searches[at].verdict()
  }
}

fn Referee.check_supplement(edit self, late: Supplement) {
  number = late.case.to_int() else panic("an id is a position")
  name = Name.written(late.indicator.value)
  at = @cases[number].searches.first_where(at => @searches[at].name == name)
    else panic("a supplement is about one of its case's names")
  expect not @cases[number].is_forgotten and late.verdict == @case_verdict(@cases[number])
  @check_finding(late.indicator, @as_shown(@cases[number], at, late.indicator))

  edit told = @cases[number].told else panic("a supplement comes after its report")
  expect told.get(name) == late.was and late.was != late.indicator.verdict
  told[name] = late.indicator.verdict
}

fn Referee.awaited_by(self, case: Int) -> List<Search> {
  @searches.filter(search => search.waiters.has(case))
}

// The desk learns that a waiting name has been marked when its turn comes, which may be never.
fn Referee.may_be_settled(self, take search: Search) -> Bool {
  if @is_hidden(search.name) { search.withhold() }
  search.is_settled()
}

// The evidence has each list that has the name, and then each service that takes its kind.
fn Referee.check_finding(self, finding: Finding, search: Search) {
  name = search.name
  expect (finding.kind, finding.value, finding.verdict) == (name.kind, name.text, search.verdict())

  var expected = name.rosters().map(roster => Evidence { source: roster.name, says: roster.says })
  for ask in search.asks {
    // If the name was marked while it waited, the desk may or may not have withheld it yet.
    var why = search.why(ask)
    if ask.standing is :ready(_) and @is_hidden(name) {
      why = finding.evidence.get(expected.size)?.why
      expect why is some(reason) and reason is not :no_record | :pending
    }

    expected.push(Evidence {
      source: services[ask.service].name,
      says: ask.says() else :unknown,
      why,
    })
  }

  expect finding.evidence == expected
}

fn Referee.check_case(self, number: Int) {
  case = @cases[number]
  if case.is_forgotten { return }

  if case.is_followed_up() { expect not @is_summary_due(case) }

  if case.told is not none {
    @check_told(case)
  } else {
    expect @now < case.deadline and not @awaited_by(number).is_empty()
  }
}

// ## Playing a story

fn Referee.release_waiters(edit self) {
  for edit search in @searches {
    if not search.waiters.is_empty() and search.is_settled() { search.waiters.clear() }
  }
}

fn Referee.step(edit self) {
  @release_waiters()
  actions = @desk.step()
  @hear(actions)
  @forget_old_cases()
  @check_calls(actions.calls)
  for number in 0..@cases.size { @check_case(number) }
}

fn Referee.hear(edit self, actions: Actions) {
  @starting = actions.calls.map(call => (call.permit.service, call.permit.indicator.value))
  for change in actions.changes { @saved.apply(change) }
  for message in actions.messages {
    @check_message(message)
    @release_waiters()
  }

  for receipt in actions.receipts { @saved.confirm(receipt) }
  @saved.prune(stale_by: date_at(@now) - @memory)
}

// Only the marks, the spent calls, the answers and the follow-ups outlast a crash.
fn Referee.crash(edit self, downtime: Duration) {
  @now += downtime
  now = @now
  @running.clear()
  for edit call in @sent {
    (call.ended, call.paused_until) = (call.ended else now, start)
  }

  for edit search in @searches {
    (search.waiters, search.follow_ups) = ([], [])
    for edit ask in search.asks {
      if ask.says() is none { ask = Ask { service: ask.service } }
    }
  }

  for number in 0..@cases.size {
    case = @cases[number]
    if not case.is_followed_up() {
      @cases[number] = Submitted { ..case, follow_for: none, is_forgotten: true, is_lost: true }
      continue
    }

    @cases[number] = Submitted {
      ..case,
      followed_until: case.reported_at + @memory,
      is_overdue: false,
    }

    for at in case.searches {
      if @is_hidden(@searches[at].name) { @searches[at].withhold() }
    }

    @go_on_asking(number)
  }

  @holds_follow_ups = @cases.any(case => case.is_followed_up())
  @restart_desk()
}

fn Referee.restart_desk(edit self) {
  marks = @secrets.flat_map(secret => secrecy.parse_marks(secret.text) else [])
  quotas = List.filled_by(services.size, service => {
    ends = @sent.filter(call => call.service == service).filter_map(call => call.ended)
    Quota.new(services[service].quota, ends)
  })

  @saved = json.decode<Archive>(json.encode(@saved))
  @desk = new_desk(Gate.new(marks, quotas), @memory, @now)
  actions = @desk.resume(@saved)
  @hear(actions)
  for service in 0..services.size { @note_lack_of_room(service) }
  for number in 0..@cases.size { @check_case(number) }

  // The summaries that are due come in the order of their reports.
  due = actions.messages.filter_map(message => if message is :summary(summary) {
    summary.case.to_int()
  } else {
    none
  })

  expect due == @reported.filter(number => due.has(number))
}

// A case whose time is up is followed for as long again if one of its calls is under way. Failing
// that, one with a follow-up comes up again at its summary.
fn Referee.forget_old_cases(edit self) {
  var busy = @running.map(((position, _)) => @sent[position].search)
  for at, search in @searches {
    if search.asks.any(ask => ask.standing is :running(_)) { busy.push(at) }
  }

  (now, memory) = (@now, @memory)
  for edit case in @cases {
    if case.is_forgotten or now < case.followed_until { continue }
    if case.is_overdue and case.is_followed_up() { continue }

    case.is_overdue = not case.searches.any(at => busy.has(at))
    case.is_forgotten = case.is_overdue and not case.is_followed_up()
    if not case.is_overdue { case.followed_until = now + memory }
  }
}

fn Referee.is_reusable(self, at: Int) -> Bool {
  if @searches[at].first_answer_at is some(time) { return time + @memory > @now }
  @cases.any(case => not case.is_forgotten and case.searches.has(at))
}

fn Referee.reusable_search(self, name: Name) -> Int? {
  at = try @searches.find_last_where(search => search.name == name)
  if @is_reusable(at) { at } else { none }
}

fn Referee.search_for(edit self, name: Name) -> Int {
  if @reusable_search(name) is some(at) { return at }

  @searches.push(Search(name))
  @searches.size - 1
}

fn Referee.add(
  edit self,
  found: [Name],
  priority: Priority,
  time_allowed: Duration,
  has_unread_link: Bool,
  follow_for: Duration?,
  has_parents: Bool,
) {
  indicators = found.map(name => Indicator.parse(name.text) else panic("the name is valid"))
  @desk.accept(Case {
    id: "{@cases.size}",
    priority,
    time_allowed,
    indicators: if has_parents { parents.add_to(indicators) } else { indicators },
    has_unread_link,
    follow_for,
    parents: if has_parents { parents.origins(indicators) } else { Map() },
  })

  names = if has_parents { with_parents(found) } else { copy found }
  searches = names.map(name => @search_for(name))
  is_a_open = found.has(:a) or found.has(:under_a)
  case = Submitted {
    searches,
    kept_inside: if is_a_open { none } else { names.find(:a).map(position => searches[position]) },
    priority,
    deadline: @now + time_allowed,
    has_unread_link,
    follow_for,
  }

  @cases.push(case)
  for at in case.awaited() {
    before = @searches[at]
    @searches[at].join(@cases.size - 1, time_allowed, @now)
    if before.waiters.size > 0 or before.follow_ups.is_empty() or before.is_settled() { continue }

    for ask in before.asks {
      if ask.standing is :ready(_)
          and ask.setback == :quota_exhausted
          and @has_room(ask.service, @searches[at]) {
        @searches[at].ask(ask.service).setback = none
      }
    }
  }

  hidden = names.filter(name => @is_hidden(name))
  for at, edit search in @searches {
    if hidden.has(search.name) and (searches.has(at) or search.follow_ups.size > 0) {
      search.withhold()
    }
  }
}

fn Referee.unfollow(edit self, choice: u8) {
  if @cases.is_empty() { return }

  number = Int(choice) % @cases.size
  @cases[number].is_unfollowed = true
  expect @desk.unfollow("{number}") == (@cases[number].follow_for is not none)
}

// The worker sleeps until the desk asks for a step, so nothing may come due before then.
fn Referee.wait(edit self, time: Duration) {
  end = @now + time
  while @now < end {
    next = min(@desk.next_step_at() else end, end)
    expect next > @now
    @now = next - 1us
    expect @cases.all(case => @now < case.deadline or not case.is_followed_up())
    for service in 0..services.size { expect @most_useful(service) is none }

    @now = next
    @desk.advance(@now)
    @step()
  }
}

fn Referee.reply(edit self, choice: u8, reply: Reply) {
  if @running.is_empty() { return }

  (position, call) = @running.remove(Int(choice) % @running.size)
  (@sent[position].ended, @sent[position].is_answered) = (@now, reply is :answer(_))
  if reply is :over_quota(pause) { @sent[position].paused_until = @now + pause }

  (name, now) = (@searches[@sent[position].search].name, @now)
  for edit search in @searches {
    if search.name != name { continue }

    ask = search.ask(call.service)
    is_taken = reply is :answer(_) and ask.says() is none and search.follow_ups.size > 0
    if ask.standing != :running(position) and not is_taken { continue }

    search.ask(call.service).end(reply, now)
    if reply is :answer(_) { search.first_answer_at = search.first_answer_at else now }
  }

  @desk.record(CallResult { ..call, reply })
}

fn Referee.play(edit self, step: Step) {
  match step {
    :add(first, second, priority, seconds, has_unread_link, follow_for, has_parents) => @add(
      Set.of([first, second]).keys(),
      priority,
      1s * seconds,
      has_unread_link,
      follow_for.map(count => 1s * count),
      has_parents,
    )
    :unfollow(choice) => @unfollow(choice)
    :answer(choice, opinion) => @reply(choice, :answer(opinion))
    :reply(choice, reply) => @reply(choice, reply)
    :crash(seconds) => @crash(1s * seconds)
    :end_of_hold => {
      @desk.end_hold()
      @holds_follow_ups = false
    }
    :wait(seconds) => @wait(1s * seconds)
    :mark(secret) => {
      for mark in secrecy.parse_marks(secret.text) else [] { @desk.mark(mark) }
      @secrets.push(secret)
    }
  }

  @step()
}

fn play_story(steps: [Step], memory: Duration) {
  var referee = Referee(memory)
  for step in steps { referee.play(step) }

  referee.play(:end_of_hold)
  referee.wait(240s)
  while not referee.running.is_empty() { referee.play(:answer(0, :malicious)) }
  expect referee.desk.is_idle()
    and referee.cases.all(
      case => (case.told is not none or case.is_lost) and case.follow_for is none
    )

  referee.wait(memory)
  expect referee.desk.next_step_at() is none and referee.cases.all(case => case.is_forgotten)
}

test "every story keeps the rules" (steps: List<Step>, memory: Memory) {
  play_story(steps, memory.time)
}

test "a secret's parent may be shown as pending in the step that starts its call" {
  // The first case keeps alpha busy. The third has a.test only as a secret's parent, so it waits
  // for nothing but c.test, which is then marked.
  story: List<Step> = [
    :add(:b, :b, :routine, 40, has_unread_link: false, follow_for: none, has_parents: false),
    :add(:a, :a, :routine, 9, has_unread_link: false, follow_for: none, has_parents: false),
    :add(:lab, :c, :routine, 9, has_unread_link: false, follow_for: none, has_parents: true),
    :mark(:domain),
  ]
  play_story(story, Memory.short.time)

  // After 2 s gamma stops waiting its turn. It takes a.test, and then withholding c.test settles
  // the third case.
  var referee = Referee(Memory.short.time)
  for step in story { referee.play(step) }
  referee.desk.advance(start + 2s)
  actions = referee.desk.step()
  expect actions.calls is [call] and call.permit.indicator.value == "a.test"
  expect actions.messages is [:report(report)] and report.indicators.any(each => {
    each.value == "a.test" and each.evidence.any(source => source.why == :pending)
  })
}

fn one_of<T: Copy>(edit rng: random.Rng, choices: [T]) -> T { choices[rng.below(choices.size)] }

fn draw_seconds(edit rng: random.Rng, most: Int) -> Seconds { Seconds(1 + rng.below(most)) }

// Generated lists are short and full of marks, so they seldom have lookups compete for a call.
test "a long and busy story keeps the rules" (seed: u64, memory: Memory) {
  var rng = random.new(seed), steps = List<Step>()
  names = Name.all.filter(_ => rng.below(2) == 0) + [Name.a]
  failures: List<Reply> = [:timed_out, :unavailable, :refused, :over_quota(8s)]
  (followed_in_three, has_crashes) = (rng.below(4), rng.below(2) == 0)
  for _ in 0..80 {
    call = u8(rng.below(256))
    steps.push(match rng.below(if has_crashes { 49 } else { 41 }) {
      0..=11 => :add(
        one_of(edit rng, names),
        one_of(edit rng, names),
        if rng.below(4) == 0 { :urgent } else { :routine },
        draw_seconds(edit rng, 40),
        rng.below(4) == 0,
        if rng.below(3) < followed_in_three { FollowSeconds(1 + rng.below(200)) } else { none },
        rng.below(2) == 0,
      )
      12..=18 => :answer(call, one_of(edit rng, Opinion.all))
      19..=27 => :reply(call, one_of(edit rng, failures))
      28..=35 => :wait(draw_seconds(edit rng, 4))
      36..=38 => :wait(draw_seconds(edit rng, 40))
      39 => :unfollow(call)
      40 => :mark(one_of(edit rng, Secret.all))
      41..=42 => :crash(draw_seconds(edit rng, 40))
      else => :end_of_hold
    })
  }

  play_story(steps, memory.time)
}
