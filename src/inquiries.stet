// All that's known about one indicator, and which service to ask about it next. The cases that
// mention the indicator share one inquiry.
import json { Json }
import time
import ./backlogs { Usefulness }
import ./indicators { Indicator, Kind }
import ./lists { KnownList }
import ./quotas { Tier }
import ./verdicts { Opinion, Tally, Trust }
import ./waiters { CaseNumber, Waiter, Waiters }

const first_retry_delay = 1s
const longest_retry_delay = 1m

// A new case starts a failed lookup over, but not this soon, or a burst would drain the quota.
const rest_after_failure = 1m

pub type Positive = Int where it >= 1
type Delay = time.Seconds where it >= 0s, "can't be negative"

// What the scheduling needs to know about an outside service.
pub data Profile is Json {
  name: Text,
  kinds: List<Kind> = Kind.all,
  trust: Trust,
  delay_seconds: Delay = 1s,  // how long it usually takes to answer
  quota: quotas.Limit,
  max_attempts: Positive = 3,
  max_parallel: Positive = 4,
}

// Returns whether one more call may run beside those that are under way.
pub fn Profile.has_free_slot(self, running: Size, tier: Tier) -> Bool {
  claim if result { running < @max_parallel }
  claim if running == 0 or (tier is not :follow_up and running < @max_parallel) { result }

  // A new case could still start a call after a follow-up's, unless there's only one at a time.
  claim if tier is :follow_up and @max_parallel > 1 { result == (running + 2 <= @max_parallel) }

  kept_free = if tier is :follow_up and @max_parallel > 1 { 1 } else { 0 }
  running < @max_parallel - kept_free
}

// How a call ended. Trying again may help after any failure but `refused`.
pub type Reply = answer(Opinion) | timed_out | over_quota(pause: Duration) | unavailable | refused

pub type Setback = timed_out | failed | quota_exhausted

pub type Progress =
  | inapplicable
  | withheld
  | waiting(not_before: MonotonicTime)
  | running
  | answered(Opinion)
  | given_up(at: MonotonicTime)

// One service's part in an inquiry.
pub data Lookup {
  service: Frozen<Profile>,
  progress: Progress,
  setback: Setback? = none,
  attempts: Size = 0,
}

pub data Listing { list: Text, says: Opinion, trust: Trust }

pub type Inquiry {
  pub readonly indicator: Indicator,
  pub readonly listings: List<Listing>,
  pub readonly lookups: List<Lookup>,  // one for each service, with the most useful first
  pub readonly first_answer_at: MonotonicTime? = none,
  pub cases: Set<CaseNumber> = Set(),            // every case that shares it, reported or not
  pub readonly open_cases: Waiters = Waiters(),  // the unreported ones, until it's settled
  pub readonly follow_ups: Waiters = Waiters(),  // those followed up, even once it's settled
  pub was_settled: Bool = false,                 // when its follow-ups were last reviewed
}
  // An answer only ever comes from a call's reply, in this run or by `with_answers` in an earlier
  // one.
  claim every method except [finish] {
    every service in 0..@lookups.size { has_no_new_answer(@lookups, old @lookups, service) }
  }

spec fn has_no_new_answer(later: [Lookup], earlier: [Lookup], service: Int) -> Bool {
  progress = later.get(service)?.progress
  progress is not some(:answered(_)) or progress == earlier.get(service)?.progress
}

pub fn Inquiry.new(
  indicator: Indicator,
  known: [KnownList],
  services: [Frozen<Profile>],
) -> Inquiry {
  claim every lookup in result.lookups { lookup.progress is not :answered(_) }

  listings = known.filter_map(list => if list.has(indicator) {
    Listing { list: list.name, says: list.says, trust: list.trust }
  } else {
    none
  })

  lookups = services.map(service => Lookup {
    service,
    progress: if service.kinds.has(indicator.kind) {
      :waiting(MonotonicTime.distant_past())
    } else {
      :inapplicable
    },
  })

  Inquiry { indicator, listings, lookups }
}

// Returns a new inquiry with an earlier run's answers, of which the first came at `first_at`.
pub fn with_answers(
  fresh: Inquiry,
  answers: Map<Text, Opinion>,
  first_at: MonotonicTime,
) -> Inquiry {
  // A service says just what was saved under its name, if it still takes this kind of indicator.
  claim result.lookups.size == fresh.lookups.size and every service, lookup in fresh.lookups {
    if answers.get(lookup.service.name) is some(opinion) and lookup.progress is not :inapplicable {
      result.lookups[service].progress == :answered(opinion)
    } else {
      result.lookups[service].progress == lookup.progress
    }
  }

  lookups = fresh.lookups.map(lookup => match answers.get(lookup.service.name) {
    some(opinion) if lookup.progress is not :inapplicable => Lookup {
      ..lookup,
      progress: :answered(opinion),
    }
    else => lookup
  })

  Inquiry { ..fresh, lookups, first_answer_at: first_at }
}

// Returns each answer under its service's name.
pub fn Inquiry.answers(self) -> Map<Text, Opinion> {
  var answers = Map<Text, Opinion>()
  for lookup in @lookups {
    if lookup.progress is :answered(opinion) { answers[lookup.service.name] = opinion }
  }

  answers
}

pub fn Inquiry.tally(self) -> Tally {
  claim result.harmless
    == @listed_trust(:harmless) + @trust_where(progress => progress == :answered(:harmless))
  claim result.malicious
    == @listed_trust(:malicious) + @trust_where(progress => progress == :answered(:malicious))
  claim result.awaited == @trust_where(progress => progress is :waiting(_) | :running)
  claim result.lost == @trust_where(progress => progress is :withheld | :given_up(_))

  var tally = Tally {}
  for listing in @listings { tally.add(listing.says, listing.trust) }
  for lookup in @lookups {
    match lookup.progress {
      :inapplicable => {}
      :answered(opinion) => tally.add(opinion, lookup.service.trust)
      :waiting(_) | :running => tally.awaited += lookup.service.trust
      :withheld | :given_up(_) => tally.lost += lookup.service.trust
    }
  }

  tally
}

spec fn Inquiry.listed_trust(self, says: Opinion) -> Int {
  @listings.sum(listing => if listing.says == says { listing.trust } else { 0 })
}

spec fn Inquiry.trust_where(self, counts: fn(Progress) -> Bool) -> Int {
  @lookups.sum(lookup => if counts(lookup.progress) { lookup.service.trust } else { 0 })
}

// ## The cases that wait

pub fn Inquiry.add_waiter(edit self, waiter: Waiter, now: MonotonicTime) {
  if not waiter.is_follow_up { @start_failed_lookups_over(now) }

  time_allowed = waiter.until - now
  hurry_times = @lookups.map(lookup => now + patience(time_allowed, lookup.service.delay_seconds))
  edit group = if waiter.is_follow_up { @follow_ups } else { @open_cases }
  group.add(waiter, hurry_times)
}

pub fn Inquiry.remove_waiter(edit self, waiter: Waiter) {
  if waiter.is_follow_up { @follow_ups.remove(waiter) } else { @open_cases.remove(waiter) }
}

fn Inquiry.start_failed_lookups_over(edit self, now: MonotonicTime) {
  for edit lookup in @lookups {
    if lookup.progress is :given_up(at) and now - at >= rest_after_failure {
      (lookup.progress, lookup.attempts, lookup.setback) = (:waiting(now), 0, none)
    }
  }
}

// A service waits its turn for half of the time that it can spare. If it's too slow for the
// deadline anyway, it waits for half of the case's time, and may still bring a supplement.
fn patience(time_allowed: Duration, delay: Duration) -> Duration {
  if delay < time_allowed { (time_allowed - delay) / 2 } else { time_allowed / 2 }
}

// Follow-ups have no say while an unreported case waits. Otherwise an urgent one could get a
// routine case's call paid for out of the reserve.
pub fn Inquiry.is_only_followed(self) -> Bool {
  @open_cases.is_empty() and not @follow_ups.is_empty()
}

fn Inquiry.deciding_waiters(self) -> read Waiters {
  if @is_only_followed() { @follow_ups } else { @open_cases }
}

pub fn Inquiry.tier(self) -> Tier {
  claim (result is :follow_up) == @open_cases.is_empty()
  claim if result is :urgent { @open_cases.priority() is :urgent }

  if @open_cases.is_empty() { :follow_up } else { @open_cases.priority().tier() }
}

// Returns a case that would be allowed a call of this tier by itself.
pub fn Inquiry.sponsor(self) -> CaseNumber? { @open_cases.most_pressing() else @follow_ups.first() }

// ## Choosing whom to ask

// Services are asked one at a time, since each answer may make the rest needless. One that's out
// of quota is still wanted in case it refills, but doesn't hold up the next.
pub fn Inquiry.wants(self, service: Size, now: MonotonicTime) -> Bool {
  require service < @lookups.size
  claim if result {
    not @tally().is_settled() and @lookups[service].progress is :waiting(_)
  }

  lookup = @lookups[service]
  if not lookup.is_ready(now) or not @is_awaited() { return false }

  is_behind_another =
    @lookups[..service].any(better => better.is_ready(now) and better.setback != :quota_exhausted)
  now >= @deciding_waiters().hurry_at(service) or not (is_behind_another or @has_running_call())
}

fn Inquiry.is_awaited(self) -> Bool {
  not (@open_cases.is_empty() and @follow_ups.is_empty()) and not @tally().is_settled()
}

// Only call this for a service that's wanted.
pub fn Inquiry.usefulness(self, service: Size) -> Usefulness {
  waiting = @deciding_waiters()
  Usefulness {
    priority: waiting.priority(),
    case_count: waiting.size(),
    could_settle: @tally().could_be_settled_by(@lookups[service].service.trust),
    deadline: waiting.earliest_deadline() else panic("a wanted service has a case waiting for it"),
    is_follow_up: @is_only_followed(),
  }
}

fn Lookup.is_ready(self, now: MonotonicTime) -> Bool {
  @progress is :waiting(not_before) and not_before <= now
}

pub fn Inquiry.lacks_answer(self, service: Size) -> Bool {
  @lookups[service].progress is not :answered(_) | :inapplicable
}

pub fn Inquiry.has_running_call(self) -> Bool {
  @lookups.any(lookup => lookup.progress is :running)
}

// Returns the next time at which `wants` may change by itself.
pub fn Inquiry.next_change(self, now: MonotonicTime) -> MonotonicTime? {
  if not @is_awaited() { return none }

  var next: MonotonicTime? = none
  for service, lookup in @lookups {
    :waiting(not_before) = lookup.progress else continue
    for time in [not_before, @deciding_waiters().hurry_at(service)] {
      if time > now { next = min(next else time, time) }
    }
  }

  next
}

// ## What happens to a lookup

pub fn Inquiry.withhold(edit self) {
  for edit lookup in @lookups {
    if lookup.progress is :waiting(_) { lookup.progress = :withheld }
  }
}

pub fn Inquiry.note_no_quota(edit self, service: Size) {
  @lookups[service].setback = :quota_exhausted
}

pub fn Inquiry.note_room(edit self, service: Size) {
  edit lookup = @lookups[service]
  if lookup.progress is :waiting(_) and lookup.setback == :quota_exhausted { lookup.setback = none }
}

pub fn Inquiry.start(edit self, service: Size) {
  edit lookup = @lookups[service]
  (lookup.progress, lookup.setback) = (:running, none)
  lookup.attempts += 1
}

pub fn Inquiry.finish(edit self, service: Size, reply: Reply, now: MonotonicTime) {
  require service < @lookups.size

  // Only an answer is ever taken for one.
  claim match reply {
    :answer(opinion) => @lookups[service].progress == :answered(opinion)
    else => @lookups[service].progress is :waiting(_) | :given_up(_)
  }

  claim every other in 0..@lookups.size {
    other == service or has_no_new_answer(@lookups, old @lookups, other)
  }

  edit lookup = @lookups[service]
  if reply is :answer(opinion) {
    lookup.progress = :answered(opinion)
    @first_answer_at = @first_answer_at else now
    return
  }

  lookup.setback = match reply {
    :timed_out => :timed_out
    :over_quota(_) => :quota_exhausted
    :answer(_) | :unavailable | :refused => :failed
  }

  may_retry = reply is not :refused and lookup.attempts < lookup.service.max_attempts
  lookup.progress = if may_retry {
    :waiting(now + retry_delay(lookup.attempts))
  } else {
    :given_up(now)
  }
}

fn retry_delay(attempts: Size) -> Duration {
  var delay = first_retry_delay
  for _ in 1..attempts { delay = min(delay * 2, longest_retry_delay) }
  delay
}
