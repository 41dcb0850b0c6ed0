// One service's allowance of calls. Nobody knows just when the service counts a call, so it counts
// here from when it starts until a whole period after it has ended.
import json { Json }
import time

pub type Priority = urgent | routine

pub Priority is Json

// Whom a call is for. A case counts as urgent or routine only until it's reported.
pub type Tier = urgent | routine | follow_up

pub fn Priority.tier(self) -> Tier {
  match self {
    :urgent => :urgent
    :routine => :routine
  }
}

pub type Period = time.Seconds where it > 0s

// A service allows `calls` in any `per_seconds`, and the last few of them are for urgent cases. The
// few before those are for any case that's yet to be reported.
pub data Limit is Json {
  calls: Size,
  per_seconds: Period,
  reserved_for_urgent: Size = 0,
  reserved_for_new: Size = 0,
} where reserved_for_urgent + reserved_for_new <= calls, "reserves more calls than it has"

pub type Quota {
  pub readonly limit: Limit,
  pub readonly running: Size = 0,
  pub readonly recent: Deque<MonotonicTime>,             // when each call that still counts ended
  pub readonly history: ProofOnly<List<MonotonicTime>>,  // when every call ended
  expired: ProofOnly<List<MonotonicTime>> = proof_only([]),
  pub readonly paused_until: MonotonicTime = MonotonicTime.distant_past(),
  pub readonly now: MonotonicTime = MonotonicTime.distant_past(),
}
  // No call is forgotten until its period is over.
  claim @history == @expired + @recent.items()
  claim every end in @expired { end + @limit.per_seconds <= @now }

  // The limit is fixed, the clock never goes back, and no call that has been counted is taken back.
  claim every method { @limit == old @limit and @now >= old @now }
  claim every method { @spent() >= (old self).spent() }

// `earlier` has the times at which the calls of earlier runs ended.
pub fn Quota.new(limit: Limit, earlier: [MonotonicTime]) -> Quota {
  claim result.limit == limit and result.running == 0 and is_permutation(result.history, earlier)

  ends = earlier.sorted()
  Quota { limit, history: proof_only(ends), recent: Deque.of(ends) }
}

// Every call that has ever been counted.
pub spec fn Quota.spent(self) -> Int { @running + @history.size }

// The calls that the service may have seen within the last period, from the whole history.
pub spec fn Quota.used(self) -> Int {
  @running + @history.count(end => end + @limit.per_seconds > @now)
}

pub spec fn Quota.keeps_count_of(self, earlier: Quota) -> Bool {
  @limit == earlier.limit and @running == earlier.running and @history == earlier.history
}

spec fn is_in_order(times: [MonotonicTime]) -> Bool {
  every later in 0..times.size {
    every earlier in 0..later { times[earlier] <= times[later] }
  }
}

pub fn Quota.advance(edit self, now: MonotonicTime) {
  claim @now == max(old @now, now)
  claim @keeps_count_of(old self) and @paused_until == old @paused_until

  // No call counts for longer than its period.
  claim if is_in_order(@history) { @running + @recent.size == @used() }

  @now = max(@now, now)
  while @recent.first() is some(end) and end + @limit.per_seconds <= @now {
    @expired = proof_only(@expired + [end])
    @recent.pop_front()
  }

  // If the oldest call that's left still counts, so do all the later ones.
  prove if is_in_order(@history) {
    every end in @recent.items() { end + @limit.per_seconds > @now }
  }
}

pub fn Quota.has_room(self, tier: Tier) -> Bool {
  claim if result { @used() < @limit.calls }
  claim if result and tier is :routine { @limit.calls - @used() > @limit.reserved_for_urgent }
  claim if result and tier is :follow_up {
    @limit.calls - @used() > @limit.reserved_for_urgent + @limit.reserved_for_new
  }

  claim if result { @now >= @paused_until }

  // Only a pause or the calls that still count can stand in a call's way.
  claim if not result and @now >= @paused_until {
    kept = (if tier is :urgent { 0 } else { @limit.reserved_for_urgent })
      + (if tier is :follow_up { @limit.reserved_for_new } else { 0 })
    @running + @recent.size + kept >= @limit.calls
  }

  if @now < @paused_until { return false }

  left = @limit.calls - @running - @recent.size
  match tier {
    :urgent => left > 0
    :routine => left > @limit.reserved_for_urgent
    :follow_up => left > @limit.reserved_for_urgent + @limit.reserved_for_new
  }
}

// Counts a call that's about to start, or returns false if there's no room for it.
pub fn Quota.try_spend(edit self, tier: Tier) -> Bool {
  claim result == (old self).has_room(tier)
  claim @used() == (old self).used() + if result { 1 } else { 0 }
  claim @running == old @running + if result { 1 } else { 0 }
  claim identical(self, Quota { ..old self, running: @running })

  if not @has_room(tier) { return false }
  @running += 1
  true
}

// A call goes on counting however it ended, since even one that timed out may have arrived.
pub fn Quota.finish(edit self) {
  require @running > 0
  claim @running == old @running - 1 and @history == old @history + [@now]
  claim @now == old @now and @paused_until == old @paused_until

  @running -= 1
  @recent.push_back(@now)
  @history = proof_only(@history + [@now])
}

// Allows no call for this long, because the service says that it has had too many.
pub fn Quota.pause(edit self, time: Duration) {
  claim @paused_until == max(old @paused_until, @now + time)
  claim identical(self, Quota { ..old self, paused_until: @paused_until })

  @paused_until = max(@paused_until, @now + time)
}

// Returns when a pause ends, or else when the oldest call stops counting.
pub fn Quota.next_refill(self) -> MonotonicTime? {
  if @now < @paused_until { @paused_until } else { (try @recent.first()) + @limit.per_seconds }
}
