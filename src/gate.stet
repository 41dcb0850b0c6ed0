// The one way out. A call needs a Permit, and only this module can make one.
import ./indicators { Indicator }
import ./quotas { Quota, Tier }
import ./secrecy { Mark, Secrets }

// Allows one request to one service, and has already been counted against its quota.
pub unique type Permit { pub readonly service: Size, pub readonly indicator: Indicator }
  // There's no such thing as a permit for a private address.
  claim if @indicator.address() is some(address) { not secrecy.is_private(address) }

pub type Decision = granted(Permit) | withheld | no_room

// A service is known by its position in `quotas`.
pub unique type Gate { pub readonly secrets: Secrets, pub readonly quotas: List<Quota> }
  // Nothing lifts a mark, changes a service's limit or takes back a call that has been counted.
  claim every method { @follows(old self) }

pub spec fn Gate.follows(self, earlier: Gate) -> Bool {
  @quotas.size == earlier.quotas.size
    and (every service, quota in @quotas {
      quota.limit == earlier.quotas[service].limit
        and quota.spent() >= earlier.quotas[service].spent()
    })
    and (every mark: Mark {
      if earlier.secrets.has(mark) { @secrets.has(mark) }
    })
}

spec fn Gate.changes_only(self, service: Int, earlier: Gate) -> Bool {
  @quotas.size == earlier.quotas.size and every other, quota in @quotas {
    other == service or identical(quota, earlier.quotas[other])
  }
}

pub fn Gate.new(marks: [Mark], take quotas: List<Quota>) -> Gate {
  claim every mark in marks { result.secrets.has(mark) }
  claim identical(result.quotas, old quotas)

  Gate { secrets: Secrets.of(marks), quotas }
}

pub fn Gate.mark(edit self, mark: Mark) {
  claim @secrets.has(mark)
  claim identical(@quotas, old @quotas)

  @secrets.add(mark)
}

pub fn Gate.advance(edit self, now: MonotonicTime) {
  claim identical(@secrets, old @secrets)
  claim every service, quota in @quotas {
    quota.keeps_count_of((old @quotas)[service])
      and quota.paused_until == (old @quotas)[service].paused_until
      and quota.now == max((old @quotas)[service].now, now)
  }

  for edit quota in @quotas { quota.advance(now) }
}

pub fn Gate.request(edit self, service: Size, indicator: Indicator, tier: Tier) -> Decision {
  require service < @quotas.size
  claim identical(@secrets, old @secrets) and @changes_only(service, old self)
  claim if result is not :granted(_) { identical(@quotas[service], (old @quotas)[service]) }
  claim (result is :withheld) == @secrets.hides(indicator)
  claim (result is :granted(_))
    == (not @secrets.hides(indicator) and (old @quotas)[service].has_room(tier))
  claim if result is :granted(permit) {
    permit.service == service and permit.indicator == indicator
  }

  // Nothing that a mark covers gets out.
  claim if result is :granted(_) {
    every mark: Mark {
      if @secrets.has(mark) { not secrecy.covers(mark, indicator) }
    }
  }

  // Every permit is counted and fits the quota, and a routine one leaves the whole reserve.
  claim if result is :granted(_) {
    quota = @quotas[service]
    quota.used() == (old @quotas)[service].used() + 1
      and quota.running == (old @quotas)[service].running + 1
      and quota.history == (old @quotas)[service].history
      and quota.now == (old @quotas)[service].now
      and quota.used() <= quota.limit.calls
      and (tier is :urgent or quota.limit.calls - quota.used() >= quota.limit.reserved_for_urgent)
  }

  // A follow-up's leaves both reserves.
  claim if result is :granted(_) and tier is :follow_up {
    limit = @quotas[service].limit
    limit.calls - @quotas[service].used() >= limit.reserved_for_urgent + limit.reserved_for_new
  }

  if @secrets.hides(indicator) { return :withheld }
  if not @quotas[service].try_spend(tier) { return :no_room }
  :granted(Permit { service, indicator })
}

pub fn Gate.finish(edit self, service: Size) {
  claim identical(@secrets, old @secrets) and @changes_only(service, old self)

  // The call goes on counting, from now.
  claim {
    (quota, before) = (@quotas[service], (old @quotas)[service])
    quota.running == before.running - 1
      and quota.history == before.history + [before.now]
      and quota.now == before.now
      and quota.paused_until == before.paused_until
  }

  @quotas[service].finish()
}

pub fn Gate.pause(edit self, service: Size, time: Duration) {
  claim identical(@secrets, old @secrets) and @changes_only(service, old self)
  claim {
    (quota, before) = (@quotas[service], (old @quotas)[service])
    quota.keeps_count_of(before)
      and quota.now == before.now
      and quota.paused_until == max(before.paused_until, before.now + time)
  }

  @quotas[service].pause(time)
}
