// The one way out. A call needs a Permit, and only this module can make one.
import ./indicators { Indicator }
import ./quotas { Priority, Quota }
import ./secrecy { Mark, Secrets }

// Allows one request to one service, and has already been counted against its quota.
pub unique type Permit { pub readonly service: Size, pub readonly indicator: Indicator }

pub type Decision = granted(Permit) | withheld | no_room

// A service is known by its position in `quotas`.
pub unique type Gate { pub readonly secrets: Secrets, pub readonly quotas: List<Quota> }

pub fn Gate.new(marks: [Mark], take quotas: List<Quota>) -> Gate {
  claim every mark in marks { result.secrets.has(mark) }

  Gate { secrets: Secrets.of(marks), quotas }
}

pub fn Gate.mark(edit self, mark: Mark) {
  claim @secrets.has(mark)
  claim every earlier: Mark {
    if (old self).secrets.has(earlier) { @secrets.has(earlier) }
  }

  @secrets.add(mark)
}

pub fn Gate.advance(edit self, now: MonotonicTime) {
  claim identical(@secrets, old @secrets)

  for edit quota in @quotas { quota.advance(now) }
}

pub fn Gate.request(
  edit self,
  service: Size,
  indicator: Indicator,
  priority: Priority,
) -> Decision {
  require service < @quotas.size
  claim identical(@secrets, old @secrets)
  claim (result is :granted(_))
    == (not @secrets.hides(indicator) and (old @quotas)[service].has_room(priority))
  claim if result is :granted(permit) {
    permit.service == service and permit.indicator == indicator
  }

  // Nothing that a mark covers gets out.
  claim if result is :granted(_) {
    every mark: Mark {
      if @secrets.has(mark) { not secrecy.covers(mark, indicator) }
    }
  }

  // Every permit is counted and fits the quota, and a routine one leaves the whole reserve.
  claim if result is :granted(_) {
    quota = @quotas[service]
    quota.used() == (old @quotas)[service].used() + 1
      and quota.used() <= quota.limit.calls
      and (priority is :urgent
        or quota.limit.calls - quota.used() >= quota.limit.reserved_for_urgent)
  }

  if @secrets.hides(indicator) { return :withheld }
  if not @quotas[service].try_spend(priority) { return :no_room }
  :granted(Permit { service, indicator })
}

pub fn Gate.finish(edit self, service: Size) {
  claim identical(@secrets, old @secrets)

  @quotas[service].finish()
}

pub fn Gate.pause(edit self, service: Size, time: Duration) {
  claim identical(@secrets, old @secrets)

  @quotas[service].pause(time)
}
