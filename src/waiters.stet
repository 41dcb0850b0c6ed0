// The cases that wait for one indicator's verdict.
import sorted { SortedSet }
import ./quotas { Priority }

pub type CaseNumber = distinct Int

// A case waits for its report, and may then wait again as a follow-up.
pub data Waiter {
  case: CaseNumber,
  priority: Priority,
  until: MonotonicTime,
  is_follow_up: Bool = false,
}

pub type Waiters {
  all: SortedSet<(MonotonicTime, CaseNumber)> = SortedSet.new(),
  urgent: Set<CaseNumber> = Set(),

  // When each service stops waiting its turn for these cases. One that leaves doesn't put that off
  // for the rest.
  hurry_times: List<MonotonicTime> = [],
}

pub fn Waiters.new() -> Waiters { Waiters {} }

pub fn Waiters.add(edit self, waiter: Waiter, take hurry_times: List<MonotonicTime>) {
  if @is_empty() {
    @hurry_times = hurry_times
  } else {
    for service, edit time in @hurry_times { time = min(time, hurry_times[service]) }
  }

  _ = @all.add((waiter.until, waiter.case))
  if waiter.priority is :urgent { @urgent.add(waiter.case) }
}

pub fn Waiters.remove(edit self, waiter: Waiter) {
  _ = @all.remove((waiter.until, waiter.case))
  @urgent.swap_remove(waiter.case)
}

pub fn Waiters.size(self) -> Size { @all.size() }

pub fn Waiters.is_empty(self) -> Bool { @all.is_empty() }

// The earliest deadline comes first.
pub fn Waiters.cases(self) -> List<CaseNumber> { @all.iter().map(((_, case)) => case) }

pub fn Waiters.first(self) -> CaseNumber? { (try @all.first()).1 }

// Returns an urgent case if there's one, and otherwise the first.
pub fn Waiters.most_pressing(self) -> CaseNumber? {
  for case in @urgent { return case }
  @first()
}

pub fn Waiters.earliest_deadline(self) -> MonotonicTime? { (try @all.first()).0 }

pub fn Waiters.priority(self) -> Priority {
  if @urgent.is_empty() { :routine } else { :urgent }
}

// Only call this while a case waits.
pub fn Waiters.hurry_at(self, service: Size) -> MonotonicTime { @hurry_times[service] }
