// The cases that wait for one indicator's verdict.
import sorted { SortedSet }
import ./quotas { Priority }

pub type CaseNumber = distinct Int

// The deadline is that of the case's report, or the end of its follow-up.
pub data Waiter { case: CaseNumber, priority: Priority, deadline: MonotonicTime }

pub type Waiters {
  all: SortedSet<(MonotonicTime, CaseNumber)> = SortedSet.new(),
  urgent: Set<CaseNumber> = Set(),
}

pub fn Waiters.new() -> Waiters { Waiters {} }

pub fn Waiters.add(edit self, waiter: Waiter) {
  _ = @all.add((waiter.deadline, waiter.case))
  if waiter.priority is :urgent { @urgent.add(waiter.case) }
}

pub fn Waiters.remove(edit self, waiter: Waiter) {
  _ = @all.remove((waiter.deadline, waiter.case))
  @urgent.swap_remove(waiter.case)
}

pub fn Waiters.size(self) -> Size { @all.size() }

pub fn Waiters.is_empty(self) -> Bool { @all.is_empty() }

// The earliest deadline comes first.
pub fn Waiters.cases(self) -> List<CaseNumber> { @all.iter().map(((_, case)) => case) }

pub fn Waiters.first(self) -> CaseNumber? { (try @all.first()).1 }

// Returns an urgent case if there's one, and otherwise the first.
pub fn Waiters.most_pressing(self) -> CaseNumber? {
  for case in @urgent { return case }
  @first()
}

pub fn Waiters.earliest_deadline(self) -> MonotonicTime? { (try @all.first()).0 }

pub fn Waiters.priority(self) -> Priority {
  if @urgent.is_empty() { :routine } else { :urgent }
}
