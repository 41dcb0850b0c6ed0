// Things that come due, each at one time.
import sorted { SortedSet }

pub type Agenda<T: Key + Ordered + Copy + Owned> {
  times: Map<T, MonotonicTime>,
  in_order: SortedSet<(MonotonicTime, T)>,
}

pub fn Agenda.new<T: Key + Ordered + Copy + Owned>() -> Agenda<T> {
  Agenda { times: Map(), in_order: SortedSet.new() }
}

// Replaces the item's time, or with none takes it off the agenda.
pub fn Agenda.set(edit self, item: T, time: MonotonicTime?) {
  if @times.swap_remove(item) is some(earlier) { _ = @in_order.remove((earlier, item)) }
  due = time else return
  @times[item] = due
  _ = @in_order.add((due, item))
}

pub fn Agenda.has(self, item: T) -> Bool { @times.has(item) }

pub fn Agenda.next_time(self) -> MonotonicTime? { (try @in_order.first()).0 }

pub fn Agenda.first_due(self, now: MonotonicTime) -> T? {
  (time, item) = try @in_order.first()
  if time <= now { item } else { none }
}

pub fn Agenda.pop_due(edit self, now: MonotonicTime) -> T? {
  if (try @next_time()) > now { return none }

  (_, item) = try @in_order.pop_first()
  @times.swap_remove(item)
  item
}

test "items come due in order, at the time that was set last" {
  now = Clock.monotonic()
  var agenda = Agenda<Int>.new()
  for item in 1..=4 { agenda.set(item, now + 1s * item) }
  agenda.set(1, now + 1m)
  agenda.set(2, none)
  expect agenda.pop_due(now + 4s) == 3 and agenda.pop_due(now + 4s) == 4
  expect agenda.pop_due(now + 4s) is none and agenda.next_time() == now + 1m
}
