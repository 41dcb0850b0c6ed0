const noon = MonotonicTime.distant_past() + 12h
const plain = Usefulness { priority: :routine, case_count: 1, could_settle: false, deadline: noon }

test "urgency comes first, then more cases, then a chance to settle, then the deadline" {
  later = noon + 1h
  var backlog = Backlog(), order = List<Int>()
  for number, usefulness in [
    Usefulness { ..plain, deadline: later },
    plain,
    Usefulness { ..plain, could_settle: true, deadline: later },
    Usefulness { ..plain, case_count: 2, deadline: later },
    Usefulness { ..plain, priority: :urgent, deadline: later },
  ] {
    backlog.put(InquiryId(number), usefulness, was_warned: false)
  }

  while backlog.most_useful() is some(id) {
    order.push(Int(id))
    backlog.remove(id)
  }

  expect order == [4, 3, 2, 1, 0]
}

test "the most useful follow-up goes after the least useful new case" {
  var backlog = Backlog()
  best = Usefulness { priority: :urgent, case_count: 9, could_settle: true, deadline: noon - 1h }
  backlog.put(InquiryId(1), Usefulness { ..best, is_follow_up: true }, was_warned: false)
  backlog.put(InquiryId(2), plain, was_warned: false)
  expect backlog.most_useful() == InquiryId(2) and backlog.least_useful_unwarned() == InquiryId(1)
}

test "an inquiry that's put again has only its new place" {
  (first, second) = (InquiryId(1), InquiryId(2))
  var backlog = Backlog()
  backlog.put(first, plain, was_warned: false)
  backlog.put(second, Usefulness { ..plain, priority: :urgent }, was_warned: false)
  backlog.put(second, plain, was_warned: true)
  expect backlog.most_useful() == first and backlog.least_useful_unwarned() == first

  backlog.remove(first)
  expect backlog.most_useful() == second and backlog.least_useful_unwarned() is none
}
