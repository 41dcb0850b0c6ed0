// The lookups that are waiting for one service, in order of usefulness.
import sorted { SortedSet }
import ./quotas { Priority }

pub type InquiryId = distinct Int

// What one call would do for the cases that wait on an inquiry.
pub data Usefulness {
  priority: Priority,
  case_count: Size,
  could_settle: Bool,
  deadline: MonotonicTime,  // the earliest of those cases'
  is_follow_up: Bool = false,
}

// The lowest is the most useful. Ties go to the older inquiry.
data Rank {
  is_follow_up: Bool,
  is_routine: Bool,
  fewer_cases: Int,
  cannot_settle: Bool,
  deadline: MonotonicTime,
  id: InquiryId,
}

Rank is Ordered

fn Rank.new(id: InquiryId, usefulness: Usefulness) -> Rank {
  Rank {
    is_follow_up: usefulness.is_follow_up,
    is_routine: usefulness.priority is :routine,
    fewer_cases: -usefulness.case_count,
    cannot_settle: not usefulness.could_settle,
    deadline: usefulness.deadline,
    id,
  }
}

// However urgent or useful a follow-up's call is, it ranks after any unreported case's.
claim every id: InquiryId, other: InquiryId, new_case: Usefulness, follow_up: Usefulness {
  if follow_up.is_follow_up and not new_case.is_follow_up {
    Rank(id, new_case) < Rank(other, follow_up)
  }
}

pub type Backlog {
  ranks: Map<InquiryId, Rank> = Map(),
  all: SortedSet<Rank> = SortedSet.new(),

  // Those that haven't yet been told of a lack of quota. Telling each just once keeps a long
  // backlog cheap.
  unwarned: SortedSet<Rank> = SortedSet.new(),
}

pub fn Backlog.new() -> Backlog { Backlog {} }

// Adds an inquiry, or moves it if it's already there.
pub fn Backlog.put(edit self, id: InquiryId, usefulness: Usefulness, was_warned: Bool) {
  @remove(id)
  rank = Rank(id, usefulness)
  @ranks[id] = rank
  _ = @all.add(rank)
  if not was_warned { _ = @unwarned.add(rank) }
}

pub fn Backlog.remove(edit self, id: InquiryId) {
  rank = @ranks.swap_remove(id) else return
  _ = @all.remove(rank)
  _ = @unwarned.remove(rank)
}

pub fn Backlog.most_useful(self) -> InquiryId? { @all.first()?.id }

pub fn Backlog.least_useful_unwarned(self) -> InquiryId? { @unwarned.last()?.id }
