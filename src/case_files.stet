// The cases that the desk remembers, and the stage that each has reached. The timers and the index
// by id follow from the stages, so only `set_stage` changes them.
import ./agendas { Agenda }
import ./backlogs { InquiryId }
import ./parents
import ./quotas { Priority }
import ./waiters { CaseNumber, Waiter }

// A case goes through these in order, and skips the second if it has no follow-up.
pub type Stage =
  | open(deadline: MonotonicTime, FollowUpPlan?)  // It's yet to get its report.
  | followed_up(until: MonotonicTime)             // It's yet to get its summary.
  | concluded                                     // It may only get supplements.

// An open case that's unfollowed keeps its plan, since it's still owed a summary.
pub data FollowUpPlan { time: Duration, is_unfollowed: Bool = false }

fn Stage.is_owed_summary(self) -> Bool { self is :open(_, some(_)) | :followed_up(_) }

pub data CaseFile {
  id: Text,
  priority: Priority,
  inquiries: List<InquiryId>,
  unsettled: Set<InquiryId>,
  parents: parents.Origins,
  has_unread_link: Bool,
}

data Entry { file: CaseFile, stage: Stage }

pub type CaseFiles {
  entries: Map<CaseNumber, Entry> = Map(),
  pub readonly deadlines: Agenda<CaseNumber> = Agenda.new(),
  pub readonly follow_up_ends: Agenda<CaseNumber> = Agenda.new(),
  owed_by_id: Map<Text, Set<CaseNumber>> = Map(),  // the cases that are owed a summary
}

pub fn CaseFiles.new() -> CaseFiles { CaseFiles {} }

pub fn CaseFiles.is_empty(self) -> Bool { @entries.is_empty() and @owed_by_id.is_empty() }

fn CaseFiles.entry(self, number: CaseNumber) -> edit Entry {
  @entries.get(number) else panic("a case is kept while an inquiry or a timer refers to it")
}

pub fn CaseFiles.file(self, number: CaseNumber) -> edit CaseFile { @entry(number).file }

pub fn CaseFiles.stage(self, number: CaseNumber) -> Stage { @entry(number).stage }

pub fn CaseFiles.waiter(self, number: CaseNumber) -> Waiter {
  entry = @entry(number)
  (until, is_follow_up) = match entry.stage {
    :open(deadline, _) => (deadline, false)
    :followed_up(end) => (end, true)
    :concluded => panic("a concluded case waits for nothing")
  }

  Waiter { case: number, priority: entry.file.priority, until, is_follow_up }
}

// Returns the cases with this id that are owed a summary, with the oldest first.
pub fn CaseFiles.owed_summary(self, id: Str) -> List<CaseNumber> {
  (@owed_by_id.get(id) else return []).keys().sorted()
}

pub fn CaseFiles.add(edit self, number: CaseNumber, take file: CaseFile, stage: Stage) {
  // No timer or index has it yet, and none has a concluded case.
  @entries[number] = Entry { file, stage: :concluded }
  @set_stage(number, stage)
}

pub fn CaseFiles.set_stage(edit self, number: CaseNumber, stage: Stage) {
  was_owed = replace(edit @entry(number).stage, stage).is_owed_summary()
  @deadlines.set(number, if stage is :open(deadline, _) { deadline } else { none })
  @follow_up_ends.set(number, if stage is :followed_up(until) { until } else { none })
  if stage.is_owed_summary() == was_owed { return }

  id = @file(number).id
  edit namesakes = @owed_by_id.get_or_insert(id, Set())
  if was_owed { namesakes.swap_remove(number) } else { namesakes.add(number) }
  if namesakes.is_empty() { @owed_by_id.swap_remove(id) }
}

pub fn CaseFiles.remove(edit self, number: CaseNumber) {
  require @stage(number) is :concluded

  @entries.swap_remove(number)
}
