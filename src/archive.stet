// The answers and follow-ups that outlast a run. The desk says what has changed, and the ledger
// stores it.
import json { Json }
import time
import ./backlogs { InquiryId }
import ./indicators { Indicator }
import ./parents
import ./quotas { Priority }
import ./verdicts { Opinion, Verdict }
import ./waiters { CaseNumber }

// One inquiry's answers, each under its service's name.
pub data Answers { indicator: Indicator, first_at: Moment, by_service: Map<Text, Opinion> }

pub data FollowUp {
  id: Text,
  priority: Priority,
  reported_at: Moment,
  seconds: time.Seconds,
  leads: Map<InquiryId, Lead>,  // in the order of the report
  has_unread_link: Bool,
  is_unfollowed: Bool,
  is_summarized: Bool = false,
  parents: parents.Origins = Map(),
}

// `told` has the last verdict that the case is known to have been told, and then any that it may
// have been told since.
pub data Lead { indicator: Indicator, told: List<Verdict> }

// Returns what the case may still believe, if that isn't the verdict.
pub fn Lead.outdated(self, verdict: Verdict) -> Verdict? {
  claim (result is none) == every belief in @told { belief == verdict }
  claim if result is some(was) { was != verdict and @told.has(was) }

  @told.last_where(belief => belief != verdict)
}

// A change is saved before the messages that go with it are written.
pub type Change =
  | answered(InquiryId, Answers)
  | followed(CaseNumber, FollowUp)
  | telling(CaseNumber, InquiryId, Verdict)
  | unfollowed(CaseNumber)

// A receipt is saved once its message has been written, so a crash may repeat one but can't lose
// it.
pub type Receipt = supplement(CaseNumber, InquiryId, Verdict) | summary(CaseNumber)

pub data NoSuchFollowUp {}

pub type Archive {
  pub readonly answers: Map<InquiryId, Answers> = Map(),
  pub readonly follow_ups: Map<CaseNumber, FollowUp> = Map(),  // in the order of their reports
  pub readonly last_number: Int = 0,  // No later run may use a number up to this one again.
}

pub Archive is Json

pub fn Archive.new() -> Archive { Archive {} }

// Whether a run can go on from the last number. Counting one at a time, no worker gets halfway to
// the largest Int.
pub fn Archive.has_sound_numbers(self) -> Bool {
  @last_number <= Int.max_value() / 2
    and @answers.all((id, _) => Int(id) <= @last_number)
    and @follow_ups.all((case, follow_up) => {
      Int(case) <= @last_number and follow_up.leads.all((id, _) => Int(id) <= @last_number)
    })
}

spec fn Archive.owes_summary(self, case: CaseNumber) -> Bool {
  @follow_ups.get(case) is some(follow_up) and not follow_up.is_summarized
}

pub fn Archive.apply(edit self, change: Change) {
  // A follow-up is saved as it's given, and no other change ends one.
  claim every case: CaseNumber {
    if change is :followed(number, follow_up) and number == case {
      @follow_ups.get(case) == follow_up
    } else {
      @owes_summary(case) == (old self).owes_summary(case)
    }
  }

  match change {
    // The answers of a service that has left the config are kept, in case it comes back.
    :answered(id, answers) => {
      @last_number = max(@last_number, Int(id))
      edit kept = @answers.get_or_insert(id, answers)
      for service, opinion in answers.by_service { kept.by_service[service] = opinion }
    }
    :followed(case, follow_up) => {
      @last_number = max(@last_number, Int(case))
      for id, _ in follow_up.leads { @last_number = max(@last_number, Int(id)) }
      @follow_ups[case] = follow_up
    }
    :telling(case, id, verdict) => {
      edit follow_up = @follow_ups.get(case) else fail NoSuchFollowUp {}
      edit lead = follow_up.leads.get(id) else fail NoSuchFollowUp {}
      lead.told.push(verdict)
    }
    :unfollowed(case) => {
      edit follow_up = @follow_ups.get(case) else fail NoSuchFollowUp {}
      follow_up.is_unfollowed = true
    }
  }
}

pub fn Archive.confirm(edit self, receipt: Receipt) {
  // A follow-up is ended by its own summary's receipt, and by no other.
  claim every number: CaseNumber {
    @owes_summary(number) == ((old self).owes_summary(number) and receipt != :summary(number))
  }

  match receipt {
    :supplement(case, id, verdict) => {
      edit follow_up = @follow_ups.get(case) else fail NoSuchFollowUp {}
      edit lead = follow_up.leads.get(id) else fail NoSuchFollowUp {}
      lead.told = [verdict]
    }
    // Removing it now would cost either the order of the others or a pass over them.
    :summary(case) => {
      edit follow_up = @follow_ups.get(case) else fail NoSuchFollowUp {}
      follow_up.is_summarized = true
    }
  }
}

// Drops what no later run could use.
pub fn Archive.prune(edit self, stale_by: Moment) {
  // A follow-up that's owed a summary is kept, and so are its answers, however old they are.
  claim every case, follow_up in old @follow_ups {
    if not follow_up.is_summarized {
      identical(@follow_ups.get(case), (old @follow_ups).get(case))
        and every id, _ in follow_up.leads { identical(@answers.get(id), (old @answers).get(id)) }
    }
  }

  @follow_ups.retain((_, follow_up) => not follow_up.is_summarized)

  var held = Set<InquiryId>()
  for _, follow_up in @follow_ups {
    for id, _ in follow_up.leads { held.add(id) }
  }

  // This is why no follow-up's answer is dropped.
  prove every _, follow_up in @follow_ups {
    every id, _ in follow_up.leads { held.has(id) }
  }

  @answers.retain((id, answers) => answers.first_at > stale_by or held.has(id))
}
