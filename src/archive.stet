// The answers that outlast a run. The desk says what has changed, and the ledger stores it.
import json { Json }
import ./backlogs { InquiryId }
import ./indicators { Indicator }
import ./verdicts { Opinion }

// One inquiry's answers, each under its service's name.
pub data Answers { indicator: Indicator, first_at: Moment, by_service: Map<Text, Opinion> }

pub type Change = | answered(InquiryId, Answers)

pub type Archive {
  pub readonly answers: Map<InquiryId, Answers> = Map(),
  pub readonly last_number: Int = 0,  // No later run may use a number up to this one again.
}

pub Archive is Json

pub fn Archive.new() -> Archive { Archive {} }

pub fn Archive.apply(edit self, change: Change) {
  match change {
    // The answers of a service that has left the config are kept, in case it comes back.
    :answered(id, answers) => {
      @last_number = max(@last_number, Int(id))
      edit kept = @answers.get_or_insert(id, answers)
      for service, opinion in answers.by_service { kept.by_service[service] = opinion }
    }
  }
}

// Drops what no later run could use.
pub fn Archive.prune(edit self, stale_by: Moment) {
  @answers.retain((_, answers) => answers.first_at > stale_by)
}
