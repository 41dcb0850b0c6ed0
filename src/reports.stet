// What the analysts are told.
import json { Json }
import ./indicators { Kind }
import ./inquiries { Inquiry, Lookup }
import ./verdicts { Opinion, Verdict }

pub type Message = report(Report) | supplement(Supplement) | summary(Report) | rejection(Rejection)

pub Message is Json { tag = :member("type") }

pub type Report {
  pub readonly case: Text,
  pub readonly ended: Ending? = none,  // only in a summary
  pub readonly verdict: Verdict,
  pub readonly indicators: List<Finding>,
  pub readonly unread_link: Bool = false,
}
  claim if @unread_link { @verdict is not :harmless }

pub Report is Json { omits_defaults = true }

// Why a follow-up ended.
pub type Ending = settled | expired | stopped

// `verdict` is the case's as it now stands, and `was` is the indicator's before the late answer.
pub data Supplement { case: Text, verdict: Verdict, was: Verdict, indicator: Finding }

pub data Rejection { line: Int, case: Text?, reason: Text }

pub data Finding { kind: Kind, value: Text, verdict: Verdict, evidence: List<Evidence> }

pub data Evidence { source: Text, says: Opinion, why: Reason? = none }

// Why a source says "unknown".
pub type Reason =
  | no_record
  | withheld
  | timed_out
  | failed
  | quota_exhausted
  | pending
  | not_needed
  | not_asked

pub fn Report.new(
  case: Str,
  take findings: List<Finding>,
  has_unread_link: Bool,
  ended: Ending? = none,
) -> Report {
  claim result.unread_link == has_unread_link

  verdict = verdicts.of_case(findings.map(each => each.verdict), has_unread_link)
  Report { case, ended, verdict, indicators: findings, unread_link: has_unread_link }
}

// `is_withheld` is for an indicator that this case may not ask about, though others may.
pub fn finding(inquiry: Inquiry, is_withheld: Bool = false) -> Finding {
  claim result.verdict == inquiry.tally().verdict()

  tally = inquiry.tally()
  listed = inquiry.listings.map(listing => Evidence { source: listing.list, says: listing.says })
  asked = inquiry.lookups.filter_map(lookup => evidence(lookup, tally.is_settled(), is_withheld))
  Finding {
    kind: inquiry.indicator.kind,
    value: inquiry.indicator.value,
    verdict: tally.verdict(),
    evidence: listed + asked,
  }
}

fn evidence(lookup: Lookup, is_settled: Bool, is_withheld: Bool) -> Evidence? {
  claim (result is none) == (lookup.progress is :inapplicable)

  // A service says just what it answered. If it didn't answer, it says "unknown", with a reason.
  claim if result is some(shown) {
    if lookup.progress is :answered(opinion) {
      shown.says == opinion
    } else {
      shown.says is :unknown and shown.why is not none
    }
  }

  source = lookup.service.name
  why: Reason = match lookup.progress {
    :inapplicable => return none
    :answered(:unknown) => :no_record
    :answered(says) => return Evidence { source, says }
    :withheld => :withheld
    :waiting(_) if is_withheld => :withheld
    :running => :pending
    :waiting(_) | :given_up(_) => match lookup.setback {
      some(:timed_out) => :timed_out
      some(:failed) => :failed
      some(:quota_exhausted) => :quota_exhausted
      none => if is_settled { :not_needed } else { :not_asked }
    }
  }

  Evidence { source, says: :unknown, why }
}
