// How the sources' answers add up to a verdict, and when more answers can't change it.
import json { Json }

// A source with this much trust is believed on its own.
const convincing = 100

pub type Trust = Int where 1 <= it <= 1000

// What a source says. `unknown` is an answer too: the source has no record of the indicator.
pub type Opinion = malicious | harmless | unknown

// These are in order of how much they should worry an analyst.
pub type Verdict = harmless | unknown | suspicious | malicious

pub Opinion is Json
pub Verdict is Json

// The total trust of the sources that stand in each way on one indicator.
pub data Tally {
  malicious: Size = 0,
  harmless: Size = 0,
  awaited: Size = 0,  // They haven't answered, but still may.
  lost: Size = 0,     // They won't answer, because they failed or may not be asked.
}

pub fn Tally.add(edit self, opinion: Opinion, trust: Trust) {
  claim @malicious == old @malicious + if opinion is :malicious { trust } else { 0 }
  claim @harmless == old @harmless + if opinion is :harmless { trust } else { 0 }
  claim @awaited == old @awaited and @lost == old @lost

  match opinion {
    :malicious => @malicious += trust
    :harmless => @harmless += trust
    :unknown => {}
  }
}

pub fn Tally.verdict(self) -> Verdict {
  claim (result is :malicious) == (@malicious - @harmless >= 100)
  claim (result is :suspicious) == (0 < @malicious - @harmless < 100)
  claim (result is :harmless) == (@harmless - @malicious - @awaited - @lost >= 100)

  weigh(@malicious - @harmless, missing: @awaited + @lost)
}

// Returns whether the verdict is the same whatever the awaited sources say.
pub fn Tally.is_settled(self) -> Bool {
  score = @malicious - @harmless
  weigh(score - @awaited, @lost) == weigh(score + @awaited, @lost)
}

// Returns whether one answer from an awaited source with this trust could settle the verdict.
pub fn Tally.could_be_settled_by(self, trust: Trust) -> Bool {
  require trust <= @awaited

  Opinion.all.any(opinion => {
    var after = Tally { ..self, awaited: @awaited - trust }
    after.add(opinion, trust)
    after.is_settled()
  })
}

// To be harmless, an indicator has to stay so even if every missing answer were "malicious".
fn weigh(score: Int, missing: Int) -> Verdict {
  if score >= convincing { return :malicious }
  if score > 0 { return :suspicious }
  if score + missing <= -convincing { :harmless } else { :unknown }
}

// A case's verdict is the worst of its indicators'. If it has none, nothing is known about it, and
// nothing is known of where an unread link leads.
pub fn of_case(verdicts: [Verdict], has_unread_link: Bool) -> Verdict {
  claim (result is :harmless)
    == (not has_unread_link and verdicts.size > 0 and verdicts.all(each => each is :harmless))
  claim (result is :malicious) == verdicts.has(:malicious)
  claim (result is :suspicious) == (verdicts.has(:suspicious) and not verdicts.has(:malicious))

  if verdicts.has(:malicious) { return :malicious }
  if verdicts.has(:suspicious) { return :suspicious }
  if verdicts.has(:unknown) or verdicts.is_empty() or has_unread_link {
    :unknown
  } else {
    :harmless
  }
}

// Parents only ever add to the verdicts of a case that has some, which can't make it look safer.
pub proof fn more_verdicts_are_never_safer(own: [Verdict], all: [Verdict], has_unread_link: Bool) {
  require not own.is_empty() and every verdict in own { all.has(verdict) }

  claim Int(of_case(all, has_unread_link)) >= Int(of_case(own, has_unread_link))
}

// `later` is `now` after any of the awaited sources have answered or been lost.
spec fn may_follow(now: Tally, later: Tally) -> Bool {
  later.malicious >= now.malicious
    and later.harmless >= now.harmless
    and later.lost >= now.lost
    and total(later) <= total(now)
}

spec fn total(tally: Tally) -> Int {
  tally.malicious + tally.harmless + tally.awaited + tally.lost
}

pub proof fn stopping_loses_nothing(now: Tally, later: Tally) {
  require now.is_settled() and may_follow(now, later)

  claim later.verdict() == now.verdict() and later.is_settled()
}

// While a verdict isn't settled, it matters whether the awaited sources all say one thing or the
// other.
pub proof fn asking_can_matter(now: Tally, all_bad: Tally, all_good: Tally) {
  require not now.is_settled()
  require all_bad == Tally { ..now, malicious: all_bad.malicious, awaited: 0 }
  require all_good == Tally { ..now, harmless: all_good.harmless, awaited: 0 }
  require total(all_bad) == total(now) and total(all_good) == total(now)

  claim all_bad.verdict() != all_good.verdict()
}

// Nothing is called harmless that the missing answers, whatever they were, would have made
// otherwise.
pub proof fn silence_is_never_harmless(known: Tally, truth: Tally) {
  require known.verdict() is :harmless
  require truth.malicious >= known.malicious and truth.harmless >= known.harmless
  require total(truth) <= total(known)

  claim truth.verdict() is :harmless
}
