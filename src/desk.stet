// Runs the cases: shares their inquiries, spends the quotas and reports. It does no I/O. The worker
// tells it the time and what has happened, and then calls `step` to learn what to do.
part follow_ups, restarts

import ./agendas { Agenda }
import ./archive { Answers, Archive, Change, FollowUp, Lead, Receipt }
import ./backlogs { Backlog, InquiryId }
import ./case_files { CaseFile, CaseFiles, FollowUpPlan }
import ./cases { Case }
import ./gate { Gate, Permit }
import ./indicators { Indicator }
import ./inquiries { Inquiry, Profile, Reply }
import ./lists { KnownList }
import ./parents
import ./quotas { Tier }
import ./reports { Ending, Finding, Message, Report, Supplement }
import ./secrecy { Mark, Secrets }
import ./verdicts { Verdict }
import ./waiters { CaseNumber }

pub unique data Call { inquiry: InquiryId, permit: Permit }

pub data CallResult { inquiry: InquiryId, service: Size, reply: Reply }

// The changes have to be saved before the rest is done, and the receipts after it.
pub unique data Actions {
  changes: List<Change>,
  calls: List<Call>,
  messages: List<Message>,
  receipts: List<Receipt>,
}

pub unique type Desk {
  known: List<KnownList>,
  services: List<Frozen<Profile>>,
  pub readonly gate: Gate,
  backlogs: List<Backlog>,
  memory: Duration,  // how long an answer is reused, and a reported case gets supplements
  now: MonotonicTime,
  date: Moment = Moment.epoch(),  // the same instant as `now`, for what's saved
  files: CaseFiles = CaseFiles(),
  inquiries: Map<InquiryId, Inquiry> = Map(),
  by_indicator: Map<Indicator, List<InquiryId>> = Map(),  // all but the last are stale
  under_way: Map<(InquiryId, Size), Set<InquiryId>> = Map(),  // the inquiries that share each call
  closings: Agenda<CaseNumber> = Agenda.new(),  // when each reported case may be forgotten
  reviews: Agenda<InquiryId> = Agenda.new(),
  messages: List<Message> = [],
  changes: List<Change> = [],
  receipts: List<Receipt> = [],
  last_number: Int = 0,
  holds_follow_ups: Bool = false,  // after a restart, until the waiting input has been taken in
}
  // The gate is never swapped for one with fewer marks or fresh quotas.
  claim every method except [inquiry, file] { @gate.follows(old @gate) }

// The services have to be in the order in which they're to be asked, as the gate's quotas are.
pub fn Desk.new(
  take known: List<KnownList>,
  services: [Profile],
  take gate: Gate,
  memory: Duration,
  now: MonotonicTime,
) -> Desk {
  require services.size == gate.quotas.size and memory > 0s

  var desk = Desk {
    known,
    services: services.map(service => Frozen.of(service)),
    gate,
    backlogs: services.map(_ => Backlog()),
    memory,
    now,
  }

  desk.advance(now)
  desk
}

// ## What the worker tells it

pub fn Desk.advance(edit self, now: MonotonicTime) {
  @date += now - @now
  @now = now
  @gate.advance(now)
}

pub fn Desk.set_date(edit self, date: Moment) { @date = date }

pub fn Desk.mark(edit self, mark: Mark) {
  claim @gate.secrets.has(mark)

  @gate.mark(mark)
}

pub fn Desk.accept(edit self, case: Case) {
  number = CaseNumber(@next_number())
  ids = case.indicators.map(indicator => @inquiry_about(indicator))
  file = CaseFile {
    id: case.id,
    priority: case.priority,
    inquiries: ids,
    unsettled: Set.of(ids),
    parents: case.parents,
    has_unread_link: case.has_unread_link,
  }

  plan = case.follow_for.map(time => FollowUpPlan { time })
  @files.add(number, file, :open(@now + case.time_allowed, plan))
  if ids.is_empty() { return @report(number) }

  (waiter, now) = (@files.waiter(number), @now)
  var changed = copy ids
  for id in ids {
    @inquiry(id).cases.add(number)
    if @keeps_inside(number, id) {
      @file(number).unsettled.swap_remove(id)
    } else {
      @reconsider_quotas(id, case.priority.tier())
      @inquiry(id).add_waiter(waiter, now)
    }

    if not @gate.secrets.hides(@inquiry(id).indicator) { continue }

    @inquiry(id).withhold()
    for other in @followed_elsewhere(id) {
      @inquiry(other).withhold()
      changed.push(other)
    }
  }

  // A review may report an earlier case, which has to show all that this one has changed.
  for id in changed { @review(id) }
}

pub fn Desk.record(edit self, call: CallResult) {
  @gate.finish(call.service)
  if call.reply is :over_quota(pause) { @gate.pause(call.service, pause) }

  var sharers =
    @under_way.swap_remove((call.inquiry, call.service)) else panic("a call ends just once")

  // A follow-up takes a missing answer from whichever case gets it.
  if call.reply is :answer(_) { sharers.extend(@followed_elsewhere(call.inquiry)) }

  // One that took its answer from another call may have been dropped since.
  for id in @same_indicator(call.inquiry).filter(id => sharers.has(id)) {
    was = @verdict(id)
    if not @finish(id, call.service, call.reply) { continue }

    // This comes first, so that a case that the review reports isn't told the same thing twice.
    @supplement(id, was)
    @review(id)
  }
}

// Returns false if the lookup needs no reply. One that already has an answer keeps it.
fn Desk.finish(edit self, id: InquiryId, service: Size, reply: Reply) -> Bool {
  if not @inquiry(id).lacks_answer(service) { return false }

  now = @now
  @inquiry(id).finish(service, reply, now)
  if reply is :answer(_) { @save_answers(id) }
  true
}

// ## What it tells the worker

pub fn Desk.step(edit self) -> Actions {
  claim may_all_go(result.calls, (old @gate).secrets)

  while @files.deadlines.first_due(@now) is some(number) { @report(number) }
  while @files.follow_up_ends.first_due(@now) is some(number) { @end_if_due(number) }
  while @reviews.pop_due(@now) is some(id) { @review(id) }

  var calls = List<Call>()
  loop {
    said = @messages.size
    while @closings.pop_due(@now) is some(number) { @close(number) }
    for service in 0..@services.size {
      @start_calls(service, edit calls)
      @warn_of_no_quota(service)
    }

    // Withholding a name may have begun or ended a follow-up, which leaves more to do.
    if @messages.size == said { break }
  }

  @actions(calls)
}

fn Desk.actions(edit self, take calls: List<Call>) -> Actions {
  Actions {
    changes: replace(edit @changes, []),
    calls,
    messages: replace(edit @messages, []),
    receipts: replace(edit @receipts, []),
  }
}

// Reports every open case with what's known, and starts no calls.
pub fn Desk.wind_up(edit self) -> Actions {
  while @files.deadlines.first_due(MonotonicTime.distant_future()) is some(number) {
    @report(number)
  }

  @actions([])
}

// Returns when `step` next has something to do, if nothing happens before then.
pub fn Desk.next_step_at(self) -> MonotonicTime? {
  var times: List<MonotonicTime?> = [
    @files.deadlines.next_time(),
    @files.follow_up_ends.next_time(),
    @reviews.next_time(),
    @closings.next_time(),
  ]
  for service, backlog in @backlogs {
    if backlog.most_useful() is not none { times.push(@gate.quotas[service].next_refill()) }
  }

  times.filter_map(time => time).min()
}

// Returns whether every case has been reported and every call has ended.
pub fn Desk.is_idle(self) -> Bool {
  @files.deadlines.next_time() is none and @gate.quotas.all(quota => quota.running == 0)
}

// ## Inquiries

fn Desk.next_number(edit self) -> Int {
  @last_number += 1
  @last_number
}

fn Desk.inquiry(self, id: InquiryId) -> edit Inquiry {
  @inquiries.get(id) else panic("an inquiry is kept while a case or a call refers to it")
}

fn Desk.verdict(self, id: InquiryId) -> Verdict { @inquiry(id).tally().verdict() }

fn Desk.is_settled(self, id: InquiryId) -> Bool { @inquiry(id).tally().is_settled() }

// A stale inquiry goes on serving the cases that it has, but gets no new ones.
fn Desk.inquiry_about(edit self, indicator: Indicator) -> InquiryId {
  if @by_indicator.get(indicator)?.last() is some(id) and not @is_stale(id) { return id }

  id = InquiryId(@next_number())
  @add_inquiry(id, Inquiry(indicator, @known, @services))
  id
}

fn Desk.add_inquiry(edit self, id: InquiryId, take inquiry: Inquiry) {
  @by_indicator.get_or_insert(inquiry.indicator, []).push(id)
  @inquiries[id] = inquiry
}

// An inquiry that no case has is kept for as long as its answers can be reused.
fn Desk.retire(edit self, id: InquiryId) {
  if @inquiry(id).first_answer_at is some(time) and not @is_stale(id) {
    return @reviews.set(id, time + @memory)
  }

  indicator = @inquiry(id).indicator
  others = @same_indicator(id).filter(other => other != id)
  if others.is_empty() {
    @by_indicator.swap_remove(indicator)
  } else {
    @by_indicator[indicator] = others
  }

  @inquiries.swap_remove(id)
}

// Returns every inquiry about this one's indicator, itself included, with the oldest first.
fn Desk.same_indicator(self, id: InquiryId) -> List<InquiryId> {
  @by_indicator.get(@inquiry(id).indicator) else panic("every inquiry is listed by its indicator")
}

fn Desk.is_stale(self, id: InquiryId) -> Bool {
  @inquiry(id).first_answer_at is some(time) and @now - time >= @memory
}

// Brings the cases, the backlogs and the timers into line with an inquiry. Call it after every
// change to one.
fn Desk.review(edit self, id: InquiryId) {
  if @inquiry(id).cases.is_empty() { return @retire(id) }

  @review_follow_ups(id)
  while @inquiry(id).open_cases.first() is some(number) and @is_settled(id) {
    @stop_waiting(number, id)
    if @file(number).unsettled.is_empty() { @report(number) }
  }

  for service in 0..@services.size {
    if @inquiry(id).wants(service, @now) {
      was_warned = @inquiry(id).lookups[service].setback == :quota_exhausted
      usefulness = @inquiry(id).usefulness(service)
      @backlogs[service].put(id, usefulness, was_warned)
    } else {
      @backlogs[service].remove(id)
    }
  }

  @reviews.set(id, @inquiry(id).next_change(@now))
}

// ## Calls

spec fn may_all_go(calls: [Call], secrets: Secrets) -> Bool {
  every call in calls { not secrets.hides(call.permit.indicator) }
}

fn Desk.start_calls(edit self, service: Size, edit calls: List<Call>) {
  proved require may_all_go(calls, @gate.secrets)
  claim identical(@gate.secrets, old @gate.secrets) and may_all_go(calls, @gate.secrets)

  // While follow-ups are held back, no permit is asked for in their name.
  claim before Gate.request(_, _, _, tier) { tier is not :follow_up or not old @holds_follow_ups }

  while @backlogs[service].most_useful() is some(id) {
    tier = @inquiry(id).tier()
    if tier is :follow_up and @holds_follow_ups { return }
    if not @services[service].has_free_slot(@gate.quotas[service].running, tier) { return }

    // The name under a parent may have been marked while it waited.
    sponsor = @inquiry(id).sponsor() else panic("a wanted service has a case waiting for it")
    if @keeps_inside(sponsor, id) {
      @withdraw(sponsor, id)
      continue
    }

    match take @gate.request(service, @inquiry(id).indicator, tier) {
      :granted(permit) => {
        @start(id, service)
        calls.push(Call { inquiry: id, permit })
      }
      :withheld => @inquiry(id).withhold()  // It was marked while it waited.
      :no_room => return
    }

    @review(id)
  }
}

fn Desk.start(edit self, id: InquiryId, service: Size) {
  @inquiry(id).start(service)
  @under_way[(id, service)] = Set.of([id])
  for other in @same_indicator(id) {
    if not @inquiry(other).follow_ups.is_empty() { @share_call(other, service, caller: id) }
  }
}

// A follow-up may have taken another case's answer while its own call is still under way.
fn Desk.has_call_under_way(self, id: InquiryId) -> Bool {
  for service in 0..@services.size {
    if @under_way.has((id, service)) { return true }
  }

  @inquiry(id).has_running_call()
}

// Lets the inquiries that this service has no room for move on to the next.
fn Desk.warn_of_no_quota(edit self, service: Size) {
  while @backlogs[service].least_useful_unwarned() is some(id) {
    if @gate.quotas[service].has_room(@inquiry(id).tier()) { return }
    @inquiry(id).note_no_quota(service)
    @review(id)
  }
}

// ## Reports

fn Desk.file(self, number: CaseNumber) -> edit CaseFile { @files.file(number) }

fn Desk.stop_waiting(edit self, number: CaseNumber, id: InquiryId) {
  waiter = @files.waiter(number)
  @inquiry(id).remove_waiter(waiter)
  @file(number).unsettled.swap_remove(id)
}

// A case doesn't wait for a parent that's cut from a secret, so no call starts for its sake. The
// inquiry itself isn't withheld, since another case may have the same domain openly.
fn Desk.keeps_inside(self, number: CaseNumber, id: InquiryId) -> Bool {
  parents.is_cut_from_secret(@inquiry(id).indicator.value, @file(number).parents, @gate.secrets)
}

// Has a case or its follow-up do without an inquiry that isn't settled.
fn Desk.withdraw(edit self, number: CaseNumber, id: InquiryId) {
  @stop_waiting(number, id)
  @review(id)
  if @files.stage(number) is not :open(_, _) {
    @end_if_due(number)
  } else if @file(number).unsettled.is_empty() {
    @report(number)
  }
}

fn Desk.finding(self, number: CaseNumber, id: InquiryId) -> Finding {
  reports.finding(@inquiry(id), is_withheld: @keeps_inside(number, id))
}

fn Desk.draw_up(self, number: CaseNumber, ended: Ending? = none) -> Report {
  file = @file(number)
  findings = file.inquiries.map(id => @finding(number, id))
  Report(file.id, findings, file.has_unread_link, ended)
}

fn Desk.report(edit self, number: CaseNumber) {
  :open(_, follow_up) = @files.stage(number) else panic("a case is reported just once")
  @messages.push(:report(@draw_up(number)))
  @closings.set(number, @now + @memory)

  for id in @file(number).unsettled.keys() {
    @stop_waiting(number, id)
    @review(id)
  }

  plan = follow_up else return @files.set_stage(number, :concluded)
  @files.set_stage(number, :followed_up(until: @now + plan.time))
  @save_follow_up(number, plan)
  @follow(number, plan.is_unfollowed)
}

fn Desk.supplement(edit self, id: InquiryId, was: Verdict) {
  if @verdict(id) == was { return }

  for number in @inquiry(id).cases.keys() {
    if @files.stage(number) is not :open(_, _) { @tell(number, @case_verdict(number), id, was) }
  }
}

fn Desk.case_verdict(self, number: CaseNumber) -> Verdict {
  file = @file(number)
  verdicts.of_case(file.inquiries.map(id => @verdict(id)), file.has_unread_link)
}

fn Desk.tell(edit self, number: CaseNumber, case_verdict: Verdict, id: InquiryId, was: Verdict) {
  indicator = @finding(number, id)
  if @files.stage(number) is :followed_up(_) {
    @changes.push(:telling(number, id, indicator.verdict))
    @receipts.push(:supplement(number, id, indicator.verdict))
  }

  supplement = Supplement { case: @file(number).id, verdict: case_verdict, was, indicator }
  @messages.push(:supplement(supplement))
}

// Forgets a reported case. One whose follow-up is under way comes up again after its summary.
fn Desk.close(edit self, number: CaseNumber) {
  ids = @file(number).inquiries
  if ids.any(id => @has_call_under_way(id)) { return @closings.set(number, @now + @memory) }
  if @files.stage(number) is :followed_up(_) { return }

  @files.remove(number)
  for id in ids {
    @inquiry(id).cases.swap_remove(number)
    if @inquiry(id).cases.is_empty() { @review(id) }
  }
}
