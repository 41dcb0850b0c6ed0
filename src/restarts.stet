// What a desk leaves for the next run, and how it picks up what the last one left.
part of desk

// Call this once, before any input. It starts no calls. If there are follow-ups to take up, it
// holds every follow-up's calls back until `end_hold`.
pub fn Desk.resume(edit self, saved: Archive) -> Actions {
  claim result.calls.is_empty()

  var subjects = Map<InquiryId, Indicator>()
  for id, answers in saved.answers { subjects[id] = answers.indicator }
  for _, follow_up in saved.follow_ups {
    for id, lead in follow_up.leads { subjects[id] = lead.indicator }
  }

  @last_number = saved.last_number
  @holds_follow_ups = not saved.follow_ups.is_empty()
  for subject in subjects.entry_list().sorted_by(entry => entry.key) {
    @add_inquiry(subject.key, @recall(subject.value, saved.answers.get(subject.key)))
  }

  for number, follow_up in saved.follow_ups { @reopen(number, follow_up) }
  for id, _ in subjects { @review(id) }
  for service in 0..@services.size { @warn_of_no_quota(service) }
  @actions([])
}

// Call this once the input that was waiting at the start has been taken in.
pub fn Desk.end_hold(edit self) { @holds_follow_ups = false }

fn Desk.recall(self, indicator: Indicator, saved: Answers?) -> Inquiry {
  fresh = Inquiry(indicator, @known, @services)
  answers = saved else return fresh

  // If the clock has been set back, nobody knows how old they are.
  first_at = @time_of(if answers.first_at > @date { Moment.epoch() } else { answers.first_at })
  inquiries.with_answers(fresh, answers.by_service, first_at)
}

// Tells a case what has changed, and goes on with its follow-up.
fn Desk.reopen(edit self, number: CaseNumber, saved: FollowUp) {
  reported_at = @time_of(saved.reported_at)
  file = CaseFile {
    id: saved.id,
    priority: saved.priority,
    inquiries: saved.leads.keys(),
    unsettled: Set(),
    parents: saved.parents,
    has_unread_link: saved.has_unread_link,
  }

  @files.add(number, file, :followed_up(until: reported_at + saved.seconds))
  @closings.set(number, reported_at + @memory)
  for id, lead in saved.leads {
    @inquiry(id).cases.add(number)
    if @gate.secrets.hides(lead.indicator) { @inquiry(id).withhold() }
  }

  verdict = @case_verdict(number)
  for id, lead in saved.leads {
    if lead.outdated(@verdict(id)) is some(was) { @tell(number, verdict, id, was) }
  }

  @follow(number, saved.is_unfollowed)
}

// Call this as the case is reported.
fn Desk.save_follow_up(edit self, number: CaseNumber, plan: FollowUpPlan) {
  // The archive may have dropped answers that went stale while the case waited.
  for id in copy @file(number).inquiries { @save_answers(id) }

  file = @file(number)
  follow_up = FollowUp {
    id: file.id,
    priority: file.priority,
    reported_at: @date,
    seconds: plan.time,
    leads: Map.of(file.inquiries, id => {
      (id, Lead { indicator: @inquiry(id).indicator, told: [@verdict(id)] })
    }),
    parents: file.parents,
    has_unread_link: file.has_unread_link,
    is_unfollowed: plan.is_unfollowed,
  }

  @changes.push(:followed(number, follow_up))
}

fn Desk.save_answers(edit self, id: InquiryId) {
  inquiry = @inquiry(id)
  first_at = @date_of(inquiry.first_answer_at else return)
  answers = Answers { indicator: inquiry.indicator, first_at, by_service: inquiry.answers() }
  @changes.push(:answered(id, answers))
}

fn Desk.date_of(self, time: MonotonicTime) -> Moment { @date + (time - @now) }

fn Desk.time_of(self, date: Moment) -> MonotonicTime { @now + (date - @date) }
