// What a desk leaves for the next run, and how it picks up what the last one left.
part of desk

// Call this once, before any input.
pub fn Desk.resume(edit self, saved: Archive) {
  @last_number = saved.last_number
  for id in saved.answers.keys().sorted() {
    answers = saved.answers.get(id) else panic("it's one of the keys")
    @recall(id, answers)
    @review(id)
  }
}

fn Desk.recall(edit self, id: InquiryId, answers: Answers) {
  // If the clock has been set back, nobody knows how old they are.
  first_at = @time_of(if answers.first_at > @date { Moment.epoch() } else { answers.first_at })
  fresh = Inquiry(answers.indicator, @known, @services)
  @add_inquiry(id, inquiries.with_answers(fresh, answers.by_service, first_at))
}

fn Desk.save_answers(edit self, id: InquiryId) {
  inquiry = @inquiry(id)
  first_at = @date_of(inquiry.first_answer_at else panic("it has just had an answer"))
  answers = Answers { indicator: inquiry.indicator, first_at, by_service: inquiry.answers() }
  @changes.push(:answered(id, answers))
}

fn Desk.date_of(self, time: MonotonicTime) -> Moment { @date + (time - @now) }

fn Desk.time_of(self, date: Moment) -> MonotonicTime { @now + (date - @date) }
