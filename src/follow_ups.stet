// A follow-up goes on asking about a reported case's unsettled indicators, and ends in a summary.
part of desk

// Starts the asking for a case that has just come to be followed up. That may end at once.
fn Desk.follow(edit self, number: CaseNumber, is_unfollowed: Bool) {
  @draw_on_other_inquiries(@file(number).inquiries)

  // One that's already over mustn't hurry the lookups of those that go on.
  @end_if_due(number, is_unfollowed)
  if @files.stage(number) is :concluded { return }

  (waiter, now) = (@files.waiter(number), @now)
  for id in copy @file(number).inquiries {
    if @keeps_inside(number, id) { continue }

    @inquiry(id).add_waiter(waiter, now)
    if not @is_settled(id) { @review(id) }
  }
}

// Gives stale inquiries the answers that a new case would reuse, and a share in the calls under
// way.
fn Desk.draw_on_other_inquiries(edit self, ids: [InquiryId]) {
  var changed = Map<InquiryId, Verdict>()  // each with its earlier verdict
  for id in ids {
    was = @verdict(id)
    for other in @same_indicator(id) {
      if other != id and not @is_stale(other) and @take_answers(id, from: other) {
        changed[id] = was
      }
    }
  }

  for id in ids {
    for other in @same_indicator(id) {
      for service in 0..@services.size { @share_call(id, service, caller: other) }
    }
  }

  for id, was in changed { @supplement(id, was) }
  for id, _ in changed { @review(id) }
}

// Returns whether the other inquiry had any that this one lacked.
fn Desk.take_answers(edit self, id: InquiryId, from: InquiryId) -> Bool {
  var has_taken = false
  for service in 0..@services.size {
    :answered(opinion) = @inquiry(from).lookups[service].progress else continue
    if @finish(id, service, :answer(opinion)) { has_taken = true }
  }

  has_taken
}

// Has an inquiry wait for another's call, if that's under way and it needs the same answer.
fn Desk.share_call(edit self, id: InquiryId, service: Size, caller: InquiryId) {
  if @inquiry(id).lookups[service].progress is not :waiting(_) or @is_settled(id) { return }

  edit sharers = @under_way.get((caller, service)) else return
  sharers.add(id)
  @inquiry(id).start(service)
  @review(id)
}

// Returns the other inquiries about this one's indicator that have a follow-up under way.
fn Desk.followed_elsewhere(self, id: InquiryId) -> List<InquiryId> {
  @same_indicator(id).filter(other => other != id and not @inquiry(other).follow_ups.is_empty())
}

// Stops every follow-up with this id, and returns whether there was one.
pub fn Desk.unfollow(edit self, id: Str) -> Bool {
  numbers = @files.owed_summary(id)
  for number in numbers {
    if @files.stage(number) is :open(deadline, some(plan)) {
      @files.set_stage(number, :open(deadline, FollowUpPlan { ..plan, is_unfollowed: true }))
    } else {
      @changes.push(:unfollowed(number))
      @end_if_due(number, is_unfollowed: true)
    }
  }

  not numbers.is_empty()
}

table ending(is_settled: Bool, is_time_over: Bool, is_unfollowed: Bool) -> Ending? {
  true  | _     | _     => :settled
  false | true  | _     => :expired
  false | false | true  => :stopped
  false | false | false => none
}

// Writes the summary of a follow-up that's under way, if there's a reason to end it.
fn Desk.end_if_due(edit self, number: CaseNumber, is_unfollowed: Bool = false) {
  :followed_up(until) = @files.stage(number) else return

  // A later case may have unsettled a verdict, by starting a failed lookup over.
  if @file(number).unsettled.is_empty() {
    awaited =
      @file(number).inquiries.filter(id => not (@is_settled(id) or @keeps_inside(number, id)))
    @file(number).unsettled = Set.of(awaited)
  }

  ended = ending(@file(number).unsettled.is_empty(), @now >= until, is_unfollowed) else return
  @messages.push(:summary(@draw_up(number, ended)))
  @receipts.push(:summary(number))
  waiter = @files.waiter(number)
  @files.set_stage(number, :concluded)
  if not @closings.has(number) { @closings.set(number, @now) }

  for id in copy @file(number).inquiries {
    @inquiry(id).remove_waiter(waiter)
    if not @is_settled(id) { @review(id) }
  }
}

// Many follow-ups may share an inquiry, so they're visited only at the moment that it's settled.
fn Desk.review_follow_ups(edit self, id: InquiryId) {
  is_settled = @is_settled(id)
  was_settled = replace(edit @inquiry(id).was_settled, is_settled)
  if was_settled or not is_settled { return }

  for number in @inquiry(id).follow_ups.cases() {
    @file(number).unsettled.swap_remove(id)
    @end_if_due(number)
  }
}

// A service that has no quota for follow-ups may have some for a new case, which then mustn't pass
// it over for a less trusted one.
fn Desk.reconsider_quotas(edit self, id: InquiryId, tier: Tier) {
  if not @inquiry(id).is_only_followed() or @is_settled(id) { return }

  for service in 0..@services.size {
    if @gate.quotas[service].has_room(tier) { @inquiry(id).note_room(service) }
  }
}
