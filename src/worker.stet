// Does several things at once. One task reads the input, one times the hold on follow-ups after a
// restart, and one for each call waits for its service. They all send events to the task that owns
// the desk.
import io
import json
import queue
import tasks
import ./cases
import ./desk { Actions, Call, CallResult, Desk }
import ./input
import ./ledger { Ledger }
import ./reports { Message, Rejection }
import ./services { Endpoint }

type Event =
  | line(number: Int, List<u8>)
  | end_of_hold
  | end_of_input(failure: Text?)
  | end_of_call(CallResult)

// Neither queue has a limit. Reading ahead lets a mark or an urgent case take effect soonest, and
// the desk already limits the calls.
shared port Events = queue.Queue<Event> { handle }
shared port Calls = queue.Queue<Call> { handle }

fn events(take request: queue.Request<Event>) -> queue.Response<Event> { Events.handle(request) }
fn calls(take request: queue.Request<Call>) -> queue.Response<Call> { Calls.handle(request) }

pub data InputProblems { rejected_lines: Int = 0, read_failure: Text? = none }

pub data OutputLost { reason: Text }

unique type Worker {
  desk: Desk,
  ledger: Ledger,
  problems: InputProblems = InputProblems {},
  has_more_input: Bool = true,
}

// Returns once the input has ended, every case has been reported and no call is under way or can
// start. If it's canceled, it first reports the open cases with what's known.
pub fn run(take desk: Desk, take ledger: Ledger, endpoints: [Endpoint]) -> InputProblems {
  var worker = Worker { desk, ledger }
  with Events = queue.Queue<Event>.new(tasks.unlimited),
      Calls = queue.Queue<Call>.new(tasks.unlimited) {
    tasks.cancel_when(
      () => worker.coordinate(),
      () => { _ = tasks.all(read_input, () => make_calls(endpoints)) },
    )
  }

  worker.problems
}

// A put fails only when the worker is stopping, and then nobody needs the event.
fn announce(take event: Event) { _ = queue.put(events, event) }

fn read_input() {
  input.read(
    on_line: (number, line) => announce(:line(number, copy line)),
    on_end_of_input: failure => announce(:end_of_input(failure)),
    on_end_of_hold: () => announce(:end_of_hold),
  )
}

fn make_calls(endpoints: [Endpoint]) {
  tasks.workers(
    max_tasks: tasks.unlimited,
    () => queue.pop(calls),
    call => {
      Call { inquiry, permit } = take call
      service = permit.service
      reply = services.ask(endpoints, permit)
      announce(:end_of_call(CallResult { inquiry, service, reply }))
    },
  )
}

fn Worker.coordinate(edit self) {
  // A signal mustn't cut a save or a report short.
  tasks.uncanceled(forever, () => @resume())

  while @has_more_input or not @desk.is_idle() {
    time_left = if @desk.next_step_at() is some(time) { time - Clock.monotonic() } else { forever }
    _ = tasks.limit_waits(time_left, () => queue.wait_for_item(events))
    if tasks.is_canceled() { return tasks.uncanceled(forever, () => @wind_up()) }

    tasks.uncanceled(forever, () => @handle_round())
  }
}

fn Worker.resume(edit self) {
  @tell_time()
  @carry_out(@desk.resume(@ledger.archive), [])
}

// Everything that has arrived is taken in before any call is chosen.
fn Worker.handle_round(edit self) {
  // Saving comes first, so that a crash can't hand back a call or lose a reported case's marks.
  claim before hand_out(_) { last Ledger.save returned _ }
  claim before deliver(_) { last Ledger.save returned _ }
  claim before Ledger.save(_, _, _) { Worker.take_in_events returned _ and Desk.step returned _ }

  rejections = @take_in_events()
  @carry_out(@desk.step(), rejections)
}

fn Worker.wind_up(edit self) {
  claim before deliver(_) { last Ledger.save returned _ }
  claim before Ledger.save(_, _, _) { Worker.take_in_events returned _ }

  rejections = @take_in_events()
  @carry_out(@desk.wind_up(), rejections)
}

fn Worker.carry_out(edit self, take actions: Actions, rejections: [Message]) {
  // A follow-up is saved before its report is written, and a message counts as told only after.
  claim before deliver(_) { last Ledger.save returned _ }
  claim before Ledger.confirm(_, _) { last deliver returned _ }

  Actions { changes, calls: to_make, messages, receipts } = take actions
  @ledger.save(@desk.gate.quotas, changes)
  hand_out(to_make)
  deliver(rejections + messages)
  @ledger.confirm(receipts)
}

fn Worker.tell_time(edit self) {
  @desk.advance(Clock.monotonic())
  @desk.set_date(Clock.now())
}

// Returns the messages about any lines that were rejected.
fn Worker.take_in_events(edit self) -> List<Message> {
  // Deadlines and the ends of calls are counted from now, however long the worker has slept.
  claim before Worker.take_in(_, _, _) { Desk.advance returned _ }

  var rejections = List<Message>()
  @tell_time()
  for event in take queue.drain(events) { @take_in(event, edit rejections) }
  rejections
}

fn hand_out(take to_make: List<Call>) {
  for call in take to_make { _ = queue.put(calls, call) }
}

fn Worker.take_in(edit self, take event: Event, edit rejections: List<Message>) {
  // A line's marks reach the gate and the ledger, even if it's rejected.
  claim if old event is :line(_, line) {
    every mark in cases.parse(line, (old @desk).gate.secrets).marks {
      @desk.gate.secrets.has(mark) and @ledger.has(mark)
    }
  }

  // They're in force before its case is taken in.
  claim before Desk.accept(desk, _) {
    last cases.parse returned arrival
      and every mark in arrival.marks { desk.gate.secrets.has(mark) }
  }

  match take event {
    :end_of_call(call) => @desk.record(call)
    :end_of_hold => @desk.end_hold()
    :end_of_input(failure) => {
      (@has_more_input, @problems.read_failure) = (false, failure)
      @desk.end_hold()
    }
    :line(number, line) => {
      arrival = cases.parse(line, @desk.gate.secrets)
      for mark in arrival.marks {
        @desk.mark(mark)
        @ledger.add_mark(mark)
      }

      rejection = match arrival.outcome {
        :accepted(case) => return @desk.accept(case)
        :unfollow(id) => {
          if @desk.unfollow(id) { return }
          Rejection { line: number, case: id, reason: "no such follow-up" }
        }
        :rejected(case, reason) => Rejection { line: number, case, reason }
      }

      @problems.rejected_lines += 1
      rejections.push(:rejection(rejection))
    }
  }
}

fn deliver(messages: [Message]) {
  if messages.is_empty() { return }

  var lines = ""
  for message in messages { lines.add("{json.encode(message)}\n") }
  io.write_stdout(lines) catch e { fail OutputLost { reason: "{e.unquoted()}" } }
}
