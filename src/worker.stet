// Does several things at once: one task reads cases, one for each call waits for its service, and
// one owns the desk and hears from the others.
import io
import json
import queue
import streams
import system
import tasks
import ./cases { Rejection }
import ./desk { Actions, Call, Desk, Outcome }
import ./ledger { Ledger }
import ./reports { Message, Rejected }
import ./services { Endpoint }

// Input that's waiting at the start may have a new case or a mark, so it gets a head start on the
// follow-ups. That's over when there has been nothing to read for a while, or else at a limit.
const quiet_time = 100ms
const longest_head_start = 1m
const tick = 10ms

type Event =
  | line(number: Int, List<u8>)
  | end_of_head_start
  | end_of_input(problem: Text?)
  | outcome(Outcome)

// Neither queue has a limit. Reading ahead lets a mark or an urgent case take effect soonest, and
// the desk already limits the calls.
shared port Events = queue.Queue<Event> { handle }
shared port Calls = queue.Queue<Call> { handle }

fn events(take request: queue.Request<Event>) -> queue.Response<Event> { Events.handle(request) }
fn calls(take request: queue.Request<Call>) -> queue.Response<Call> { Calls.handle(request) }

type Progress { has_read: Bool = false }

shared port Input = Progress { note_progress, take_progress }

fn Progress.note_progress(edit self) { @has_read = true }

// Returns whether anything has been read since the last call.
fn Progress.take_progress(edit self) -> Bool { replace(edit @has_read, false) }

pub data Summary { rejected: Int = 0, input_problem: Text? = none }

pub data OutputLost { reason: Text }

unique type Worker {
  desk: Desk,
  ledger: Ledger,
  summary: Summary = Summary {},
  has_more_input: Bool = true,
}

// Returns once the input has ended, every case has been reported and no call is under way or can
// start. If it's canceled, it first reports the open cases with what's known.
pub fn run(take desk: Desk, take ledger: Ledger, endpoints: [Endpoint]) -> Summary {
  var worker = Worker { desk, ledger }
  with Events = queue.Queue<Event>.new(tasks.unlimited),
      Calls = queue.Queue<Call>.new(tasks.unlimited),
      Input = Progress {} {
    tasks.cancel_when(
      () => worker.coordinate(),
      () => {
        _ = tasks.all(read_input, time_head_start, () => make_calls(endpoints))
      },
    )
  }

  worker.summary
}

// A put fails only when the worker is stopping, and then nobody needs the event.
fn announce(take event: Event) { _ = queue.put(events, event) }

fn read_input() {
  announce_lines() catch e {
    return announce(:end_of_input(match e {
      io.Error(problem) => "{problem.unquoted()}"
      streams.LineTooLong(_) => panic("a line has no limit")
    }))
  }

  announce(:end_of_input(none))
}

// Each chunk counts as progress too, since a long line may take a while to arrive.
fn announce_lines() {
  var lines = streams.LineReader.new_fail_fast(system.no_limit)
  while lines.next(next_chunk) {
    Input.note_progress()
    whole = lines.line()
    line = if lines.number == 1 { whole.strip_prefix("\u{feff}") else whole } else { whole }
    if not line.trim().is_empty() { announce(:line(lines.number, copy line)) }
  }
}

fn next_chunk() -> List<u8>? {
  chunk = io.read_stdin_chunk()
  Input.note_progress()
  chunk
}

// This counts ticks and not the clock's time. While another task is busy nothing is read, and that
// mustn't pass for a quiet input. A file is never quiet, however slow its disk is.
fn time_head_start() {
  (end, is_file) = (Clock.monotonic() + longest_head_start, Stdin.stat_file() is :ok(_))
  var quiet = 0s
  while quiet <= quiet_time and Clock.monotonic() < end {
    if tasks.sleep(min(tick, end - Clock.monotonic())) is not :woke { return }
    quiet = if Input.take_progress() or is_file { 0s } else { quiet + tick }
  }

  announce(:end_of_head_start)
}

fn make_calls(endpoints: [Endpoint]) {
  tasks.workers(
    max_tasks: tasks.unlimited,
    () => queue.pop(calls),
    call => {
      Call { inquiry, permit } = take call
      service = permit.service
      announce(:outcome(Outcome { inquiry, service, reply: services.ask(endpoints, permit) }))
    },
  )
}

fn Worker.coordinate(edit self) {
  // A signal mustn't cut a save or a report short.
  tasks.uncanceled(forever, () => @resume())

  while @has_more_input or not @desk.is_idle() {
    time_left = if @desk.next_step_at() is some(time) { time - Clock.monotonic() } else { forever }
    _ = tasks.limit_waits(time_left, () => queue.wait_for_item(events))
    if tasks.is_canceled() { return tasks.uncanceled(forever, () => @wind_up()) }

    tasks.uncanceled(forever, () => @handle_round())
  }
}

fn Worker.resume(edit self) {
  @tell_time()
  @carry_out(@desk.resume(@ledger.archive), [])
}

// Everything that has arrived is taken in before any call is chosen.
fn Worker.handle_round(edit self) {
  // Saving comes first, so that a crash can't hand back a call or lose a reported case's marks.
  claim before hand_out(_) { last Ledger.save returned _ }
  claim before deliver(_) { last Ledger.save returned _ }
  claim before Ledger.save(_, _, _) { Worker.take_in_events returned _ and Desk.step returned _ }

  rejections = @take_in_events()
  @carry_out(@desk.step(), rejections)
}

fn Worker.wind_up(edit self) {
  claim before deliver(_) { last Ledger.save returned _ }
  claim before Ledger.save(_, _, _) { Worker.take_in_events returned _ }

  rejections = @take_in_events()
  @carry_out(@desk.wind_up(), rejections)
}

fn Worker.carry_out(edit self, take actions: Actions, rejections: [Message]) {
  // A follow-up is saved before its report is written, and a message counts as told only after.
  claim before deliver(_) { last Ledger.save returned _ }
  claim before Ledger.confirm(_, _) { last deliver returned _ }

  Actions { changes, calls: to_make, messages, receipts } = take actions
  @ledger.save(@desk.gate.quotas, changes)
  hand_out(to_make)
  deliver(rejections + messages)
  @ledger.confirm(receipts)
}

fn Worker.tell_time(edit self) {
  @desk.advance(Clock.monotonic())
  @desk.set_date(Clock.now())
}

// Returns the messages about any lines that were rejected.
fn Worker.take_in_events(edit self) -> List<Message> {
  // Deadlines and the ends of calls are counted from now, however long the worker has slept.
  claim before Worker.take_in(_, _, _) { Desk.advance returned _ }

  var rejections = List<Message>()
  @tell_time()
  for event in take queue.drain(events) { @take_in(event, edit rejections) }
  rejections
}

fn hand_out(take to_make: List<Call>) {
  for call in take to_make { _ = queue.put(calls, call) }
}

fn Worker.take_in(edit self, take event: Event, edit rejections: List<Message>) {
  // A line's marks reach the gate and the ledger, even if it's rejected.
  claim if old event is :line(_, line) {
    every mark in cases.parse(line, (old @desk).gate.secrets).marks {
      @desk.gate.secrets.has(mark) and @ledger.has(mark)
    }
  }

  // They're in force before its case is taken in.
  claim before Desk.accept(desk, _) {
    last cases.parse returned arrival
      and every mark in arrival.marks { desk.gate.secrets.has(mark) }
  }

  match take event {
    :outcome(outcome) => @desk.record(outcome)
    :end_of_head_start => @desk.release_follow_ups()
    :end_of_input(problem) => {
      (@has_more_input, @summary.input_problem) = (false, problem)
      @desk.release_follow_ups()
    }
    :line(number, line) => {
      arrival = cases.parse(line, @desk.gate.secrets)
      for mark in arrival.marks {
        @desk.mark(mark)
        @ledger.add_mark(mark)
      }

      rejection = match arrival.outcome {
        :accepted(case) => return @desk.accept(case)
        :unfollow(id) => {
          if @desk.unfollow(id) { return }
          Rejection { case: id, reason: "no such follow-up" }
        }
        :rejected(mistake) => mistake
      }

      @summary.rejected += 1
      rejections.push(:rejection(Rejected {
        line: number,
        case: rejection.case,
        reason: rejection.reason,
      }))
    }
  }
}

fn deliver(messages: [Message]) {
  if messages.is_empty() { return }

  var lines = ""
  for message in messages { lines.add("{json.encode(message)}\n") }
  io.write_stdout(lines) catch e { fail OutputLost { reason: "{e.unquoted()}" } }
}
