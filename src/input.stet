// Reads standard input, and times the hold on follow-ups. A desk that has taken up saved follow-ups
// holds them back, since the input that's waiting at the start may have a new case or a mark.
import io
import streams
import system
import tasks

// The hold is over when the input ends, or has had nothing to read for a while, or else at a limit.
const quiet_time = 100ms
const longest_hold = 1m
const tick = 10ms

type Activity { has_read: Bool = false }

shared port Reads = Activity { note, take_note }

fn Activity.note(edit self) { @has_read = true }

// Returns whether anything has been read since the last call.
fn Activity.take_note(edit self) -> Bool { replace(edit @has_read, false) }

// `on_line` gets each line that isn't blank, with its number, and `on_end_of_input` gets the reason
// if reading failed. The hold is over at `on_end_of_input` or `on_end_of_hold`, whichever is called
// first.
pub fn read(on_line: fn(Int, [u8]), on_end_of_input: fn(Text?), on_end_of_hold: fn()) {
  with Reads = Activity {} {
    _ = tasks.all(() => on_end_of_input(read_to_end(on_line)), () => time_hold(on_end_of_hold))
  }
}

fn read_to_end(on_line: fn(Int, [u8])) -> Text? {
  read_lines(on_line) catch e {
    return match e {
      io.Error(problem) => "{problem.unquoted()}"
      streams.LineTooLong(_) => panic("a line has no limit")
    }
  }

  none
}

fn read_lines(on_line: fn(Int, [u8])) {
  var lines = streams.LineReader.new_fail_fast(system.no_limit)
  while lines.next(next_chunk) {
    Reads.note()
    whole = lines.line()
    line = if lines.number == 1 { whole.strip_prefix("\u{feff}") else whole } else { whole }
    if not line.trim().is_empty() { on_line(lines.number, line) }
  }
}

// Each chunk counts as activity too, since a long line may take a while to arrive.
fn next_chunk() -> List<u8>? {
  chunk = io.read_stdin_chunk()
  Reads.note()
  chunk
}

// This counts ticks and not the clock's time. While another task is busy nothing is read, and that
// mustn't pass for a quiet input. A file is never quiet, however slow its disk is.
fn time_hold(on_end_of_hold: fn()) {
  (end, is_file) = (Clock.monotonic() + longest_hold, Stdin.stat_file() is :ok(_))
  var quiet = 0s
  while quiet <= quiet_time and Clock.monotonic() < end {
    if tasks.sleep(min(tick, end - Clock.monotonic())) is not :woke { return }
    quiet = if Reads.take_note() or is_file { 0s } else { quiet + tick }
  }

  on_end_of_hold()
}
