// enrich --setup FOLDER --state FOLDER < CASES
import cli
import client
import io
import settings
import sockets
import system
import ./desk { Desk }
import ./gate { Gate }
import ./ledger { Ledger, LedgerError }
import ./services
import ./setup { Config, Setup }
import ./worker { OutputLost }

// Nothing goes out on the network but through `ask`, which uses up a permit.
claim never uses network except [services.ask]

// Adds reputation information to the security cases on standard input.
data Options {
  setup: cli.File,  // has config.json, and the lists and tokens that it names
  state: cli.File,  // where the marks, spent quotas, answers and follow-ups are kept
}

Options is cli.Cli { setup as "--setup FOLDER", state as "--state FOLDER" }

fn report_error(exit_code: u8, message: Str) -> u8 {
  io.report(exit_code, "enrich: {system.unquoted_line(message)}")
}

fn serve(take ready: Setup, state: Path) -> u8 {
  ledger = Ledger.open(state, ready.profiles, ready.memory) catch e {
    return report_error(2, "can't use the state folder: {e.reason}")
  }

  gate = Gate.new(ready.internal + ledger.marks(), ledger.quotas())
  desk = Desk(take ready.known, ready.profiles, gate, ready.memory, Clock.monotonic())

  // The client's own log would have the indicators in it.
  problems = with Http = client.new_pool(quiet: true) {
    worker.run(desk, ledger, ready.endpoints) catch e {
      return match e {
        OutputLost(lost) => report_error(3, "output was lost: {lost.reason}")
        LedgerError(unsaved) => report_error(3, "can't save the state: {unsaved.reason}")
      }
    }
  }

  if problems.read_failure is some(reason) { return report_error(3, "input was lost: {reason}") }
  if problems.rejected_lines > 0 {
    return report_error(1, "rejected {problems.rejected_lines.with_noun("line", "lines")}")
  }

  0
}

fn main() -> u8 {
  options = cli.read<Options>("enrich") catch e { return cli.report(e) }
  config = settings.load(() => {
    settings.read_json<Config>("{cli.given<Options>().setup.path()}/config.json")
  }) catch e {
    return io.report(2, "enrich: {e}")
  }

  ready = setup.prepare(config, options.setup.path()) catch e { return report_error(2, e.reason) }
  (exit_code, received) =
    sockets.until_signal([:int, :term, :hup], 5s, () => serve(ready, options.state.path()))

  // Shells expect a program to end by the signal that it received.
  if received is some(signal) { Signals.exit_with_signal(signal) }
  exit_code
}
