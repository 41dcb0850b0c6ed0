// enrich --setup FOLDER < CASES
import cli
import client
import io
import settings
import system
import ./desk { Desk }
import ./gate { Gate }
import ./quotas { Quota }
import ./setup { Config, Setup }
import ./worker

// Adds reputation information to the security cases on standard input.
data Options { setup: cli.File }

Options is cli.Cli { setup as "--setup FOLDER" }

fn report_error(exit_code: u8, message: Str) -> u8 {
  io.report(exit_code, "enrich: {system.unquoted_line(message)}")
}

fn serve(take ready: Setup) -> u8 {
  gate = Gate.new(ready.internal, ready.profiles.map(profile => Quota.new(profile.quota, [])))
  desk = Desk(take ready.known, ready.profiles, gate, ready.memory, Clock.monotonic())

  // The client's own log would have the indicators in it.
  summary = with Http = client.new_pool(quiet: true) {
    worker.run(desk, ready.endpoints) catch e {
      return report_error(3, "output was lost: {e.reason}")
    }
  }

  if summary.input_problem is some(problem) { return report_error(3, "input was lost: {problem}") }
  if summary.rejected > 0 {
    return report_error(1, "rejected {summary.rejected.with_noun("line", "lines")}")
  }

  0
}

fn main() -> u8 {
  options = cli.read<Options>("enrich") catch e { return cli.report(e) }
  config = settings.load(() => {
    settings.read_json<Config>("{cli.given<Options>().setup.path()}/config.json")
  }) catch e {
    return io.report(2, "enrich: {e}")
  }

  ready = setup.prepare(config, options.setup.path()) catch e { return report_error(2, e.reason) }

  serve(ready)
}
