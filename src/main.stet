// enrich --setup FOLDER
import cli
import io
import settings
import system
import ./setup { Config }

// Adds reputation information to the security cases on standard input.
data Options { setup: cli.File }

Options is cli.Cli { setup as "--setup FOLDER" }

fn report_error(exit_code: u8, message: Str) -> u8 {
  io.report(exit_code, "enrich: {system.unquoted_line(message)}")
}

fn main() -> u8 {
  options = cli.read<Options>("enrich") catch e { return cli.report(e) }
  config = settings.load(() => {
    settings.read_json<Config>("{cli.given<Options>().setup.path()}/config.json")
  }) catch e {
    return io.report(2, "enrich: {e}")
  }

  _ = setup.prepare(config, options.setup.path()) catch e { return report_error(2, e.reason) }

  0
}
