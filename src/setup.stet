// Reads the operator's setup: config.json, and the lists and tokens that it names in its folder.
import format
import io
import json { Json }
import settings
import system
import web
import ./inquiries { Profile }
import ./lists { KnownList }
import ./quotas { Period }
import ./secrecy { Mark }
import ./services { Endpoint }
import ./verdicts { Opinion, Trust }

pub data Config is Json {
  // This has no default, so that nobody can forget it.
  internal: List<Text>,
  lists: List<ListEntry> = [],
  services: List<ServiceEntry> = [],
  remember_seconds: Period = 1h,
}

pub data ListEntry { name: Text, file: Text, says: Opinion, trust: Trust }
  where says is not :unknown, "a list says either malicious or harmless"

pub data ServiceEntry {
  url: system.Setting,
  token_file: Text? = none,
  timeout_seconds: Period = 10s,
  profile: format.Flat<Profile>,
}

// `profiles` and `endpoints` have the same services, in the order in which they're asked.
pub data Setup {
  internal: List<Mark>,
  known: List<KnownList>,
  profiles: List<Profile>,
  endpoints: List<Endpoint>,
  memory: Duration,
}

pub data BadSetup { reason: Text }

pub fn prepare(config: Config, folder: Path) -> Setup {
  var names = Set<Text>()
  for name in config.lists.map(list => list.name)
      + config.services.map(entry => entry.profile.value.name) {
    if not names.add(name) { fail BadSetup { reason: "two sources are named {name}" } }
  }

  var internal = List<Mark>()
  for name in config.internal {
    internal += secrecy.parse_marks(name)
      else fail BadSetup { reason: "{json.quote(name)} isn't a domain or a network" }
  }

  entries = config.services.sorted_by(
    entry => (-entry.profile.value.trust, entry.profile.value.delay_seconds)
  )
  Setup {
    internal,
    known: config.lists.map(entry => read_list(entry, folder)),
    profiles: entries.map(entry => entry.profile.value),
    endpoints: entries.map(entry => endpoint(entry, folder)),
    memory: config.remember_seconds,
  }
}

fn read_list(entry: ListEntry, folder: Path) -> KnownList {
  text = read_beside_config(folder, entry.file)
  KnownList.parse(entry.name, entry.says, entry.trust, text) catch e {
    fail BadSetup {
      reason: "{entry.file}:{e.line_number}: not an indicator, a network or a pattern",
    }
  }
}

fn endpoint(entry: ServiceEntry, folder: Path) -> Endpoint {
  name = entry.profile.value.name
  url = settings.parse_url(entry.url)
    else fail BadSetup { reason: "{name}: url isn't an http or https URL" }
  token = entry.token_file.map(file => read_beside_config(folder, file))
  client = web.Client {
    site: web.site(url),
    auth: token.map(text => web.bearer_from_secret(text.trim(), url)),
    timeout: entry.timeout_seconds,
  } catch e {
    fail BadSetup { reason: "{name}: {e.operator_message()}" }
  }

  Endpoint { name, client }
}

fn read_beside_config(folder: Path, file: Str) -> Text {
  path = folder.inside(file) else fail BadSetup { reason: "{file} isn't inside the setup folder" }
  io.read_text(path) catch e { fail BadSetup { reason: "{e.unquoted()}" } }
}
