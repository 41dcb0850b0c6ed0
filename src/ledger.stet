// What has to outlast the process: the confidential marks, the calls that still count against a
// quota, and the archive. Each is in its own file, which is only ever replaced whole. The archive
// may be large, so a fourth file has the changes since it was last written.
import io
import json { Json }
import ./archive { Archive, Change, Receipt }
import ./inquiries { Profile }
import ./quotas { Quota }
import ./secrecy { Mark }

// Calls are saved in batches, so that the file stays small whatever the quota. Their times are
// rounded up, so after a restart a call may count for this much of a period too long.
const batches_per_period = 100

data SavedMarks { marks: Set<Mark> = Set() }
data SavedCalls { by_service: Map<Text, Usage> = Map() }
data Usage { running: Size = 0, ended: List<Batch> = [] }
data Batch { by: Moment, calls: Size }

// Changes apply to the archive of the same edition. A later edition already has them.
data SavedArchive { edition: Int = 0, archive: Archive = Archive() }
data SavedChanges { edition: Int = 0, entries: List<Entry> = [] }
type Entry = change(Change) | receipt(Receipt)

SavedMarks is Json { is_saved = true }
SavedCalls is Json { is_saved = true }
SavedArchive is Json { is_saved = true }
SavedChanges is Json { is_saved = true }

pub data LedgerError { reason: Text }

// One instant on both clocks. Converting by the same one both ways gives back the very time that
// was saved, so restarts don't round it up again and again.
data Anchor { wall: Moment, monotonic: MonotonicTime }

pub unique type Ledger {
  folder: Path,
  lock: io.Lock,
  anchor: Anchor,
  services: List<Profile>,
  saved_marks: SavedMarks,
  has_new_marks: Bool = false,
  saved_calls: SavedCalls,
  memory: Duration,  // how long an answer is reused
  pub readonly archive: Archive,
  saved_changes: SavedChanges,
  bytes_until_rewrite: Int = 0,
}
  claim every method {
    every mark: Mark {
      if (old self).has(mark) { @has(mark) }
    }
  }

pub fn Ledger.open(folder: Path, services: [Profile], memory: Duration) -> Ledger {
  io.make_private_folders(folder) catch e { fail LedgerError { reason: "{e.unquoted()}" } }

  // Two workers would each spend the whole quota.
  lock = io.lock("{folder}/", 0s) catch e {
    fail LedgerError {
      reason: if e.reason is :busy { "another worker is using it" } else { "{e.unquoted()}" },
    }
  }

  (kept, saved_changes) = load_archive(folder, stale_by: Clock.now() - memory)
  Ledger {
    folder,
    lock,
    anchor: Anchor.now(),
    services,
    saved_marks: load<SavedMarks>(folder, "marks.json") else SavedMarks {},
    saved_calls: load<SavedCalls>(folder, "calls.json") else SavedCalls {},
    memory,
    archive: kept,
    saved_changes,
  }
}

fn load_archive(folder: Path, stale_by: Moment) -> (Archive, SavedChanges) {
  var saved = load<SavedArchive>(folder, "archive.json") else SavedArchive {}
  var since = load<SavedChanges>(folder, "changes.json") else SavedChanges {}
  if since.edition > saved.edition {
    fail LedgerError { reason: "archive.json is missing or out of date" }
  }

  if since.edition < saved.edition { since = SavedChanges { edition: saved.edition } }

  replay(edit saved.archive, since.entries) catch _ {
    fail LedgerError { reason: "changes.json is damaged: it names a follow-up that isn't saved" }
  }

  if not saved.archive.has_sound_numbers() {
    fail LedgerError { reason: "archive.json or changes.json is damaged: a number is too large" }
  }

  saved.archive.prune(stale_by)
  (saved.archive, since)
}

fn replay(edit kept: Archive, entries: [Entry]) {
  for entry in entries {
    match entry {
      :change(change) => kept.apply(change)
      :receipt(receipt) => kept.confirm(receipt)
    }
  }
}

fn Anchor.now() -> Anchor { Anchor { wall: Clock.now(), monotonic: Clock.monotonic() } }

fn Anchor.to_wall(self, time: MonotonicTime) -> Moment { @wall + (time - @monotonic) }

// A damaged file is an error, since starting afresh would lift every mark or refill every quota.
fn load<T: Json + Owned>(folder: Path, name: Str) -> T? {
  contents = io.read("{folder}/{name}") catch e {
    if e.reason is :missing { return none }
    fail LedgerError { reason: "{e.unquoted()}" }
  }

  json.decode_saved<T>(contents) catch e { fail LedgerError { reason: "{name} is damaged: {e}" } }
}

fn store(folder: Path, name: Str, contents: Str) {
  io.save_private("{folder}/{name}", contents) catch e {
    fail LedgerError { reason: "{e.unquoted()}" }
  }
}

// Earlier versions saved an IPv4-compatible address as it was written.
pub fn Ledger.marks(self) -> List<Mark> {
  saved = @saved_marks.marks.keys()
  Set.of(saved + saved.map(mark => mark.unwrapped())).keys()
}

// Returns each service's quota, less the calls of earlier runs.
pub fn Ledger.quotas(self) -> List<Quota> {
  @services.map(service => {
    usage = @saved_calls.by_service.get(service.name) else Usage {}

    // A call that was under way when the last run stopped has ended by now, and so has one that
    // seems to be in the future.
    var ends = List<MonotonicTime>()
    for batch in usage.ended + [Batch { by: @anchor.wall, calls: usage.running }] {
      ends.grow_by(batch.calls, @anchor.monotonic - max(@anchor.wall - batch.by, 0s))
    }

    Quota.new(service.quota, ends)
  })
}

pub spec fn Ledger.has(self, mark: Mark) -> Bool { @saved_marks.marks.has(mark) }

// The mark is stored by the next `save`.
pub fn Ledger.add_mark(edit self, mark: Mark) {
  claim @has(mark) and @has_new_marks == (old @has_new_marks or not (old self).has(mark))

  if @saved_marks.marks.add(mark) { @has_new_marks = true }
}

// Stores whatever has changed. It keeps the calls of a service that has left the config, in case it
// comes back.
pub fn Ledger.save(edit self, quotas: [Quota], changes: [Change] = []) {
  if @has_new_marks { store(@folder, "marks.json", json.encode(@saved_marks)) }
  @has_new_marks = false

  // The clocks part if the date is corrected or the machine sleeps.
  now = Anchor.now()
  if (@anchor.to_wall(now.monotonic) - now.wall).abs() > 1s { @anchor = now }

  var calls = @saved_calls
  for position, service in @services {
    calls.by_service[service.name] = usage_of(quotas[position], @anchor)
  }

  if calls != @saved_calls { store(@folder, "calls.json", json.encode(calls)) }
  @saved_calls = calls
  @save_entries(changes.map(change => :change(change)))
}

// Call this only once the messages have been written.
pub fn Ledger.confirm(edit self, receipts: [Receipt]) {
  @save_entries(receipts.map(receipt => :receipt(receipt)))
}

// The whole archive is written again once writing its changes has cost as much as that did.
fn Ledger.save_entries(edit self, take entries: List<Entry>) {
  if entries.is_empty() { return }

  replay(edit @archive, entries) catch _ { panic("a follow-up is saved until its summary") }
  @saved_changes.entries.append(entries)
  recent = json.encode(@saved_changes)
  @bytes_until_rewrite -= recent.size
  if @bytes_until_rewrite > 0 { return store(@folder, "changes.json", recent) }

  @archive.prune(stale_by: Clock.now() - @memory)
  edition = @saved_changes.edition + 1
  whole = json.encode(SavedArchive { edition, archive: @archive })
  store(@folder, "archive.json", whole)
  (@saved_changes, @bytes_until_rewrite) = (SavedChanges { edition }, whole.size)
}

fn usage_of(quota: Quota, anchor: Anchor) -> Usage {
  step = max(quota.limit.per_seconds / batches_per_period, 1ms)
  var ended = List<Batch>()
  for end in quota.recent {
    time = anchor.to_wall(end)
    if edit ended.last() is some(batch) and time <= batch.by {
      batch.calls += 1
    } else {
      ended.push(Batch { by: time.round_up(step), calls: 1 })
    }
  }

  Usage { running: quota.running, ended }
}
