import sim
import system { FakeDisk }
import tasks
import ./archive { Answers }
import ./backlogs { InquiryId }
import ./indicators { Indicator }
import ./quotas { Limit }
import ./verdicts

with Fs, Disk, FileInfo, FileControl = FakeDisk.new()

const services: List<Profile> = [
  Profile { name: "alpha", trust: 100, quota: Limit { calls: 1000, per_seconds: 100s } },
  Profile { name: "beta", trust: 100, quota: Limit { calls: 1000, per_seconds: 10s } },
]

type Service = Int where 0 <= it <= 1
type Milliseconds = Int where 0 <= it <= 999
type Seconds = Int where 0 <= it <= 99
type Word = red | green | blue

type Step = start(Service) | finish(Service) | mark(Word) | pause(Milliseconds) | wait(Seconds)

// A run of the worker, and how long it then stays down.
data Run { steps: List<Step>, downtime: Seconds }

data Made { service: Int, ended: MonotonicTime? = none }

fn count(calls: [Made], service: Int, period: Duration) -> Int {
  now = Clock.monotonic()
  calls.count(call => call.service == service and (call.ended else now) + period > now)
}

// Every call of the last period has to count, and none that's more than 1% older.
fn check_counts(edit quotas: List<Quota>, calls: [Made]) {
  for service, edit quota in quotas {
    quota.advance(Clock.monotonic())
    period = services[service].quota.per_seconds
    counted = quota.running + quota.recent.size
    expect quota.limit == services[service].quota
    expect count(calls, service, period) <= counted <= count(calls, service, period + period / 100)
  }
}

test "restarts lose no mark and no call, and make up none" (runs: List<Run>) {
  // A call that was under way counts from the restart, which has to be one instant to be checked.
  sim.set_max_delay(0ms)

  var calls = List<Made>(), marks = Set<Mark>()
  for run in runs + [Run { steps: [], downtime: 0 }] {
    var ledger = Ledger.open("state", services, 1h), quotas = ledger.quotas()
    for edit call in calls { call.ended = call.ended else Clock.monotonic() }
    expect Set.of(ledger.marks()) == marks
    check_counts(edit quotas, calls)
    ledger.save(quotas)

    for step in run.steps {
      match step {
        :start(service) => {
          expect quotas[service].try_spend(:urgent)
          calls.push(Made { service })
        }
        :finish(service) => {
          edit call =
            calls.first_where(call => call.service == service and call.ended is none) else continue
          call.ended = Clock.monotonic()
          quotas[service].finish()
        }
        :mark(word) => {
          marks.add(:name(word.name))
          ledger.add_mark(:name(word.name))
        }
        :pause(time) => _ = tasks.sleep(1ms * time)
        :wait(time) => _ = tasks.sleep(1s * time)
      }

      check_counts(edit quotas, calls)
      ledger.save(quotas)
    }

    _ = tasks.sleep(1s * run.downtime)
  }
}

test "a service that leaves the config and comes back has still spent its calls" {
  for configured in [services[..], services[1..]] {
    var ledger = Ledger.open("state", configured, 1h), quotas = ledger.quotas()
    expect quotas[0].try_spend(:urgent)
    ledger.save(quotas)
  }

  expect Ledger.open("state", services, 1h).quotas().map(quota => quota.recent.size) == [1, 1]
}

fn answered(number: Int, service: Str = "alpha") -> Change {
  indicator = Indicator.parse("host-{number}.test") else panic("it's valid")
  by_service = Map.of_pairs([(copy service, verdicts.Opinion.harmless)])
  :answered(InquiryId(number), Answers { indicator, first_at: Clock.now(), by_service })
}

test "the archive reads back, whether it or only its changes were written last" (
  runs: List<List<(u8, Word)>>,
) {
  var expected = Archive()
  for run in runs + [[]] {
    var ledger = Ledger.open("state", services, 1h)
    expect ledger.archive == expected
    for (number, service) in run {
      change = answered(number, service.name)
      expected.apply(change)
      ledger.save(ledger.quotas(), [change])
    }
  }
}

test "a large archive is seldom written whole, and then loses its stale answers" {
  var ledger = Ledger.open("state", services, 1h)
  ledger.save(ledger.quotas(), List.filled_by(1000, number => answered(number)))
  _ = tasks.sleep(1h)
  for number in 1000..1020 { ledger.save(ledger.quotas(), [answered(number)]) }
  expect ledger.saved_changes.edition == 1

  for number in 1020..1100 { ledger.save(ledger.quotas(), [answered(number)]) }
  expect ledger.archive.answers.size == 100
  expect not io.read_text("state/archive.json").contains("host-999.test")
}
