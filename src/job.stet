// One run's inputs, and the steps that its tasks have in common.
import backoff
import io
import ./agenda { Agenda, Answer }
import ./host { DocumentHost, Trouble }
import ./ledger { Ledger }
import ./pacing
import ./packet { Packet }
import ./progress { say }

const max_attempts = 3
const longest_backoff = 2s

pub data Job {
  packet: Packet,
  folder: io.Folder,
  agenda: Agenda,
  host: DocumentHost,
  amends: Bool,
  max_uploads: Int,
  watch: Duration,   // how long to go on watching once the minutes are out
  poll: Duration,    // the time between two looks at the agenda, or two rounds of removals
  settle: Duration,  // how long the host may take to act on a call that it didn't answer
}

// Every answer goes through here, so that no task sees a reclassification and drops it.
pub fn Job.check_agenda(self) -> Answer {
  // The answer is the service's own, and never a remembered one.
  claim if succeeds { last Agenda.ask returned fresh and fresh == result }
  claim after Agenda.ask(_) returned answer { withhold_confidential(answer) returned _ }
  claim after Agenda.ask(_) returned answer { Ledger.note_public(items: answer.public()) called }
  claim before Ledger.note_public(_, count_before) {
    last Ledger.reclassifications returned count_before
  }

  count_before = Ledger.reclassifications()
  answer = @agenda.ask() catch e {
    fail Trouble { reason: "the agenda can't be checked: {e.operator_message()}" }
  }

  Ledger.note_public(answer.public(), count_before)
  withhold_confidential(answer)
  answer
}

fn withhold_confidential(answer: Answer) {
  claim every item in answer.confidential() { Ledger.withhold(item: item) called }
  claim before Ledger.withhold(item, seen_at) {
    answer.confidential().has(item) and last now returned seen_at
  }

  seen_at = now()
  for item in answer.confidential() {
    if Ledger.withhold(item, seen_at) {
      ledger.changed.wake_all()
      say("Item {item} is confidential.")
    }
  }
}

// The ids of the packet's confidential items.
pub fn Job.withheld_items(self) -> List<Text> {
  @packet.items.map(item => Text(item.id)).filter(id => Ledger.is_confidential(id))
}

// Fails unless a fresh check shows that all of these items are public.
pub fn Job.require_public(self, items: [Text]) {
  claim if succeeds {
    last Job.check_agenda returned answer and every item in items { answer.is_public(item) }
  }

  // An answer can be older than one that another task has had.
  claim if succeeds {
    after Job.check_agenda(_) returned _ {
      every item in items { Ledger.is_confidential(item: item) returned false }
    }
  }

  answer = @check_agenda()
  for item in items {
    if Ledger.is_confidential(item) {
      fail Trouble { reason: "item {item} is confidential", is_lasting: true }
    }

    if not answer.is_public(item) {
      fail Trouble { reason: "item {item} isn't on the agenda", is_lasting: true }
    }
  }
}

// Makes one attempt to store a file, and records it in the ledger unless it certainly had no
// effect.
pub fn Job.recording<T>(self, name: Str, items: [Text], store: fn() -> T fails Trouble) -> T {
  stored = store() catch trouble {
    if trouble.may_take_effect { record(name, items, now() + @settle) }
    fail trouble
  }

  record(name, items, now())
  stored
}

// Whether the file is in the ledger, with these items, as able to land for `delay` from now.
pub spec fn is_recorded(name: Str, items: [Text], delay: Duration) -> Bool {
  last now returned time
    and Ledger.record_upload(name: name, items: items, settles_at: time + delay) called
}

fn record(name: Str, items: [Text], settles_at: MonotonicTime) {
  Ledger.record_upload(name, items, settles_at)
  if Ledger.is_exposed(name) { ledger.changed.wake_all() }
}

// The ledger's dates come from here, so that claims can tell them from the HTTP pool's own
// readings.
pub fn now() -> MonotonicTime {
  claim Clock.monotonic returned result

  Clock.monotonic()
}

// If the host is busy, removals make way for the last attempt, or for each if it's urgent.
pub fn retrying<T>(is_urgent: Bool = false, attempt: fn() -> T fails Trouble) -> T {
  var retries = backoff.Backoff.new(max_attempts, first_delay: 1s, max_delay: longest_backoff)
  loop {
    return attempt() catch trouble {
      if trouble.is_busy() and (is_urgent or retries.retries_left == 1) {
        pacing.reserve(:high, max(trouble.retry_after, longest_backoff))
      }

      if not trouble.is_lasting and retries.wait(trouble.retry_after) { continue }
      fail trouble
    }
  }
}
