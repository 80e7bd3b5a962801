// The confidential files that may still be on the host, as the clerk is told of them.
import ./host { DocumentHost }
import ./job { Job }
import ./ledger { Ledger, Records }
import ./progress { say }
import ./removals { Removals }
import ./report { Concern }

pub fn name_exposed_files(job: Job) {
  claim last exposures returned files
    and every file in files { say(message: "May still be exposed: {file.link}") called }

  claim before say(message) {
    last exposures returned files
      and any file in files { message == "May still be exposed: {file.link}" }
  }

  for file in exposures(job) { say("May still be exposed: {file.link}") }
}

// Each exposed file is there, with just its confidential items, and no other file is.
pub spec fn lists_exposed(concerns: [Concern], records: Records, documents: DocumentHost) -> Bool {
  misses_none = every name, file in records.files() {
    if any item in file.items { records.is_confidential(item) } {
      any concern in concerns { concern.link == documents.link(name) }
    }
  }

  adds_none = every concern in concerns {
    any name, file in records.files() {
      concern.link == documents.link(name)
        and not concern.items.is_empty()
        and concern.items == file.items.filter(item => records.is_confidential(item))
    }
  }

  misses_none and adds_none
}

// `reason` is for the files whose removal hasn't failed.
pub fn exposures(
  job: Job,
  reason: Str = "there wasn't time to confirm that it's gone for good",
) -> List<Concern> {
  claim last Ledger.at_worst returned records and lists_exposed(result, records, job.host)

  problems = Removals.problems()
  records = Ledger.at_worst()
  files = records.files()
  names = records.exposed().sorted()
  concerns = names.map(name => {
    file = files.get(name) else panic("an exposed file is in the ledger")
    Concern {
      link: job.host.link(name),
      items: file.items.filter(item => records.is_confidential(item)),
      reason: problems.get(name) else reason,
    }
  })

  // Each concern answers for the name at its own position.
  prove every at, name in names {
    files.get(name) is some(file)
      and concerns[at].link == job.host.link(name)
      and not concerns[at].items.is_empty()
      and concerns[at].items == file.items.filter(item => records.is_confidential(item))
  }

  concerns
}
