// The agenda service, which says how each of a meeting's items is classified.
import json { Json }
import web
import ./packet { Id }

pub type Agenda { api: web.Client, meeting: Id }

pub fn from_env(meeting: Id) -> Agenda {
  api = web.from_env(url: "AGENDA_URL", bearer: "AGENDA_TOKEN")
  retry = web.Retry {
    max_attempts: 3,
    statuses: [429, 500, 502, 503, 504],
    first_delay: 500ms,
    time_limit: 20s,
  }

  Agenda { api: web.Client { ..api, timeout: 5s, retry }, meeting }
}

pub data Entry is Json { id: Text, classification: Text }

// What the agenda said at one moment. An item that it leaves out is neither public nor
// confidential.
pub data Answer is Json { items: List<Entry> }

pub fn Agenda.ask(self) -> Answer {
  call = web.Request { headers: [("cache-control", "no-cache")] }
  @api.request("/meetings/{@meeting}/items", call).parse_json<Answer>()
}

// Any classification but "public" counts, so that a new one can't expose anything.
pub fn Answer.confidential(self) -> List<Text> {
  claim every entry in @items { entry.classification == "public" or result.has(entry.id) }
  claim every id in result {
    any entry in @items { entry.id == id and entry.classification != "public" }
  }

  @items.filter(entry => entry.classification != "public").map(entry => entry.id)
}

pub fn Answer.public(self) -> List<Text> {
  claim every id: Text { result.has(id) == @is_public(id) }

  confidential = Set.of(@confidential())
  @items.filter_map(entry => if confidential.has(entry.id) { none } else { some(copy entry.id) })
}

pub fn Answer.is_public(self, item: Str) -> Bool {
  claim result
    == (any entry in @items { entry.id == item }
      and every entry in @items { entry.id != item or entry.classification == "public" })

  @items.any(entry => entry.id == item)
    and not @items.any(entry => entry.id == item and entry.classification != "public")
}
