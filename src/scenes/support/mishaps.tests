// The ways in which a test upsets the fake services.
import server/scenarios { HostProcess, Peers, becomes_true }
import /src/packet { Item }
import ./packets { names_of }
import ./services { Fault, Services }

with Peers = Services.new()

// How the services take a kind of call.
pub type Health = well | fails_once | fails | slow | hangs

pub fn set_health(call: Str, health: Health) {
  match health {
    :well => {}
    :fails_once => Peers.inject(call, :status(500))
    :fails => Peers.inject(call, :status(500), times: 999)
    :slow => Peers.inject(call, :slow_reply(8s), times: 999)
    :hangs => Peers.inject(call, :slow_reply(1h), times: 999)
  }
}

// A call that a test can draw, whatever the packet.
pub type Call = put(Target) | head(Target) | delete(Target) | ask_agenda | list_files
pub type Target = minutes | attachment(FileIndex) | every_file
pub type FileIndex = Int where 0 <= it <= 11

// The fake services' names for the calls, in a run with these items.
pub fn Call.names(self, items: [Item]) -> List<Text> {
  (method, target) = match self {
    :put(target) => ("PUT", target)
    :head(target) => ("HEAD", target)
    :delete(target) => ("DELETE", target)
    :ask_agenda => return ["GET items"]
    :list_files => return ["GET m1"]
  }

  attachments = names_of(items)
  files: List<Text> = match target {
    :attachment(index) if not attachments.is_empty() => [attachments[index % attachments.size]]
    :minutes | :attachment(_) => ["minutes.html"]
    :every_file => attachments + ["minutes.html"]
  }

  files.map(name => "{method} {name}")
}

pub type Mishap =
  | error
  | busy
  | refusal
  | lost_reply
  | slow_reply
  | late_reply
  | no_reply
  | lands_soon
  | lands_late

// Only a write can land late.
table fault_for(mishap: Mishap, is_write: Bool) -> Fault {
  :error      | _    => :status(500)
  :busy       | _    => :status(429)
  :refusal    | _    => :status(403)
  :slow_reply | _    => :slow_reply(8s)
  :late_reply | _    => :slow_reply(20s)
  :no_reply   | _    => :slow_reply(1h)
  :lands_soon | true => :land_after(3s)
  :lands_late | true => :land_after(30s)
  _           | _    => :lose_reply
}

pub fn Call.upset(self, items: [Item], mishap: Mishap, times: Int) {
  fault = fault_for(mishap, self is :put(_) | :delete(_))
  for name in @names(items) { Peers.inject(name, fault, times) }
}

// The item becomes confidential just as the call arrives.
pub fn Call.reclassifies(self, items: [Item], id: Str) {
  for name in @names(items) { Peers.reclassify_at(name, id) }
}

// What can keep new minutes from going out, and what the clerk is then told.
pub table Obstacle | reason: Str {
  refused          | "can't store the minutes"
  unanswered       | "can't store the minutes"
  lost             | "the link to the minutes doesn't work"
  broken_link      | "the link to roads/quotes.txt doesn't work"
  old_minutes_stay | "the earlier minutes aren't confirmed to be withdrawn"
  agenda_down      | "the agenda can't be checked"
  item_unlisted    | "item 1 isn't on the agenda"
}

// Makes item 2 confidential, and blocks the minutes that would withhold it.
pub fn Obstacle.meet(self, process: HostProcess) {
  match self {
    :refused => Peers.inject("PUT minutes.html", :status(403), times: 999)
    :unanswered => Peers.inject("PUT minutes.html", :land_after(1s), times: 999)
    :lost => Peers.inject("PUT minutes.html", :status(201), times: 999)
    :broken_link => set_health("HEAD 1_quotes.txt", :fails)
    :old_minutes_stay => set_health("DELETE minutes.html", :fails)
    :agenda_down => set_health("GET m1", :slow)  // This leaves time to take it down.
    :item_unlisted => Peers.unlist("1")
  }

  Peers.classify("2", "confidential")
  expect becomes_true(6s, () => process.stderr().contains("Item 2 is confidential"))
  if self is :agenda_down { set_health("GET items", :fails) }
}

// Times in seconds, for tests that draw them.
pub type Gap = Int where 1 <= it <= 12
pub type Pause = Int where 1 <= it <= 40
