// The ways in which a test upsets the fake services.
import server/scenarios { Peers }
import /src/packet { Item }
import ./packets { names_of }
import ./services { Fault, Services }

with Peers = Services.new()

// How the services take a kind of call.
pub type Health = well | fails_once | fails | slow | hangs

pub fn set_health(call: Str, health: Health) {
  match health {
    :well => {}
    :fails_once => Peers.inject(call, :status(500))
    :fails => Peers.inject(call, :status(500), times: 999)
    :slow => Peers.inject(call, :slow_reply(8s), times: 999)
    :hangs => Peers.inject(call, :slow_reply(1h), times: 999)
  }
}

// A call that a test can draw, whatever the packet.
pub type Call = put(Target) | head(Target) | delete(Target) | ask_agenda | list_files
pub type Target = minutes | attachment(FileIndex) | every_file
pub type FileIndex = Int where 0 <= it <= 11

// The fake services' names for the calls, in a run with these items.
pub fn Call.names(self, items: [Item]) -> List<Text> {
  (method, target) = match self {
    :put(target) => ("PUT", target)
    :head(target) => ("HEAD", target)
    :delete(target) => ("DELETE", target)
    :ask_agenda => return ["GET items"]
    :list_files => return ["GET m1"]
  }

  attachments = names_of(items)
  files: List<Text> = match target {
    :attachment(index) if not attachments.is_empty() => [attachments[index % attachments.size]]
    :minutes | :attachment(_) => ["minutes.html"]
    :every_file => attachments + ["minutes.html"]
  }

  files.map(name => "{method} {name}")
}

pub type Mishap =
  | error
  | busy
  | refusal
  | lost_reply
  | slow_reply
  | late_reply
  | no_reply
  | lands_soon
  | lands_late

// Only a write can land late.
table fault_for(mishap: Mishap, is_write: Bool) -> Fault {
  :error      | _    => :status(500)
  :busy       | _    => :status(429)
  :refusal    | _    => :status(403)
  :slow_reply | _    => :slow_reply(8s)
  :late_reply | _    => :slow_reply(20s)
  :no_reply   | _    => :slow_reply(1h)
  :lands_soon | true => :land_after(3s)
  :lands_late | true => :land_after(30s)
  _           | _    => :lose_reply
}

pub fn Call.upset(self, items: [Item], mishap: Mishap, times: Int) {
  fault = fault_for(mishap, self is :put(_) | :delete(_))
  for name in @names(items) { Peers.inject(name, fault, times) }
}

// The item becomes confidential just as the call arrives.
pub fn Call.reclassifies(self, items: [Item], id: Str) {
  for name in @names(items) { Peers.reclassify_at(name, id) }
}
