// The files that may be on the host, whether this run sent them, found them or only supposes them.
import /src/host { ListedFile }
import /src/packet { Item }

// A file that may be on the host, or on its way there.
pub data HostedFile {
  items: List<Text>,            // every item that a version of it discloses
  settles_at: MonotonicTime,    // only a removal that begins after this can be final
  is_mislabeled: Bool = false,  // it was listed without the item that attaches it
}

pub type Inventory {
  pub readonly packet_items: List<Item>,
  pub readonly owners: Map<Text, Text>,  // the item of each attachment, by its name on the host
  pub readonly earlier_calls_settle_at: MonotonicTime,  // no earlier run's call can land later
  pub readonly files: Map<Text, HostedFile> = Map(),
}
  claim every item in @packet_items {
    every file in item.files() { @owners.has(file.hosted_name()) }
  }

  claim every method { identical(self, Inventory { ..old self, files: @files }) }

pub fn Inventory.new(
  take packet_items: List<Item>,
  earlier_calls_settle_at: MonotonicTime,
) -> Inventory {
  claim result.earlier_calls_settle_at == earlier_calls_settle_at
  claim identical(result.packet_items, old packet_items)
  claim every name, id in result.owners {
    any item in result.packet_items {
      item.id == id and any file in item.files() { file.hosted_name() == name }
    }
  }

  attachments = packet_items.flat_map(item => item.files())
  owners = Map.of(attachments, file => (file.hosted_name(), Text(file.item)))
  Inventory { packet_items, owners, earlier_calls_settle_at }
}

pub spec fn Inventory.forgets_nothing(self, earlier: Inventory) -> Bool {
  every name, before in earlier.files {
    @files.get(name) is some(file)
      and file.settles_at >= before.settles_at
      and (file.is_mislabeled or not before.is_mislabeled)
      and every item in before.items { file.items.has(item) }
  }
}

pub spec fn Inventory.has_record(
  self,
  name: Str,
  items: [Text],
  settles_at: MonotonicTime,
) -> Bool {
  @files.get(name) is some(file)
    and file.settles_at >= settles_at
    and every item in items { file.items.has(item) }
}

// A file that has an attachment's name belongs to that attachment's item, however it's listed.
pub spec fn Inventory.has_listed(self, listed: ListedFile, settles_at: MonotonicTime) -> Bool {
  @has_record(listed.name, listed.items, settles_at)
    and if @owners.get(listed.name) is some(owner) {
      @files.get(listed.name) is some(file)
        and file.items.has(owner)
        and (listed.items.has(owner) or file.is_mislabeled)
    }
}

pub spec fn Inventory.shows(self, name: Str, id: Str) -> Bool {
  @files.get(name) is some(file) and file.items.has(id)
}

pub spec fn Inventory.holds(self, name: Str, id: Str) -> Bool {
  @files.get(name) is some(file)
    and file.items.has(id)
    and file.settles_at >= @earlier_calls_settle_at
}

// The item's minutes and attachments are recorded, as if an earlier run had just sent them.
pub spec fn Inventory.supposes(self, id: Str) -> Bool {
  @holds(host.minutes_name, id) and every item in @packet_items {
    item.id != id or every file in item.files() { @holds(file.hosted_name(), id) }
  }
}

// Whether the name is the minutes', or one of the attachments'.
pub fn Inventory.is_in_packet(self, name: Str) -> Bool {
  name == host.minutes_name or @owners.has(name)
}

// Whether every upload of the file had landed before this time.
pub fn Inventory.has_settled_by(self, name: Str, time: MonotonicTime) -> Bool {
  @files.get(name) is some(file) and file.settles_at < time
}

// The `settles_at` by which a removal counts if it began at this very time, or later.
pub fn just_before(time: MonotonicTime) -> MonotonicTime { time - 1us }

// An upload may fail to replace what was there, so this adds to what's known of the name.
pub fn Inventory.record(edit self, name: Str, items: [Text], settles_at: MonotonicTime) {
  claim @has_record(name, items, settles_at) and @forgets_nothing(old self)

  edit file = @files.get_or_insert(name, HostedFile { items: [], settles_at })
  for item in items { _ = file.items.push_unique(item) }
  file.settles_at = max(file.settles_at, settles_at)
}

pub fn Inventory.record_listed(edit self, listed: ListedFile, settles_at: MonotonicTime) {
  claim @has_listed(listed, settles_at) and @forgets_nothing(old self)

  @record(listed.name, listed.items, settles_at)
  owner = @owners.get(listed.name) else return
  if listed.items.has(owner) { return }

  edit file = @files.get(listed.name) else panic("it has just been recorded")
  _ = file.items.push_unique(owner)
  file.is_mislabeled = true
}

// The other run can publish again at any time, so a removal that began before the host was asked
// about its minutes mustn't count.
pub fn Inventory.record_other_minutes(edit self, items: [Text], asked_at: MonotonicTime) {
  @record(host.minutes_name, items, just_before(asked_at))
}

// Records whatever could show these items. That includes the minutes even if the packet no longer
// has the item, since an earlier run's could.
pub fn Inventory.suppose(edit self, ids: [Text]) {
  claim every id in ids { @supposes(id) }
  claim @forgets_nothing(old self)

  for at, id in ids {
    invariant every done in ids[..at] { @supposes(done) }

    @suppose_item(id)
  }
}

fn Inventory.suppose_item(edit self, id: Str) {
  claim @supposes(id) and @forgets_nothing(old self)

  @record(host.minutes_name, [id], @earlier_calls_settle_at)
  attachments = @packet_items.filter(item => item.id == id).flat_map(item => item.files())
  for file in attachments { @record(file.hosted_name(), [id], @earlier_calls_settle_at) }
}

// The file no longer shows its other items.
pub fn Inventory.keep_items(edit self, name: Str, is_kept: fn(Str) -> Bool) {
  edit file = @files.get(name) else return
  file.items.retain(id => is_kept(id))
}

pub fn Inventory.forget(edit self, name: Str) { _ = @files.swap_remove(name) }
