// The files that earlier runs left, and that the packet no longer has.
import /src/host { ListedFile }
import ./inventory { Inventory }

pub type Leftovers {
  pub readonly amends: Bool,  // the run is to remove them
  pub readonly remaining: Set<Text> = Set(),  // those that aren't confirmed gone
  pub readonly removed: Set<Text> = Set(),  // those that were public when they were confirmed gone
}

pub fn Leftovers.new(amends: Bool) -> Leftovers { Leftovers { amends } }

// Takes note of the listed files that the packet doesn't account for. Once the run has published, a
// new one is a later run's. But those that `remained` when the host was asked have to be confirmed
// gone again, since the listing puts them back in the inventory.
pub fn Leftovers.note_listing(
  edit self,
  files: [ListedFile],
  inventory: Inventory,
  has_published: Bool,
  remained: Set<Text>,
) {
  claim identical(self, Leftovers { ..old self, remaining: @remaining })
  claim @has_noted(old self, files, inventory, has_published, remained)

  for file in files {
    if file.items.is_empty() or inventory.is_in_packet(file.name) { continue }
    if not has_published or remained.has(file.name) { _ = @remaining.add(file.name) }
  }
}

pub spec fn Leftovers.has_noted(
  self,
  earlier: Leftovers,
  files: [ListedFile],
  inventory: Inventory,
  has_published: Bool,
  remained: Set<Text>,
) -> Bool {
  misses_none = has_published or every file in files {
    if file.items.size > 0
        and file.name != host.minutes_name
        and not inventory.owners.has(file.name) {
      @remaining.has(file.name)
    }
  }

  adds_none = every name in @remaining {
    earlier.remaining.has(name)
      or ((not has_published or remained.has(name))
        and any file in files { file.name == name and file.items.size > 0 })
  }

  misses_none and adds_none
}

// One that was confidential counts as withdrawn, and not as removed.
pub fn Leftovers.note_gone(edit self, name: Str, was_exposed: Bool) {
  if @remaining.swap_remove(name) and not was_exposed { _ = @removed.add(name) }
}

pub fn Leftovers.stop_amending(edit self) {
  claim identical(self, Leftovers { ..old self, amends: false })

  @amends = false
}
