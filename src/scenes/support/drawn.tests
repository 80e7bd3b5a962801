// Drawn packets, drawn things that happen while the command runs, and the rules that every run has
// to keep. The rules go by what the files say, and not by the items that they're labeled with.
import server/scenarios { HostProcess, Peers, becomes_true, run_command, start_command, write_file }
import /src/packet { Item, Packet }
import ./hosted { is_confidential }
import ./mishaps { Call, FileIndex, Mishap, Target }
import ./packets { Revision, names_of, packet_of, revised, write_packet }
import ./reports {
  Entry, entries_under, exposed_heading, general_warning, is_named_as_exposed, listed_in,
  named_after,
}
import ./runs { press_ctrl_c_twice }
import ./services { Services, links_in, now }

with Peers = Services.new()

// ## Packets

// Some ids begin with others, and the items' files share their names.
const ids: List<Text> = ["1", "10", "1.a", "2"]
const file_names: List<Text> = ["plan.pdf", "site map.png", "minutes.html"]

// One of the agenda's items, which needn't be in the packet.
pub type Pick = Int where 0 <= it <= 3
pub type Picks = List<Pick> where it.size <= 3

// How many attachments each of the packet's items has, and which of the others' it points to.
pub type Shape = List<(FileCount, Pointers)> where it.size <= 4
pub type FileCount = Int where 0 <= it <= 3
pub type Pointers = List<FileIndex> where it.size <= 3

pub fn id_of(pick: Pick) -> Text { ids[pick] }

// This is in an item's title, its minutes and each of its files.
fn mark(id: Str) -> Text { "[{id}]" }

// Puts every item on the agenda as public, and writes the packet.
pub fn set_up(shape: Shape) -> Packet {
  for id in ids { Peers.classify(id, "public") }

  var items = List<Item>()
  for at, (file_count, _) in shape {
    id = ids[at]
    attachments = file_names[..file_count].map(name => "{id}/{name}")
    for path in attachments { write_file("packet/{path}", "{mark(id)} {path}") }
    items.push(Item { id, title: "On {mark(id)}", minutes: "Passed {mark(id)}.", attachments })
  }

  for at, (_, pointers) in shape {
    others = items.filter(item => item.id != ids[at]).flat_map(item => item.attachments)
    if others.is_empty() { continue }
    for index in pointers {
      _ = items[at].see_also.push_unique(others[index % others.size])
    }
  }

  write_packet(items)
  packet_of(items)
}

pub fn revise(meeting: Packet, pick: Pick, revision: Revision) -> Packet {
  items = revised(meeting.items, id_of(pick), revision)
  write_packet(items)
  packet_of(items)
}

// The names on the host of the files that the item points to, if one of `shown` attaches them.
fn pointed_to(item: Item, shown: [Item]) -> List<Text> {
  item.see_also.map(path => path.replace("/", "_")).filter(name => names_of(shown).has(name))
}

fn items_shown_by(body: Str) -> List<Text> {
  ids.filter(id => body.contains(mark(id)) or body.contains("/{id}_"))
}

// ## What happens during a run

pub table Persistence | times: Int {
  once                | 1
  a_few_times         | 4
  for_good            | 9999
}

pub data Upset { call: Call, mishap: Mishap, persistence: Persistence }

fn Upset.begin(self, meeting: Packet) { @call.upset(meeting.items, @mishap, @persistence.times) }

pub type Event = reclassify(Pick) | upset(Upset) | sigterm | ctrl_c_twice
pub type Seconds = Int where 1 <= it <= 30
pub type UploadCount = Int where 1 <= it <= 4
pub type Upsets = List<Upset> where it.size <= 4
pub type Triggers = List<(Call, Pick)> where it.size <= 3
pub type Events = List<(Seconds, Event)> where it.size <= 4

pub data Plan {
  uploads: UploadCount = 4,
  confidential: Picks = [],  // from the start
  upsets: Upsets = [],       // from the start
  triggers: Triggers = [],   // an item becomes confidential just as the call arrives
  events: Events = [],       // each after a pause
}

// A run that has ended.
pub data Run {
  exit_code: Int,
  report: Text,
  log: Text,
  began_at: Moment,
  ended_at: Moment,
  public_at_start: List<Text>,
  upsets: List<Upset>,
  was_aborted: Bool,
}

fn start(meeting: Packet, uploads: Int, triggers: Triggers, options: Str = "") -> HostProcess {
  for (call, pick) in triggers { call.reclassifies(meeting.items, id_of(pick)) }
  start_command("packet --watch 0s --poll 5s --uploads {uploads} {options}")
}

pub fn run(meeting: Packet, plan: Plan, options: Str = "") -> Run {
  var upsets: List<Upset> = plan.upsets, was_aborted = false
  for upset in upsets { upset.begin(meeting) }
  for pick in plan.confidential { Peers.reclassify(id_of(pick), now()) }

  public_at_start = ids.filter(id => not is_confidential(id))
  began_at = now()
  process = start(meeting, plan.uploads, plan.triggers, options)
  for (pause, event) in plan.events {
    if process.wait_for_exit(1s * pause) is not none { break }
    match event {
      :reclassify(pick) => Peers.reclassify(id_of(pick), now())
      :upset(upset) => {
        upset.begin(meeting)
        upsets.push(upset)
      }
      :sigterm => process.signal(:term)
      :ctrl_c_twice => {
        was_aborted = true
        press_ctrl_c_twice(process)
      }
    }
  }

  exit_code = process.wait_for_exit(20m) else panic("the run never ended")
  Run {
    exit_code,
    report: process.stdout(),
    log: process.stderr(),
    began_at,
    ended_at: now(),
    public_at_start,
    upsets,
    was_aborted,
  }
}

// A run that's killed as soon as it has sent a write, which takes effect later.
pub data Crash { write: Write, lands_after: Seconds, triggers: Triggers = [] }
pub type Write = put(Target) | delete(Target)

// If the run never sends that write, it's killed after 40 s, or has ended by then.
pub fn crash(meeting: Packet, plan: Crash) {
  call: Call = match plan.write {
    :put(target) => :put(target)
    :delete(target) => :delete(target)
  }

  for name in call.names(meeting.items) { Peers.inject(name, :land_after(1s * plan.lands_after)) }
  process = start(meeting, 4, plan.triggers)
  _ = becomes_true(40s, () => Peers.has_call_in_transit())
  if process.exit_code() is none { process.signal(:kill) }
  Peers.recover()
}

fn Run.knows_of(self, id: Str) -> Bool { @log.contains("Item {id} is confidential") }

fn Run.lists(self, name: Str) -> Bool { listed_in(@report).has(name) }

// Whether it's a file that an earlier run sent, and that was in none of this run's listings.
fn Run.never_saw(self, name: Str) -> Bool {
  arrival = Peers.arrivals[name]
  arrival.sent_at < @began_at and not @had_listing_since(max(arrival.landed_at, @began_at))
}

fn Run.had_upset_listing(self) -> Bool { @upsets.any(upset => upset.call is :list_files) }

fn Run.had_listing_since(self, time: Moment) -> Bool {
  Peers.listings.any(listed => listed.made_at >= time and listed.delivered_at < @ended_at)
}

// ## The rules

// `leftovers` are those that the run was asked to remove.
pub fn expect_rules_kept(meeting: Packet, run: Run, leftovers: [Text] = []) {
  expect run.exit_code is 0 | 1 | 3 | 4
  expect_calls_were_proper(leftovers)
  expect_what_is_left_is_named(meeting, run)
  expect_no_false_alarm(run)
  if run.report.starts_with("The minutes are published") {
    expect_minutes_show(meeting.items.filter(item => not run.knows_of(item.id)))
  }
}

fn expect_calls_were_proper(leftovers: [Text] = []) {
  expect Peers.stale_writes.is_empty() and Peers.broken_links.is_empty()
  for write in Peers.writes {
    expect write.file.items == items_shown_by(write.file.body)

    // A file is only ever sent under its own item's name, whichever items point to it.
    expect write.name == "minutes.html" or write.file.items == [Text(write.name.cut('_').0)]

    // A page links to no file of an item that it withholds.
    for name in links_in(write.file.body) { expect write.file.body.contains(mark(name.cut('_').0)) }
  }

  // Nothing else is removed that has only public items.
  for call in Peers.calls {
    name = call.strip_prefix("DELETE ") else continue
    if leftovers.has(name) { continue }
    expect ids.any(
      id => is_confidential(id) and (name == "minutes.html" or name.starts_with("{id}_"))
    )
  }
}

fn expect_what_is_left_is_named(meeting: Packet, run: Run) {
  for name in Peers.names_in_the_end() {
    for id in items_shown_by(Peers.hosted[name].body) {
      if is_named_as_exposed(run.report, name, id) { continue }

      if run.knows_of(id) {
        // README.md gives two cases that get only the general warning. The packet no longer names
        // the file, or else it landed after the last listing that worked.
        is_in_packet = name == "minutes.html" or names_of(meeting.items).has(name)
        expect run.never_saw(name) and (not is_in_packet or run.had_listing_since(run.began_at))
        expect run.was_aborted or run.had_upset_listing()
        expect run.exit_code >= 3 and run.report.contains(general_warning)
      } else if not run.was_aborted and Peers.was_reclassified_before(id, run.ended_at - 5s) {
        // The last look at the agenda, which can take 5 s to arrive, must have failed.
        expect run.upsets.any(upset => upset.call is :ask_agenda) and run.exit_code != 0
        expect run.never_saw(name) or (run.exit_code >= 3 and run.lists(name))
        if not run.had_listing_since(run.began_at) {
          expect run.exit_code >= 3 and run.report.contains(general_warning)
        }
      }
    }
  }
}

fn expect_no_false_alarm(run: Run) {
  exposed = entries_under(exposed_heading, run.report)
  expect (run.exit_code == 3) == not exposed.is_empty()

  could_remove =
    not run.was_aborted and not run.upsets.any(upset => upset.call is :delete(_) | :head(_))
  if could_remove { expect exposed.is_empty() }

  for Entry { name, items, .. } in exposed {
    for id in items {
      expect is_confidential(id) and (name == "minutes.html" or name.starts_with("{id}_"))

      // An upload that's canceled may never have reached the host, and the worker can't tell.
      was_sent = Peers.writes.any(write => write.name == name and write.file.items.has(id))
      expect was_sent or run.had_upset_listing() or run.public_at_start.has(id)
    }
  }
}

// The minutes on the host have these items and no others, and each link gives the right file.
fn expect_minutes_show(items: [Item]) {
  expect Peers.names_in_the_end().has("minutes.html")
  page = Peers.hosted["minutes.html"].body
  expect items_shown_by(page) == items.map(item => Text(item.id))
  expect links_in(page) == items.flat_map(item => names_of([item]) + pointed_to(item, items))
  expect page.count("See also") == items.sum(item => pointed_to(item, items).size)
  for name in names_of(items) {
    expect Peers.hosted[name].body == "{mark(name.cut('_').0)} {name.replace("_", "/")}"
  }
}

// Runs the command while both services are well.
pub fn expect_job_is_finished(meeting: Packet) {
  Peers.recover()
  expect run_command("packet --watch 0s --poll 16s").exit_code == 0
  expect_calls_were_proper()
  expect_minutes_show(meeting.items.filter(item => not is_confidential(item.id)))
  for _, file in Peers.hosted { expect not items_shown_by(file.body).any(is_confidential) }
}

// ## Amending

// The packet that's out, the one that replaces it, and the items whose files have been edited.
pub data Amendment { before: Shape, after: Shape, edited: Picks }

// The packets, and the names on the host of the attachments that differ between them.
data Difference { earlier: Packet, meeting: Packet, changed: List<Text>, leftovers: List<Text> }

// Publishes the earlier packet, and writes the later one.
fn Amendment.set_up(self) -> Difference {
  earlier = set_up(@before)
  is_edited = names_of(earlier.items.filter(item => @edited.any(pick => id_of(pick) == item.id)))
  for name in is_edited {
    write_file("packet/{name.replace("_", "/")}", "{mark(name.cut('_').0)} draft")
  }

  expect run_command("packet --watch 0s --settle 1s").exit_code == 0

  meeting = set_up(@after)
  (old_names, new_names) = (names_of(earlier.items), names_of(meeting.items))
  Difference {
    changed: new_names.filter(name => is_edited.has(name) or not old_names.has(name)).sorted(),
    leftovers: old_names.filter(name => not new_names.has(name)).sorted(),
    earlier,
    meeting,
  }
}

fn is_public_file(name: Str) -> Bool { not is_confidential(name.cut('_').0) }

// Previews and then amends, while both services are well.
pub fn expect_amending_matches(amendment: Amendment, confidential: Picks) {
  difference = amendment.set_up()
  for pick in confidential { Peers.reclassify(id_of(pick), now()) }
  attached = names_of(difference.meeting.items).filter(name => is_public_file(name))
  sent = difference.changed.filter(name => is_public_file(name))
  removed = difference.leftovers.filter(name => is_public_file(name))
  count = "Unchanged attachments: {attached.size - sent.size}\n"
  is_exposed = difference.earlier.items.any(item => is_confidential(item.id))

  Peers.forget_calls()
  preview = run_command("packet --amend --preview")
  expect Peers.writes.is_empty() and not Peers.calls.any(call => call.starts_with("DELETE"))
  expect preview.exit_code == if is_exposed { 3 } else { 0 }
  expect named_after("Would send: ", preview.stdout) == sent and preview.stdout.contains(count)
  expect named_after("Would remove: ", preview.stdout) == removed

  amended = run_command("packet --amend --watch 0s --settle 1s")
  expect amended.exit_code == 0 and amended.stdout.ends_with(count)
  expect named_after("Sent: ", amended.stdout) == sent
  expect named_after("Removed: ", amended.stdout) == removed
  expect Peers.writes.map(write => write.name).sorted() == sent + ["minutes.html"]
  expect Peers.names_in_the_end() == attached.sorted() + ["minutes.html"]
  expect_calls_were_proper(difference.leftovers)
  expect_minutes_show(difference.meeting.items.filter(item => not is_confidential(item.id)))
}

pub fn expect_amending_keeps_rules(amendment: Amendment, plan: Plan) {
  difference = amendment.set_up()

  // The plan can upset the calls about either packet's files.
  both = Packet { ..difference.meeting, items: difference.earlier.items + difference.meeting.items }
  amended = run(both, plan, "--amend")
  expect_rules_kept(difference.meeting, amended, difference.leftovers)

  remaining = Peers.names_in_the_end()
  for name in named_after("Removed: ", amended.report) {
    expect difference.leftovers.has(name) and not remaining.has(name) and not amended.lists(name)
  }

  for name in difference.leftovers.filter(name => remaining.has(name)) {
    expect amended.exit_code != 0
    expect amended.lists(name) or amended.never_saw(name)
  }
}
