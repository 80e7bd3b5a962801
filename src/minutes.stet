// The minutes as the public may see them.
import markup
import ./packet { Attachment, Id, Item, Packet }

// A withheld item keeps only its id, so nothing else of it can reach the page. A shown item's own
// `see_also` is emptied for the same reason, since a path in it could be a withheld item's.
pub type Section = shown(Item, see_also: List<Attachment>) | withheld(Id)

// One version of the minutes.
pub type Edition { title: Text, opening: Text, sections: List<Section> }
  // It points only to files that it also shows under their own items, whose links are checked.
  claim every section in @sections {
    if section is :shown(_, see_also) {
      every file in see_also {
        any owner in @sections { owner is :shown(item, _) and item.files().has(file) }
      }
    }
  }

spec fn is_public_path(meeting: Packet, confidential: Set<Text>, path: Text) -> Bool {
  any owner in meeting.items {
    not confidential.has(owner.id) and owner.attachments.has(path)
  }
}

pub fn edition(meeting: Packet, confidential: Set<Text>) -> Edition {
  // Every item keeps its place, and is withheld exactly when it's confidential.
  claim result.sections.size == meeting.items.size
  claim every at, item in meeting.items {
    match result.sections[at] {
      :shown(shown, _) => shown == Item { ..item, see_also: [] } and not confidential.has(item.id)
      :withheld(id) => id == item.id and confidential.has(item.id)
    }
  }

  // An item points to the public files that the clerk named, in the clerk's order.
  claim every at, item in meeting.items {
    if result.sections[at] is :shown(_, see_also) {
      see_also.map(file => file.path)
        == item.see_also.filter(path => is_public_path(meeting, confidential, path))
    }
  }

  // The harm to rule out: a pointer leads to a confidential file, or to one that nobody attached.
  claim every section in result.sections {
    if section is :shown(_, see_also) {
      every file in see_also { not confidential.has(file.item) and meeting.attaches(file) }
    }
  }

  public_files = public_files_of(meeting, confidential)
  Edition {
    title: meeting.title,
    opening: meeting.opening,
    sections: meeting.items.map(item => section_for(item, confidential, public_files)),
  }
}

fn public_files_of(meeting: Packet, confidential: Set<Text>) -> Map<Text, Attachment> {
  claim every path: Text {
    result.has(path) == is_public_path(meeting, confidential, path)
  }

  claim every path, file in result {
    file.path == path and not confidential.has(file.item) and meeting.attaches(file)
  }

  public_items = meeting.items.filter(item => not confidential.has(item.id))
  packet.by_path(public_items.flat_map(item => item.files()))
}

fn section_for(
  item: Item,
  confidential: Set<Text>,
  public_files: Map<Text, Attachment>,
) -> Section {
  if confidential.has(item.id) { return :withheld(item.id) }

  :shown(Item { ..item, see_also: [] }, look_up(item.see_also, public_files))
}

// A pointer to a withheld item's file is left out whole.
fn look_up(paths: [Text], public_files: Map<Text, Attachment>) -> List<Attachment> {
  claim every file in result {
    any path in paths { public_files.get(path) == file }
  }

  claim if every path, file in public_files { file.path == path } {
    result.map(file => file.path) == paths.filter(path => public_files.has(path))
  }

  paths.filter(path => public_files.has(path)).map(path => public_files[path])
}

// The harm to rule out: the minutes give away something about a withheld item besides its number.
pub proof fn a_withheld_item_leaves_no_trace(
  meeting: Packet,
  other: Packet,
  confidential: Set<Text>,
) {
  require other.title == meeting.title and other.opening == meeting.opening
  require other.items.size == meeting.items.size
  require every at, item in meeting.items {
    other.items[at] == item or (other.items[at].id == item.id and confidential.has(item.id))
  }

  claim edition(other, confidential) == edition(meeting, confidential)
}

// The ids of the items whose minutes it shows.
pub fn Edition.items(self) -> List<Text> {
  claim every section in @sections {
    if section is :shown(item, _) { result.has(item.id) }
  }

  claim every id in result {
    any section in @sections { section is :shown(item, _) and item.id == id }
  }

  var ids = List<Text>()
  for section in @sections {
    if section is :shown(item, _) { ids.push(item.id) }
  }

  ids
}

// The attachments that it links to.
pub fn Edition.links(self) -> List<Attachment> {
  claim every section in @sections {
    if section is :shown(item, _) {
      every file in item.files() { result.has(file) }
    }
  }

  claim every file in result {
    any section in @sections { section is :shown(item, _) and item.files().has(file) }
  }

  var files = List<Attachment>()
  for section in @sections {
    if section is :shown(item, _) { files.append(item.files()) }
  }

  files
}

// The clerk's text is escaped, so the page has no links but those to attachments.
pub fn Edition.html(self, address_of: fn(Attachment) -> Text) -> Html {
  sections = @sections.map(section => section_html(section, address_of))

  """
    <!doctype html>
    <meta charset="utf-8">
    <meta name="viewport" content="width=device-width">
    <title>{@title}</title>
    <h1>{@title}</h1>
    {paragraphs(@opening)}{sections}
    """
}

fn section_html(section: Section, address_of: fn(Attachment) -> Text) -> Html {
  match section {
    :withheld(id) => "<h2>Item {id}</h2>\n<p>Withheld as confidential.</p>\n"
    :shown(item, see_also) => {
      var links = List<Html>()
      for file in item.files() {
        links.push("<li><a href=\"{address_of(file)}\">{file.file_name()}</a></li>\n")
      }

      list: Html = if links.is_empty() { "" } else { "<ul>\n{links}</ul>\n" }
      pointers = see_also.map(file => see_also_html(file, address_of(file)))
      "<h2>Item {item.id}: {item.title}</h2>\n{paragraphs(item.minutes)}{list}{pointers}"
    }
  }
}

fn see_also_html(file: Attachment, address: Str) -> Html {
  "<p>See also: <a href=\"{address}\">{file.file_name()}</a> (item {file.item})</p>\n"
}

fn paragraphs(text: Str) -> List<Html> {
  var parts = List<Html>()
  for line in text.lines() {
    if not line.is_blank() { parts.push("<p>{line}</p>\n") }
  }

  parts
}
