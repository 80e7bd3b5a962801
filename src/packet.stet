// What the clerk hands over: a meeting's minutes, and the attachments for each agenda item.
import json { Json }
import web

// The file in the packet's folder that describes the packet.
pub const index_name = "packet.json"

// An id goes into addresses and comma-separated lists, so it has only these characters.
pub type Id = Text
  where is_id(it), "must be letters, digits, dots and hyphens, and begin with a letter or a digit"

fn is_id(text: Str) -> Bool {
  first = text.get(0) else return false
  (first.is_letter() or first.is_digit())
    and text.bytes.all(byte => byte.is_letter() or byte.is_digit() or byte is '.' | '-')
}

pub data Packet is Json { meeting: Id, title: Text, opening: Text = "", items: List<Item> }

pub data Item is Json {
  id: Id,
  title: Text,
  minutes: Text,
  attachments: List<Text> = [],  // paths inside the packet's folder
  see_also: List<Text> = [],     // the paths of other items' attachments
}

pub data Attachment { item: Id, path: Text }

pub data InvalidPacket { reason: Text }

pub InvalidPacket is Shown {
  fn text(self) -> Text { "{index_name}: {@reason}" }
}

pub fn Attachment.file_name(self) -> Str {
  (whole, after_slash) = @path.cut_last('/')
  after_slash else whole
}

// An id has no underscore, so two items' files never share a name on the host.
pub fn Attachment.hosted_name(self) -> Text { "{@item}_{@file_name()}" }

pub fn Item.files(self) -> List<Attachment> {
  // The claims about "every attachment" go by this list.
  claim result.size == @attachments.size
  claim every at, file in result { file.item == @id and file.path == @attachments[at] }

  @attachments.map(path => Attachment { item: @id, path })
}

pub spec fn Packet.attaches(self, file: Attachment) -> Bool {
  any item in @items { item.id == file.item and item.attachments.has(file.path) }
}

pub fn Packet.files(self) -> List<Attachment> {
  claim every file in result { @attaches(file) }

  @items.flat_map(item => item.files())
}

pub fn by_path(files: [Attachment]) -> Map<Text, Attachment> {
  Map.of(files, file => (file.path, file))
}

pub fn parse(source: [u8]) -> Packet {
  // No two files share a path or a name on the host, so a pointer can only lead to one of them.
  claim if succeeds { result.files().all_distinct(file => file.path) }
  claim if succeeds { result.files().all_distinct(file => file.hosted_name()) }

  // Each pointer is to another item's attachment, and is in its list once.
  claim if succeeds {
    every item in result.items {
      item.see_also.all_distinct(path => path) and every path in item.see_also {
        any file in result.files() { file.path == path and file.item != item.id }
      }
    }
  }

  packet = json.decode_strict<Packet>(source) catch e { fail InvalidPacket { reason: "{e}" } }

  var ids = Set<Text>()
  for item in packet.items {
    if not ids.add(item.id) {
      fail InvalidPacket { reason: "item {item.id} is listed twice" }
    }
  }

  files = packet.files()
  check_attachments(files)

  attached = by_path(files)
  for item in packet.items { check_see_also(item, attached) }

  packet
}

fn check_attachments(files: [Attachment]) {
  var paths = Set<Text>(), names = Set<Text>()
  for file in files {
    name = file.hosted_name()
    problem = if not is_plain_path(file.path) or web.path_safe(name) != name {
      "isn't a plain path inside the packet's folder"
    } else if file.path == index_name {
      "holds every item's minutes, so it can't be attached"
    } else if not paths.add(file.path) {
      // Otherwise it could be withdrawn for one item, and stay public under the other.
      "is attached twice"
    } else if not names.add(name) {
      "has the same name as another of the item's files"
    } else {
      continue
    }

    fail InvalidPacket { reason: "item {file.item}: {json.quote(file.path)} {problem}" }
  }
}

fn check_see_also(item: Item, attached: Map<Text, Attachment>) {
  var paths = Set<Text>()
  for path in item.see_also {
    problem = match attached.get(path) {
      none => "isn't an attachment in the packet"
      some(file) if file.item == item.id => "is the item's own attachment"
      some(_) if paths.has(path) => "is listed twice"
      some(_) => {
        paths.add(path)
        continue
      }
    }

    fail InvalidPacket { reason: "item {item.id}: {json.quote(path)} in see_also {problem}" }
  }
}

fn is_plain_path(path: Str) -> Bool { path.split('/').all(part => part is not "" | "." | "..") }
