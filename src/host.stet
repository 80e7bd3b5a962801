// The public document host. Each call here is one attempt, because the caller has to look at the
// agenda again before it repeats a write.
import codec
import io
import json { Json }
import settings
import sha256 { Sha256 }
import tasks
import web
import ./packet { Id }

// `visitor` has no token, so it sees what the public sees.
pub type DocumentHost { api: web.Client, visitor: web.Client, meeting: Id }

// A SHA-256 hash in hex, which the host sends as a file's ETag.
pub type Digest = distinct Text

// A call that went wrong.
pub data Trouble {
  reason: Text,
  may_take_effect: Bool = false,  // it may have been carried out, or may be later
  is_lasting: Bool = false,       // another attempt wouldn't help
  retry_after: Duration = 0s,
}

// Whether the host asked to be left alone for a while.
pub fn Trouble.is_busy(self) -> Bool { @retry_after > 0s }

pub const minutes_name = "minutes.html"

const call_timeout = 10s
const longest_retry_after = 1m
const shortest_retry_after = 1s  // for a 429, which needn't give one

pub fn from_env(meeting: Id) -> DocumentHost {
  client = web.from_env(url: "DOCUMENTS_URL", bearer: "DOCUMENTS_TOKEN")
  if not client.site.own_query().is_empty() {
    fail settings.invalid("DOCUMENTS_URL", "can't have a query, since the public's links wouldn't")
  }

  at(client, meeting)
}

fn at(client: web.Client, meeting: Id) -> DocumentHost {
  visitor = web.Client {
    site: client.site,
    timeout: call_timeout,
    headers: [("cache-control", "no-cache")],
  }

  api = web.Client { site: client.site, timeout: call_timeout, auth: client.auth }
  DocumentHost { api, visitor, meeting }
}

// Whether the latest call was this one, and got a status that's one of these.
spec fn DocumentHost.answered(self, method: Str, name: Str, statuses: [u16]) -> Bool {
  last web.Client.send(_, path, call) returned sent
    and path == @path(name)
    and call.method == method
    and sent.status() is some(status)
    and statuses.has(status)
}

fn DocumentHost.path(self, name: Str) -> Url { "/meetings/{@meeting}/{name}" }

pub fn DocumentHost.link(self, name: Str) -> Text {
  @visitor.site.address_of(@path(name))
    else panic("names are checked as a packet or a listing is read")
}

// `items` is what was sent with the file, as its x-items header.
pub data ListedFile is Json { name: Text, items: List<Text> }
pub data Listing is Json { files: List<ListedFile> }

pub fn DocumentHost.list(self) -> List<ListedFile> {
  claim if succeeds { last web.Client.send returned sent and sent.status() == 200 }

  call = web.Request { headers: [("cache-control", "no-cache")] }
  sent = @api.send("/meetings/{@meeting}", call)
  :response(response) = sent else fail trouble(sent)
  if response.status != 200 { fail trouble(sent) }

  listing = response.parse_json<Listing>() catch e { fail Trouble { reason: e.operator_message() } }
  if listing.files.any(file => @visitor.site.address_of(@path(file.name)) is none) {
    fail Trouble { reason: "it lists a name that can't be in an address" }
  }

  listing.files
}

// Sends the file in pieces, so that it can be of any size.
pub fn DocumentHost.store_attachment(self, name: Str, item: Str, file: io.File) -> Digest {
  claim before web.Client.upload(_, path, call, _, _, _) {
    path == @path(name) and call.headers.has(("x-items", item))
  }

  claim if succeeds {
    last web.Client.upload returned sent and sent.status() is some(200 | 201 | 204)
  }

  claim if fails Trouble { may_take_effect: false, .. } {
    last web.Client.upload returned sent and sent.shows_not_done()
  }

  call = web.Request {
    method: "PUT",
    headers: [("x-items", item), ("content-type", content_type(name))],
    effect: :once,
  }

  var hash = Sha256.new()
  sent = {
    original = file.stat()
    @api.upload(@path(name), call, original.size, (edit at) => {
      chunk = try file.next_at(edit at)

      // Failing here leaves the body incomplete, so the host drops it.
      if file.stat() != original { fail file.error(:changed) }
      hash.add(chunk)
      chunk
    })
  } catch io.Error(e) {
    fail Trouble { reason: "{e}", may_take_effect: true, is_lasting: not may_pass(e) }
  }

  require_stored(sent)
  Digest(codec.hex(hash.digest()))
}

// Whether a read may work at another attempt. A file that's being saved is changed, or else busy.
pub fn may_pass(problem: io.Error) -> Bool {
  problem.reason is :changed or problem.reason.is_transient()
}

// `items` are the ones whose minutes the page shows.
pub fn DocumentHost.store_minutes(self, items: [Text], page: Str) -> Digest {
  claim before web.Client.send(_, _, call) {
    call.body.data() == page.bytes and call.headers == [("x-items", items.join(","))]
  }

  claim if succeeds { @answered("PUT", minutes_name, [200, 201, 204]) }
  claim if fails Trouble { may_take_effect: false, .. } {
    last web.Client.send returned sent and sent.shows_not_done()
  }

  listed = items.join(",")
  call = web.Request {
    method: "PUT",
    headers: [("x-items", listed)],
    body: :bytes("text/html; charset=utf-8", page.bytes),
    effect: :once,
  }

  require_stored(@api.send(@path(minutes_name), call))
  digest_of(page)
}

pub fn digest_of(page: Str) -> Digest { Digest(codec.hex(sha256.sha256(page))) }

// Other tasks run meanwhile, so a large file can't hold up a withdrawal.
pub fn digest_of_file(file: io.File) -> Digest {
  var hash = Sha256.new()
  file.fail_if_changed(() => file.read_with(chunk => {
    if not tasks.yield_now() { fail file.error(:canceled) }
    hash.add(chunk)
  }))

  Digest(codec.hex(hash.digest()))
}

// Not every 2xx will do, since a 202 says that the file will be stored later.
fn require_stored(sent: web.SendResult) {
  if sent.status() is not some(200 | 201 | 204) { fail trouble(sent) }
}

// Fails unless the public gets exactly this content at the file's link.
pub fn DocumentHost.check_link(self, name: Str, digest: Digest) {
  claim last web.Client.send returned sent
    and succeeds == (@answered("HEAD", name, [200]) and has_etag(sent, digest))

  sent = @visitor.send(@path(name), web.Request { method: "HEAD" })
  :response(response) = sent else fail trouble(sent)
  if response.status != 200 { fail Trouble { ..trouble(sent), is_lasting: false } }
  if response.header("etag") != "\"{Text(digest)}\"" {
    fail Trouble { reason: "the host serves something other than what was sent" }
  }
}

// The hash of the minutes that the public gets, if there are any. Fails if the host doesn't say.
pub fn DocumentHost.served_minutes(self) -> Digest? {
  claim if succeeds and result is some(digest) {
    last web.Client.send returned sent
      and @answered("HEAD", minutes_name, [200])
      and has_etag(sent, digest)
  }

  claim (succeeds and result is none) == @answered("HEAD", minutes_name, [404, 410])

  sent = @visitor.send(@path(minutes_name), web.Request { method: "HEAD" })
  if sent.status() is some(404 | 410) { return none }
  :response(response) = sent else fail trouble(sent)
  if response.status != 200 { fail trouble(sent) }
  digest = digest_in(response.header("etag") else "")
    else fail Trouble { reason: "its ETag isn't a hash" }
  digest
}

fn digest_in(etag: Str) -> Digest? {
  hex = try (try etag.strip_prefix("\"")).strip_suffix("\"")
  if hex.size == 64 and hex.bytes.all(c => c is '0'..='9' | 'a'..='f') { Digest(hex) } else { none }
}

spec fn has_etag(sent: web.SendResult, digest: Digest) -> Bool {
  sent is :response(response) and response.header("etag") == "\"{Text(digest)}\""
}

pub fn DocumentHost.remove(self, name: Str) {
  claim succeeds == @answered("DELETE", name, [200, 204, 404])

  sent = @api.send(@path(name), web.Request { method: "DELETE", effect: :once })
  if sent.status() is not some(200 | 204 | 404) { fail trouble(sent) }
}

// Fails unless the public is told that there's no such file.
pub fn DocumentHost.check_gone(self, name: Str) {
  claim succeeds == @answered("HEAD", name, [404, 410])

  sent = @visitor.send(@path(name), web.Request { method: "HEAD" })
  match sent.status() {
    some(404 | 410) => {}
    some(200) => fail Trouble { reason: "its link still works" }
    else => fail trouble(sent)
  }
}

fn trouble(sent: web.SendResult) -> Trouble {
  // Silence is never taken for a refusal.
  claim if sent is :lost(_) | :timed_out | :canceled(_) { result.may_take_effect }

  least_wait = if sent.status() == 429 { shortest_retry_after } else { 0s }
  Trouble {
    reason: sent.describe(),
    may_take_effect: not sent.shows_not_done(),
    is_lasting: sent.status() is some(status) and 300 <= status <= 499 and status is not 408 | 429,
    retry_after: min(max(web.retry_wait(sent), least_wait), longest_retry_after),
  }
}

fn content_type(name: Str) -> Str {
  (_, extension) = name.cut_last('.')
  match (extension else "").lower_ascii() {
    "pdf" => "application/pdf"
    "txt" => "text/plain; charset=utf-8"
    "png" => "image/png"
    "jpg" | "jpeg" => "image/jpeg"
    else => "application/octet-stream"
  }
}
