// Fakes of the agenda service and the document host, and a machine that has a packet to publish.
import codec
import json { Json }
import sha256
import server/scenarios { FakeResponse, PeerRequest, Peers, checkpoint, peer_address }
import /src/agenda
import /src/host
import ./packets

pub data Stored { items: List<Text>, body: Text }

// A file that the host was sent, whether or not it kept it.
pub data Write { name: Text, file: Stored }

// When a hosted file was sent, and when the host stored it.
pub data Arrival { sent_at: Moment, landed_at: Moment }

// When the host listed its files, and when its reply would reach the worker.
pub data Listed { made_at: Moment, delivered_at: Moment }

// Whether the host said that it had the minutes, and when that would reach the worker.
pub data Checked { found: Bool, delivered_at: Moment }

// What the host does in place of handling a call normally.
pub type Fault =
  | status(Int)           // does nothing, and responds with this
  | answer(Text)          // does nothing, and responds with 200 and this body
  | busy(Duration)        // does nothing, and asks to be left alone for this long
  | lose_reply            // does the work, and hangs up
  | slow_reply(Duration)  // does the work, and responds after this long
  | land_after(Duration)  // never responds, and does the work after this long

// How the host counts calls against a limit on its rate.
pub type Counting =
  | by_the_clock  // in each second of its clock
  | sliding       // in any one second
  | bucket        // each takes a token, and those come back evenly

pub type Rate = Int where 1 <= it <= 20

// The host takes 20 ms over each call, accepts `rate` a second, and answers the rest with 429.
pub data Limit { rate: Rate, counting: Counting }

// A call is named by its method and the last part of its path, as in "PUT 1_quotes.txt".
pub shared type Services {
  pub classifications: Map<Text, Text> = Map.of(["1", "2", "3"], id => (Text(id), Text("public"))),
  pub hosted: Map<Text, Stored> = Map(),
  pub calls: List<Text> = [],
  pub writes: List<Write> = [],
  pub arrivals: Map<Text, Arrival> = Map(),
  pub listings: List<Listed> = [],  // those that were answered before the worker would time out
  // the same for the minutes, in the order that they were asked for
  pub checks: List<Checked> = [],
  pub reclassified_at: Map<Text, Moment> = Map(),  // by `reclassify` and `reclassify_at`
  pub stale_writes: List<Text> = [],  // those that came over a second after a reclassification
  pub broken_links: List<Text> = [],  // public files that went while the minutes linked to them
  faults: Map<Text, (Fault, Int)> = Map(),
  triggers: Map<Text, Text> = Map(),
  in_transit: List<(Moment, PeerRequest)> = [],
  limit: Limit? = none,
  accepted: List<Moment> = [],           // the calls that have counted against the limit
  refilled_at: Moment = Moment.epoch(),  // when the bucket will be full
}

pub fn Services.new() -> Services { Services {} }

pub fn Services.classify(edit self, item: Str, classification: Str) {
  @classifications[item] = classification
}

pub fn Services.unlist(edit self, item: Str) { _ = @classifications.swap_remove(item) }

pub fn Services.reclassify(edit self, item: Str, time: Moment) {
  @classify(item, "confidential")
  _ = @reclassified_at.get_or_insert(item, time)
}

// The item becomes confidential just as this call arrives.
pub fn Services.reclassify_at(edit self, call: Str, item: Str) { @triggers[call] = item }

pub fn Services.inject(edit self, call: Str, fault: Fault, times: Int = 1) {
  @faults[call] = (fault, times)
}

pub fn Services.limit_rate(edit self, limit: Limit) { @limit = limit }

// Ends every fault and trigger. What's in transit still lands.
pub fn Services.recover(edit self) {
  @faults = Map()
  @triggers = Map()
}

pub fn Services.forget_calls(edit self) {
  @calls = []
  @writes = []
}

// As if another run had just sent it.
pub fn Services.put(edit self, name: Str, file: Stored) { @hosted[name] = file }

pub fn Services.take_down(edit self, name: Str) { _ = @hosted.swap_remove(name) }

pub fn Services.has_call_in_transit(self) -> Bool { not @in_transit.is_empty() }

pub fn Services.count(self, call: Str) -> Int { @calls.count(each => each == call) }

// The names on the host once everything that's in transit has landed.
pub fn Services.names_in_the_end(edit self) -> List<Text> {
  if @in_transit.map(((lands_at, _)) => lands_at).max() is some(end) { @land_due(end) }
  @hosted.keys().sorted()
}

pub Services is Peers {
  fn respond(edit self, request: PeerRequest) -> FakeResponse {
    @land_due(request.at)
    call = "{request.route[0]} {request.route[request.route.size - 1]}"
    @calls.push(call)
    if @triggers.swap_remove(call) is some(item) { @reclassify(item, request.at) }
    if request.route is ["PUT", _, _, name] {
      @writes.push(Write { name, file: Stored { items: items_in(request), body: request.body } })
    }

    if items_in(request).any(item => @was_reclassified_before(item, request.at - 1s)) {
      @stale_writes.push(call)
    }

    // A link has to be checked as the public would follow it.
    token = if request.route[0] == "HEAD" { none } else { some("Bearer {request.peer}-token") }
    expect request.header("authorization") == token
    if request.route[0] == "HEAD" { expect request.query.is_empty() }

    // A check is only fresh if no cache answers it.
    if request.route[0] is "GET" | "HEAD" { expect request.header("cache-control") == "no-cache" }

    limit = if request.peer == "documents" { @limit } else { none }
    is_refused = limit is some(allowed) and not @accept(allowed, request.at)
    var response = match if is_refused { some(Fault.busy(1s)) } else { @next_fault(call) } {
      none => @handle(request)
      some(:status(status)) => FakeResponse { status }
      some(:answer(body)) => FakeResponse { body }
      some(:busy(delay)) => FakeResponse {
        status: 429,
        headers: [("retry-after", "{delay.seconds()}")],
      }
      some(:lose_reply) => FakeResponse { ..@handle(request), status: 0 }
      some(:slow_reply(delay)) => FakeResponse { ..@handle(request), delay_ms: delay.ms() }
      some(:land_after(delay)) => {
        @in_transit.push((request.at + delay, request))
        FakeResponse { status: 0, delay_ms: 60_000 }
      }
    }

    if limit is not none { response.delay_ms += 20 }
    delay = 1ms * response.delay_ms
    if call == "GET m1" and response.status == 200 and delay < 10s {
      @listings.push(Listed { made_at: request.at, delivered_at: request.at + delay })
    }

    if call == "HEAD minutes.html" and response.status is 200 | 404 and delay < 10s {
      @checks.push(Checked { found: response.status == 200, delivered_at: request.at + delay })
    }

    response
  }
}

pub fn Services.was_reclassified_before(self, item: Str, time: Moment) -> Bool {
  @reclassified_at.get(item) is some(at) and at < time
}

fn items_in(request: PeerRequest) -> List<Text> {
  (request.header("x-items") else "").split(',').filter(item => item != "").map(item => copy item)
}

// The names that a page links to.
pub fn links_in(page: Str) -> List<Text> {
  page.lines()
    .filter_map(line => (try line.cut_text("/meetings/m1/").1).cut('"').0.percent_decode())
}

fn Services.accept(edit self, limit: Limit, time: Moment) -> Bool {
  @accepted.retain(at => time - at < 1s)
  refilled_at = max(@refilled_at, time) + 1s / limit.rate
  has_room = match limit.counting {
    :by_the_clock => @accepted.count(at => at.seconds() == time.seconds()) < limit.rate
    :sliding => @accepted.size < limit.rate
    :bucket => refilled_at - time <= 1s
  }

  if has_room {
    @accepted.push(time)
    @refilled_at = refilled_at
  }

  has_room
}

fn Services.next_fault(edit self, call: Str) -> Fault? {
  (fault, times) = copy (try @faults.get(call))
  if times == 0 { return none }
  @faults[call] = (fault, times - 1)
  fault
}

fn Services.land_due(edit self, time: Moment) {
  due = @in_transit.filter(((lands_at, _)) => lands_at <= time)
  @in_transit.retain(((lands_at, _)) => lands_at > time)
  for (lands_at, request) in due.sorted_by(((at, _)) => at) {
    _ = @handle_document(request, lands_at)
  }
}

fn Services.handle(edit self, request: PeerRequest) -> FakeResponse {
  if request.peer == "documents" { return @handle_document(request, request.at) }

  expect request.route == ["GET", "meetings", "m1", "items"]
  items = @classifications.map((id, classification) => agenda.Entry { id, classification })
  FakeResponse { body: json.encode(agenda.Answer { items }) }
}

fn Services.handle_document(edit self, request: PeerRequest, time: Moment) -> FakeResponse {
  match request.route {
    ["PUT", "meetings", "m1", name] => {
      // Minutes never arrive with a broken link, unless its item was withdrawn while they traveled.
      for linked in links_in(request.body) {
        expect @hosted.has(linked) or @classifications.get(linked.cut('_').0) == "confidential"
      }

      @hosted[name] = Stored { items: items_in(request), body: request.body }
      @arrivals[name] = Arrival { sent_at: request.at, landed_at: time }
      FakeResponse { status: 201 }
    }
    ["GET", "meetings", "m1"] => {
      files = @hosted.map((name, file) => host.ListedFile { name, items: file.items })
      FakeResponse { body: json.encode(host.Listing { files }) }
    }
    ["DELETE", "meetings", "m1", name] => {
      is_linked = @hosted.get("minutes.html") is some(page) and links_in(page.body).has(name)
      if is_linked and @classifications.get(name.cut('_').0) != "confidential" {
        @broken_links.push(name)
      }

      FakeResponse { status: if @hosted.swap_remove(name) is none { 404 } else { 204 } }
    }
    ["HEAD", "meetings", "m1", name] => {
      file = @hosted.get(name) else return FakeResponse { status: 404 }
      FakeResponse { headers: [("etag", "\"{codec.hex(sha256.sha256(file.body))}\"")] }
    }
    else => FakeResponse { status: 400 }
  }
}

pub fn link(name: Str) -> Text {
  "{peer_address("documents")}/meetings/m1/{name.percent_encode()}"
}

pub fn now() -> Moment { Moment.from_ms(checkpoint().at) }

// Runs the story on a machine that has the example in its folder "packet".
pub fn with_packet(main: concurrent fn() -> u8, story: fn()) {
  settings: [Str] = [
    "AGENDA_URL={peer_address("agenda")}",
    "AGENDA_TOKEN=agenda-token",
    "DOCUMENTS_URL={peer_address("documents")}",
    "DOCUMENTS_TOKEN=documents-token",
  ]
  index = json.encode(packets.packet_of(packets.example))
  files: [(Str, [u8])] = [
    ("packet/packet.json", index),
    ("packet/roads/quotes.txt", "roads/quotes.txt"),
    ("packet/legal/advice.txt", "legal/advice.txt"),
  ]
  scenarios.run(main, autostart: false, settings: settings, files: files, story)
}
