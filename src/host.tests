import system { FakeDisk }

const abc = Digest("ba7816bf8f01cfea414140de5dae2223b00361a396177a9cb410ff61f20015ad")

fn example_host() -> DocumentHost {
  at(web.Client { site: web.site("https://docs.example/v1") }, "m1")
}

test "a link is percent-encoded" {
  expect example_host().link("1_a b#?.pdf")
    == "https://docs.example/v1/meetings/m1/1_a%20b%23%3F.pdf"
}

test "an attachment is sent with its item and its type"
    with Fs, Disk, FileInfo, FileControl = FakeDisk.new() {
  io.save("plan", "abc")
  var http = web.FakeHttp { replies: [web.reply(201)] }
  with Http = edit http {
    expect example_host().store_attachment("1_plan.PDF", "1", io.open("plan")) == abc
  }

  expect http.sent[0].header("x-items") == "1"
  expect http.sent[0].header("content-type") == "application/pdf"
}

// That's how a read fails if the file is emptied under it, as when it's saved.
test "an attachment that's busy in the middle of a read is worth sending again"
    with Fs, Disk, FileInfo, FileControl = FakeDisk.new() {
  io.save("plan", "abc")
  Disk.read_at_yielding.answer_next(:failed(:busy))
  with Http = web.FakeHttp { replies: [web.reply(201)] } {
    expect example_host().store_attachment("1_plan", "1", io.open("plan")) fails Trouble {
      is_lasting: false,
      ..,
    }
  }
}

fn trouble_storing(take reply: web.SendResult) -> Trouble {
  with Http = web.FakeHttp { replies: [reply] } {
    _ = example_host().store_minutes(["1"], "abc") catch Trouble(e) { return e }
  }

  panic("it was stored")
}

test "a write with no clear answer may still take effect" {
  reply = each(web.SendResult.timed_out, :canceled(none), web.reply(500), web.reply(202))
  expect trouble_storing(reply) is Trouble { may_take_effect: true, is_lasting: false, .. }
}

test "a refusal has no effect, and only a busy host is worth asking again" {
  expect trouble_storing(web.reply(403)) is Trouble { may_take_effect: false, is_lasting: true, .. }

  busy = trouble_storing(web.reply(429, "", [("retry-after", "7")]))
  expect not busy.may_take_effect and not busy.is_lasting and busy.retry_after == 7s
}

fn link_works(take reply: web.SendResult) -> Bool {
  with Http = web.FakeHttp { replies: [reply] } {
    example_host().check_link("1_plan.pdf", abc) catch Trouble(_) { return false }
  }

  true
}

test "a link works only if it serves what was sent" {
  etag = "\"{Text(abc)}\""
  expect link_works(web.reply(200, "", [("etag", etag)]))
  expect not link_works(web.reply(200, "", [("etag", `"0"`)]))
  expect not link_works(web.reply(200))
  expect not link_works(web.reply(each(302, 403, 404, 500), "", [("etag", etag)]))
}

fn served(take reply: web.SendResult) -> Digest? {
  with Http = web.FakeHttp { replies: [reply] } { example_host().served_minutes() }
}

test "only a 200 with a hash for its ETag says whose minutes are served, and only a 404 or 410 that none are" {
  etag = "\"{Text(abc)}\""
  expect served(web.reply(200, "", [("etag", etag)])) == abc
  expect served(web.reply(each(404, 410), "", [("etag", etag)])) is none
  expect served(web.reply(each(302, 403, 500), "", [("etag", etag)])) fails Trouble { .. }

  other = each("", `"0"`, "W/{etag}", etag.upper_ascii())
  expect served(web.reply(200, "", [("etag", other)])) fails Trouble { .. }
}

fn is_gone(take reply: web.SendResult) -> Bool {
  with Http = web.FakeHttp { replies: [reply] } {
    example_host().check_gone("1_plan.pdf") catch Trouble(_) { return false }
  }

  true
}

test "a file is gone only if the public is told that there's no such file" {
  expect is_gone(web.reply(each(404, 410)))
  expect not is_gone(each(web.SendResult.timed_out, web.reply(each(200, 302, 403, 500))))
}

fn listing(take reply: web.SendResult) -> List<ListedFile> {
  with Http = web.FakeHttp { replies: [reply] } { example_host().list() }
}

test "a reply that doesn't say what each file discloses is no listing" {
  body = each(`{}`, `{"files": null}`, `{"files": [{"name": "1_a"}]}`, `{"files": [`, "<html>")
  expect listing(web.reply(200, body)) fails Trouble { .. }
  expect listing(web.reply(each(206, 404), `{"files": []}`)) fails Trouble { .. }
}

// `link` panics at a name that it can't take, which would lose the report.
test "every name in a listing has a link of its own" (drawn: Text) {
  name = each(drawn, "", ".", "..", "../m2", "a\nb", "a".repeat(100_000))
  body = json.encode(Listing { files: [ListedFile { name, items: ["1"] }] })
  files = listing(web.reply(200, body)) catch Trouble(_) { return }
  expect_link_to(files[0].name)
}

test "every attachment of a packet that's accepted has a link of its own" (drawn: Text) {
  path = each(drawn, "a/{drawn}", "%2e%2e", "a\\b", "é ?#;", "a".repeat(100_000))
  item = packet.Item { id: "1", title: "T", minutes: "M", attachments: [path] }
  source = json.encode(packet.Packet { meeting: "m1", title: "T", items: [item] })
  accepted = packet.parse(source) catch _ { return }
  expect_link_to(accepted.files()[0].hosted_name())
}

fn expect_link_to(name: Str) {
  last_part = example_host().link(name).strip_prefix("https://docs.example/v1/meetings/m1/")
  expect last_part is some(part) and not part.has('/') and part.percent_decode() == name
}
