import system { FakeDisk }

const abc = Digest("ba7816bf8f01cfea414140de5dae2223b00361a396177a9cb410ff61f20015ad")

fn example_host() -> DocumentHost {
  at(web.Client { site: web.site("https://docs.example/v1") }, "m1")
}

test "a link is percent-encoded" {
  expect example_host().link("1_a b#?.pdf")
    == "https://docs.example/v1/meetings/m1/1_a%20b%23%3F.pdf"
}

test "an attachment is sent with its item and its type"
    with Fs, Disk, FileInfo, FileControl = FakeDisk.new() {
  io.save("plan", "abc")
  var http = web.FakeHttp { replies: [web.reply(201)] }
  with Http = edit http {
    expect example_host().store_attachment("1_plan.PDF", "1", io.open("plan")) == abc
  }

  expect http.sent[0].header("x-items") == "1"
  expect http.sent[0].header("content-type") == "application/pdf"
}

fn trouble_storing(take reply: web.SendResult) -> Trouble {
  with Http = web.FakeHttp { replies: [reply] } {
    _ = example_host().store_minutes(["1"], "abc") catch Trouble(e) { return e }
  }

  panic("it was stored")
}

test "a write with no clear answer may still take effect" {
  reply = each(web.SendResult.timed_out, :canceled(none), web.reply(500), web.reply(202))
  expect trouble_storing(reply) is Trouble { may_take_effect: true, is_lasting: false, .. }
}

test "a refusal has no effect, and only a busy host is worth asking again" {
  expect trouble_storing(web.reply(403)) is Trouble { may_take_effect: false, is_lasting: true, .. }

  busy = trouble_storing(web.reply(429, "", [("retry-after", "7")]))
  expect not busy.may_take_effect and not busy.is_lasting and busy.retry_after == 7s
}

fn link_works(take reply: web.SendResult) -> Bool {
  with Http = web.FakeHttp { replies: [reply] } {
    example_host().check_link("1_plan.pdf", abc) catch Trouble(_) { return false }
  }

  true
}

test "a link works only if it serves what was sent" {
  etag = "\"{Text(abc)}\""
  expect link_works(web.reply(200, "", [("etag", etag)]))
  expect not link_works(web.reply(200, "", [("etag", `"0"`)]))
  expect not link_works(web.reply(200))
  expect not link_works(web.reply(each(302, 403, 404, 500), "", [("etag", etag)]))
}
