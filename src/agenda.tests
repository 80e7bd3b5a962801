import error

fn ask(take replies: List<web.SendResult>) -> Answer {
  agenda = Agenda { api: web.Client { site: web.site("https://agenda.example") }, meeting: "m1" }
  with Http = web.FakeHttp { replies } { agenda.ask() }
}

fn answer(entries: [(Str, Str)]) -> Answer {
  Answer { items: entries.map(((id, classification)) => Entry { id, classification }) }
}

test "only an item that's listed as public is public" {
  said = answer([("1", "public"), ("2", "confidential"), ("3", "sealed"), ("4", "")])
  expect ["1", "2", "3", "4", "5"].filter(id => said.is_public(id)) == ["1"]
  expect said.public() == ["1"] and said.confidential() == ["2", "3", "4"]
}

test "an item that's listed both ways is confidential" {
  said = answer([("1", "public"), ("1", "confidential"), ("1", "public")])
  expect not said.is_public("1") and said.public().is_empty() and said.confidential() == ["1"]
}

test "the service's reply is read" {
  body = `{"items": [{"id": "1", "classification": "public", "title": "Roads"}]}`
  expect ask([web.reply(200, body)]) == answer([("1", "public")])
}

test "a reply that doesn't classify is no answer" {
  body = each(`{}`, `{"items": null}`, `{"items": [{"id": "1"}]}`, `{"items": [`, "<html>")
  expect ask([web.reply(200, body)]) fails error.Error { .. }
}
