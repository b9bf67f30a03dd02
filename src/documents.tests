import server/scenarios { anonymous, kill, start }
import ./account { joined }
import ./home
import ./main { play }

with scenarios

test "a document is created once, even if it's sent again after the server is killed" {
  play(() => {
    ann = joined("ann")
    same_call = ann.with_header("idempotency-key", "k1")
    id = same_call.send(Server.documents.create("Travel", "Go by train."))
    kill()
    start([])
    expect same_call.send(Server.documents.create("Travel", "Go by train.")) == id
    expect ann.send(Server.home.summaries()).map(it => it.title) == ["Travel"]
    expect joined("bo").send(Server.home.summaries()).is_empty()
    expect anonymous().send(Server.home.summaries()) fails e and e.kind is :signed_out
  })
}

test "a text has to have from 1 to 200 paragraphs, none of them too long" {
  expect read_paragraphs("a\n\n".repeat(200)).size == 200
  expect read_paragraphs("é".repeat(4_000)).size == 1
  expect read_paragraphs(each(" \n", "a\n\n".repeat(201))) fails e
    and e.message == "Write from 1 to 200 paragraphs."
  expect read_paragraphs("a\n\n{"b".repeat(4_001)}") fails e
    and e.message.starts_with("Paragraph 2 is over")
}
