// The people and the document that most scenes start with.
import server/scenarios { TestClient }
import ../share/review { Standing }
import ./account { joined }
import ./documents
import ./overview { Overview }

// Ann wrote the document, and Bo and Cy review it. Its paragraphs have the ids 1, 2 and 3.
pub data Team { ann: TestClient, bo: TestClient, cy: TestClient, id: Text }

pub fn new_team() -> Team {
  (ann, bo, cy) = (joined("Ann"), joined("Bo"), joined("Cy"))
  text = "Go by train.\n\nSpend up to $80 a night.\n\nKeep receipts."
  id = ann.send(Server.documents.create("Travel", text, ["bo@example.com", "cy@example.com"]))
  Team { ann, bo, cy, id }
}

pub fn Team.seen_by(self, person: TestClient) -> Overview { person.send(Server.overview.show(@id)) }

pub fn Team.standings(self, reviewer: TestClient) -> List<Standing> {
  @seen_by(reviewer).paragraphs.filter_map(it => it.own?.standing)
}
