// Plays random reviews against the server, and compares it with a plain log of who said what.
import calls { Seen }
import server/scenarios { TestClient }
import ../share/review { Standing }
import ../share/wording { ParagraphText }
import ./main { play }
import ./team { Team, new_team }
import ./verdicts

type Reviewer = Int where 0 <= it <= 1
type Place = Int where 0 <= it <= 2

// A reviewer's screen only changes when they refresh it, so many verdicts are out of date.
type Step =
  | refresh(Reviewer)
  | approve(Reviewer, Place)
  | object(Reviewer, Place)
  | rewrite(Place, Bool)

data Said { reviewer: Reviewer, place: Place, text: Text, approves: Bool }

fn expected_standing(log: [Said], reviewer: Int, place: Int, current: Str) -> Standing {
  last = log.last_where(it => it.reviewer == reviewer and it.place == place) else return :unread
  if last.text != current { :changed } else if last.approves { :approved } else { :objected }
}

test "the server agrees with a plain log of the review" (steps: List<Step>) with scenarios {
  set_time_limit(5m)
  play(() => {
    team = new_team()
    people = [copy team.bo, copy team.cy]
    var texts: List<Text> = ["Go by train.", "Spend up to $80 a night.", "Keep receipts."]
    var screens = [copy texts, copy texts], log = List<Said>()

    for step in steps {
      match step {
        :refresh(reviewer) => screens[reviewer] = texts
        :rewrite(place, is_yes) => {
          text: ParagraphText = if is_yes { "Yes." } else { "No." }
          team.rewrite(place + 1, text)
          texts[place] = text
        }
        :approve(reviewer, place) | :object(reviewer, place) => {
          said = Said {
            reviewer,
            place,
            text: screens[reviewer][place],
            approves: step is :approve(_, _),
          }

          is_current = said.text == texts[place]
          expect is_taken(team, people[reviewer], said) == is_current
          if is_current { log.push(said) }
        }
      }
    }

    for reviewer, person in people {
      expect team.standings(person)
        == List.filled_by(3, place => expected_standing(log, reviewer, place, texts[place]))
    }
  })
}

fn is_taken(team: Team, person: TestClient, said: Said) -> Bool {
  var reading = copy team.reading(person, said.place + 1).value
  reading.wording.text = ParagraphText.of(said.text) else panic("it was on the screen")
  call = if said.approves {
    Server.verdicts.approve(team.id, Seen.of(reading))
  } else {
    Server.verdicts.object(team.id, Seen.of(reading), "No.")
  }

  status = person.post_call(call).status()
  expect status == 200 or status == 400
  status == 200
}
