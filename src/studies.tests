import server/scenarios { TestClient }
import ./account { joined }
import ./main { play }
import ./people { invited }

pub fn researcher(name: Str) -> TestClient { invited(name, :researcher).0 }

// A study that takes an hour and pays 20.
pub fn study_details(title: Str, spoilers: List<Text> = []) -> Details {
  Details { title, summary: "Look around.", place: "Room 1", minutes: 60, pay: 20.00, spoilers }
}

// Returns the study's id.
pub fn post_study(by: TestClient, title: Str, spoilers: List<Text> = []) -> Text {
  by.send(Server.studies.post(study_details(title, spoilers)))
}

test "a volunteer can't post a study" with scenarios {
  play(() => {
    expect post_study(joined("vic"), "Doors") fails e
      and e.message == "This is for researchers. An admin can make you one."
  })
}
