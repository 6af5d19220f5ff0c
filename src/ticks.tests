// The boxes on a study's page, as its dates lose them and get them back.
import calls { Edit }
import test_tabs { BrowserTab, css }
import server/scenarios { TestClient, wait }
import ./account { joined }
import ./applicants { Cast, accepting, book }
import ./applications { application_to, applying, withdraw_from }
import ./main { play }
import ./sessions { add_session }

with scenarios, test_tabs

const days = [2, 9, 16]

const labels: List<Text> = [
  "Tue, Mar 2 at 10:00 AM",
  "Tue, Mar 9 at 10:00 AM",
  "Tue, Mar 16 at 10:00 AM",
]

// Once the page has heard of any change, each date is ticked (x), unticked (-) or has no box (.).
fn boxes(tab: BrowserTab) -> Text {
  wait(5s)
  marks = labels.map(label => {
    if tab.count(css("input[aria-label='{label}']")) == 0 { return "." }
    if tab.is_checked(label) { "x" } else { "-" }
  })

  marks.join("")
}

fn offered_days(volunteer: TestClient, study_id: Str) -> List<Int> {
  application_to(volunteer, study_id).offered.map(date => Int(date.slot.day.day))
}

test "a date that I've unticked comes back unticked once it's freed, and isn't offered" {
  is_place_added = each(true, false)
  play(() => {
    (Cast { rae, vic, doors, .. }, wen) = (Cast(), joined("wen"))
    dates = days.map(day => add_session(rae, doors, day))
    vic.send(applying(doors, dates))
    tab = vic.open_tab("/studies/{doors}")
    tab.click(labels[1])
    book(rae, wen, doors, dates[1])
    expect boxes(tab) == "x.x"
    if is_place_added {
      _ = rae.send(Server.sessions.set_places(doors, dates[1], Edit.of(1, 2)))
    } else {
      withdraw_from(wen, doors)
    }

    expect boxes(tab) == "x-x"
    tab.click("Save my dates")
    expect offered_days(vic, doors) == [2, 16]
    expect rae.send(accepting(vic, doors, dates[1])) fails e
      and e.message == "They didn't offer that date."
  })
}

test "a tick comes back too, and so does a box after Tick all that suit me and a clash" {
  play(() => {
    (Cast { rae, sam, vic, doors, rooms }, wen) = (Cast(), joined("wen"))
    dates = days.map(day => add_session(rae, doors, day))
    tab = vic.open_tab("/studies/{doors}")
    tab.click(labels[1])
    book(rae, wen, doors, dates[1])
    expect boxes(tab) == "-.-"
    withdraw_from(wen, doors)
    expect boxes(tab) == "-x-"

    tab.click("Tick all that suit me")
    tab.click(labels[2])
    book(sam, vic, rooms, add_session(sam, rooms, 10))
    expect boxes(tab) == "xx."
    withdraw_from(vic, rooms)
    expect boxes(tab) == "xx-"
    tab.click("Apply")
    expect offered_days(vic, doors) == [2, 9]
  })
}
