import test_tabs { css }
import server/scenarios
import ./main { play }
import ./testing/accounts { joined }
import ./testing/bookings { applying, book }
import ./testing/cast { Cast }
import ./testing/lab { add_session, name_spoilers }
import ./testing/secrets { shortlist }

with scenarios, test_tabs

test "the bar counts a volunteer's plan, and flags a loop in it" {
  play(() => {
    Cast { sam, vic, doors, rooms, .. } = Cast()
    expect vic.open_tab("/").count(css("nav .count")) == 0
    shortlist(vic, [doors, rooms])
    expect vic.open_tab("/").texts(css("nav .count")) == ["2"]
    name_spoilers(sam, rooms, [doors])
    expect vic.open_tab("/").texts(css("nav .count")) == ["Loop"]
  })
}

test "the bar counts just the applicants who are waiting for this researcher" {
  play(() => {
    Cast { rae, sam, vic, doors, rooms } = Cast()
    session = add_session(rae, doors, 4, places: 3)
    book(rae, joined("wen"), doors, session)
    vic.send(applying(doors, [session]))
    vic.send(applying(rooms, [add_session(sam, rooms, 9)]))
    expect rae.open_tab("/").texts(css("nav .count")) == ["1"]
  })
}
