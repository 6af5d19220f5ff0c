// The question that's asked before a volunteer offers a date that has a warning or doesn't suit
// them.
import test_tabs { css }
import server/scenarios
import ./applications
import ./main { play }
import ./testing/bookings { application_to, book, offer, offered_days }
import ./testing/cast { Cast, Chain }
import ./testing/lab { add_session, add_sessions, post_study }
import ./testing/screens { busy, page_of, too_close }
import ./testing/secrets { go_away, shortlist, take_rest }

with scenarios, test_tabs

test "a volunteer is asked before offering a date that would cost them a shortlisted study" {
  play(() => {
    Cast { rae, sam, vic, doors, rooms } = Cast()
    _ = add_session(rae, doors, 9)
    _ = add_sessions(sam, rooms, [5, 9, 10, 12], hour: 15)
    shortlist(vic, [doors, rooms])
    tab = vic.open_tab("/studies/{rooms}")
    warning: Text = "This would leave no date for “Doors”."
    expect tab.texts(css(".why")) == [warning, warning, "Your plan suggests this date."]

    tab.click("Tue, Mar 9 at 3:00 PM")
    tab.click("Fri, Mar 12 at 3:00 PM")
    tab.click("Apply")
    expect tab.is_visible("This could cost you “Doors”")
    tab.click("Change my dates")
    expect vic.send(Server.applications.mine()).is_empty()
    tab.click("Apply")
    tab.click("Apply anyway")
    expect offered_days(vic, rooms) == [9, 12]
  })
}

test "I can offer a date that doesn't suit me, after a question that says why" {
  play(() => {
    Cast { rae, sam, vic, doors, .. } = Cast()
    maze = post_study(sam, "Maze")
    for (day, hour) in [(2, 11), (3, 10), (4, 10)] { _ = add_session(sam, maze, day, hour) }
    book(rae, vic, doors, add_session(rae, doors, 2))
    take_rest(vic, 31)
    go_away(vic, 3, 4)
    tab = page_of(vic, maze)
    for when in ["Tue, Mar 2 at 11", "Wed, Mar 3 at 10", "Thu, Mar 4 at 10"] {
      tab.click("{when}:00 AM")
    }

    tab.click("Apply")
    expect tab.is_visible("A date that you've ticked doesn't suit you")
    expect tab.screen().contains(
      "You've ticked Tue, Mar 2 at 11:00 AM. {too_close} You've ticked Wed, Mar 3 at 10:00 AM and Thu, Mar 4 at 10:00 AM. {busy}"
    )
    tab.click("Change my dates")
    expect vic.send(Server.applications.mine()).size == 1

    tab.click("Apply")
    tab.click("Apply anyway")
    expect application_to(vic, maze).offered.size == 3
  })
}

test "the question gives both a date's warning and its reason" {
  play(() => {
    Cast { sam, vic, doors, rooms, .. } = Cast()
    _ = add_sessions(sam, rooms, [4])
    shortlist(vic, [doors])
    go_away(vic, 4, 4)
    tab = page_of(vic, rooms)
    tab.click("Thu, Mar 4 at 10:00 AM")
    tab.click("Apply")
    expect tab.is_visible("This could cost you “Doors”")
    expect tab.screen().contains("You've ticked Thu, Mar 4 at 10:00 AM. {busy}")
  })
}

// ## Studies with the same title

test "the question before I apply names both of two studies with the same title" {
  play(() => {
    Chain { rae, vic, doors, rooms, .. } = Chain([9], [5], [])
    shortlist(vic, [doors])
    offer(vic, post_study(rae, "Doors", [rooms], days: [2, 10]), [10])
    tab = vic.open_tab("/studies/{rooms}")
    tab.click("Fri, Mar 5 at 10:00 AM")
    tab.click("Apply")
    expect tab.is_visible("This could cost you “Doors” and “Doors”")
    expect tab.screen().contains("A date that you've ticked would rule out every date")
  })
}

test "it names each study once, whatever its title, its loss and the number of dates that cost it" {
  (title, first_day, second_day) = (each("Doors", "Hands"), each(2, 11), each(3, 12))
  play(() => {
    Chain { rae, vic, doors, rooms, .. } = Chain([first_day, 9], [5, 6], [])
    offer(vic, doors, [9])
    offer(vic, post_study(rae, title, [rooms], days: [second_day, 10]), [10])
    tab = vic.open_tab("/studies/{rooms}")
    for date in ["Fri, Mar 5", "Sat, Mar 6"] { tab.click("{date} at 10:00 AM") }
    tab.click("Apply")
    named = tab.texts(css("dialog h2"))[0].split_text("“").list()[1..]
    expect named.map(it => Text(it.cut_text("”").0)).sorted().join(" ") == "Doors {title}"
  })
}
