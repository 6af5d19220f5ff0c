// Entering a volunteer's times, and keeping them private.
import tasks
import test_tabs { css }
import server/scenarios { anonymous, kill, start }
import server/two_worlds
import ./main { play }
import ./sessions
import ./testing/accounts { joined, signed_in }
import ./testing/bookings { application_to, applying, book }
import ./testing/cast { Cast }
import ./testing/dates { clock, march, tuesday }
import ./testing/lab { add_session, post_study }
import ./testing/secrets { add_any_hours, add_busy_hours, go_away, take_rest, times_of }

test "my times start empty, last through a restart, and are removed one at a time" with scenarios {
  play(() => {
    vic = joined("vic")
    expect times_of(vic) == OwnTimes { entries: [], rest: 0 }
    for _ in 0..2 { add_busy_hours(vic, tuesday, 18, 0) }
    go_away(vic, 4, 4)
    take_rest(vic, 240)
    kill()
    start([])

    evening = Busy.weekly(Hours { weekday: tuesday, from: clock(18), until: clock(0) })
    day_off = Busy.away(DaysAway { first: march(4), last: march(4) })
    saved = times_of(vic)
    expect saved.entries.map(it => it.busy) == [evening, evening, day_off] and saved.rest == 240
    vic.send(Server.my_times.remove(saved.entries[0].id))
    expect times_of(vic) == OwnTimes { entries: saved.entries[1..], rest: 240 }
  })
}

test "a late Remove doesn't take a newer entry" with scenarios {
  play(() => {
    vic = joined("vic")
    go_away(vic, 4, 4)
    removing = Server.my_times.remove(times_of(vic).entries[0].id)
    vic.send(removing)
    go_away(vic, 5, 5)
    expect vic.send(removing) fails e and e.message == "That entry has already been removed."
    expect times_of(vic).entries.size == 1
  })
}

fn hours_call(weekday: Int, from: Str, until: Str) -> (Text, Text) {
  ("add_hours", "\{\"weekday\":{weekday},\"from\":\"{from}\",\"until\":\"{until}\"}")
}

test "anything else is refused even by a direct call, says why, and changes nothing"
    with scenarios {
  refusals: List<((Text, Text), Text)> = [
    (hours_call(2, "12:00", "12:00"), "It has to end later than it starts, or at midnight."),
    (hours_call(2, "23:00", "00:01"), "It has to end later than it starts, or at midnight."),
    (hours_call(2, "09:00:30", "12:00"), "whole minutes"),
    (hours_call(2, "09:00", "00:00:00.001"), "whole minutes"),
    (hours_call(0, "09:00", "12:00"), "Choose a day of the week."),
    (hours_call(8, "09:00", "12:00"), "Choose a day of the week."),
    (
      ("add_days_away", `{"first":"2027-03-05","last":"2027-03-04"}`),
      "The last day can't be before the first.",
    ),
    (("set_rest", `{"minutes":{"was":30,"now":241}}`), "A rest lasts from 0 to 240 minutes."),
    (("set_rest", `{"minutes":{"was":30,"now":-1}}`), "A rest lasts from 0 to 240 minutes."),
  ]

  play(() => {
    vic = joined("vic")
    take_rest(vic, 30)
    (_, valid) = hours_call(2, "18:00", "00:00")
    expect vic.post("/_calls/my_times/add_hours", valid).status() == 200
    before = times_of(vic)
    for ((name, body), why) in refusals {
      reply = vic.post("/_calls/my_times/{name}", body)
      expect reply.status() == 400 and reply.body.contains(why)
      expect times_of(vic) == before
    }
  })
}

test "a 51st entry is refused, even if it's sent along with the 50th" with scenarios {
  play(() => {
    vic = joined("vic")
    for n in 0..49 {
      if n % 2 == 0 { go_away(vic, 4, 5) } else { add_busy_hours(vic, tuesday, 9, 12) }
    }

    both = [
      vic.new_call(Server.my_times.add_hours(tuesday, clock(9), clock(12))),
      vic.new_call(Server.my_times.add_days_away(march(4), march(5))),
    ]
    simulate(only: [], () => {
      replies = tasks.map_index(2, i => both[i].send())
      expect replies.count(reply => reply.contains("You can have 50 entries in all.")) == 1
      expect times_of(vic).entries.size == 50
    })
  })
}

// Vic is booked for Doors at 10:00, and has offered Maze an hour after that ends, and the next day.
test "nobody else can tell what my times are, even my researchers or an admin" with scenarios {
  set_time_limit(5m)
  two_worlds.run(play, worlds => {
    (Cast { rae, sam, vic, doors, .. }, wen) = (Cast(), joined("wen"))
    maze = post_study(sam, "Maze")
    book(rae, vic, doors, add_session(rae, doors, 2))
    dates = [add_session(sam, maze, 2, hour: 12), add_session(sam, maze, 3)]
    for volunteer in [copy vic, copy wen] { volunteer.send(applying(maze, dates)) }
    add_any_hours(wen)
    _ = sam.send(Server.sessions.set_places(maze, dates[0], Edit.of(1, 2)))
    _ = worlds.secretly(
      owner: vic,
      outsiders: [rae, sam, signed_in("admin"), wen, anonymous()],
      () => {
        take_rest(vic, 90)
        add_busy_hours(vic, tuesday, 9, 11)
        reply = vic.post_call(Server.my_times.add_days_away(march(3), march(3)))
        expect application_to(vic, maze).offered.all(date => date.unsuitable is not none)
        reply
      },
    )
  })
}

// ## Through the page

test "from My plan, I add and remove entries and set my rest, and a refusal says why"
    with scenarios, test_tabs {
  play(() => {
    vic = joined("vic")
    tab = vic.open_tab("/plan")
    tab.click("My times")
    expect tab.is_visible("Add the hours and days that you can't make.")
    expect tab.value("Rest between sessions, in minutes") == "0"
    for (from, until) in [("18:00", "00:00"), ("09:00", "12:00"), ("12:00", "12:00")] {
      tab.type("Busy every", "2")
      tab.type("From", from)
      tab.type("Until", until)
      tab.click("Add busy hours")
    }

    expect tab.is_visible("It has to end later than it starts, or at midnight.")
    for (first, last) in [("04", "05"), ("09", "09"), ("05", "04")] {
      tab.type("First day away", "2027-03-{first}")
      tab.type("Last day away", "2027-03-{last}")
      tab.click("Add days away")
    }

    expect tab.is_visible("The last day can't be before the first.")
    tab.click("Remove Every Tuesday from 9:00 AM until 12:00 PM")
    expect tab.texts(css(".entries .when")) == [
      "Every Tuesday from 6:00 PM until midnight",
      "Away from Thu, Mar 4 to Fri, Mar 5",
      "Away on Tue, Mar 9",
    ]

    for minutes in ["240", "241"] {
      tab.type("Rest between sessions, in minutes", minutes)
      tab.click("Save my rest")
    }

    expect tab.is_visible("A rest lasts from 0 to 240 minutes.")
    expect times_of(vic).rest == 240
  })
}
