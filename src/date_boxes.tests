// The boxes on a study's page, in which a volunteer ticks the dates that they can make.
import calls { Edit }
import random
import test_tabs { css }
import server/scenarios
import ./applications
import ./main { play }
import ./sessions
import ./studies
import ./testing/accounts { joined }
import ./testing/bookings {
  accepting, application_to, applying, applying_now, book, offer, offered_days, withdraw_from,
}
import ./testing/cast { Cast }
import ./testing/dates { tuesday }
import ./testing/lab { add_session, add_sessions, post_study, set_minutes }
import ./testing/screens { boxes, busy, page_of, remarks }
import ./testing/secrets { add_busy_hours, go_away, shortlist }

with scenarios, test_tabs

const days = [2, 9, 16]

const labels: List<Text> = [
  "Tue, Mar 2 at 10:00 AM",
  "Tue, Mar 9 at 10:00 AM",
  "Tue, Mar 16 at 10:00 AM",
]

test "a date that I've unticked comes back unticked once it's freed, and isn't offered" {
  is_place_added = each(true, false)
  play(() => {
    (Cast { rae, vic, doors, .. }, wen) = (Cast(), joined("wen"))
    dates = add_sessions(rae, doors, days)
    vic.send(applying(doors, dates))
    tab = page_of(vic, doors)
    tab.click(labels[1])
    book(rae, wen, doors, dates[1])
    expect boxes(tab, after: 5s) == "x.x"
    if is_place_added {
      _ = rae.send(Server.sessions.set_places(doors, dates[1], Edit.of(1, 2)))
    } else {
      withdraw_from(wen, doors)
    }

    expect boxes(tab, after: 5s) == "x-x"
    tab.click("Save my dates")
    expect offered_days(vic, doors) == [2, 16]
    expect rae.send(accepting(vic, doors, dates[1])) fails e
      and e.message == "They didn't offer that date."
  })
}

test "an offered date that's full when I save comes back unticked, and is no longer offered" {
  play(() => {
    (Cast { rae, vic, doors, .. }, wen) = (Cast(), joined("wen"))
    dates = add_sessions(rae, doors, days)
    vic.send(applying(doors, dates))
    tab = page_of(vic, doors)
    book(rae, wen, doors, dates[1])
    expect boxes(tab, after: 5s) == "x.x"
    tab.click("Save my dates")
    withdraw_from(wen, doors)
    expect boxes(tab, after: 5s) == "x-x"
    expect rae.send(accepting(vic, doors, dates[1])) fails e
      and e.message == "They didn't offer that date."
  })
}

test "a tick comes back too, and so does a box after Tick all that suit me and a clash" {
  play(() => {
    (Cast { rae, sam, vic, doors, rooms }, wen) = (Cast(), joined("wen"))
    dates = add_sessions(rae, doors, days)
    tab = page_of(vic, doors)
    tab.click(labels[1])
    book(rae, wen, doors, dates[1])
    expect boxes(tab, after: 5s) == "-.-"
    withdraw_from(wen, doors)
    expect boxes(tab, after: 5s) == "-x-"

    tab.click("Tick all that suit me")
    tab.click(labels[2])
    book(sam, vic, rooms, add_session(sam, rooms, 10))
    expect boxes(tab, after: 5s) == "xx."
    withdraw_from(vic, rooms)
    expect boxes(tab, after: 5s) == "xx-"
    tab.click("Apply")
    expect offered_days(vic, doors) == [2, 9]
  })
}

test "a box that I've set by hand lasts through a reload, and then through filling up" {
  play(() => {
    (Cast { rae, vic, doors, .. }, wen) = (Cast(), joined("wen"))
    dates = add_sessions(rae, doors, days)
    tab = page_of(vic, doors)
    for target in ["Tick all that suit me", labels[2], "Apply"] { tab.click(target) }
    expect boxes(tab, after: 5s) == "xx-"
    for at in [1, 2] { tab.click(labels[at]) }
    tab.type(css("textarea"), "Mornings are best.")
    tab.reload()
    expect boxes(tab, after: 5s) == "x-x" and tab.value(css("textarea")) == "Mornings are best."
    book(rae, wen, doors, dates[1])
    expect boxes(tab, after: 5s) == "x.x"
    withdraw_from(wen, doors)
    expect boxes(tab, after: 5s) == "x-x"
  })
}

// ## Tick all that suit me

test "I'm busy for any part of a session but its edges, and can tick all the others at once" {
  play(() => {
    Cast { sam, vic, .. } = Cast()
    maze = post_study(sam, "Maze")
    add_busy_hours(vic, tuesday, 11, 12)
    go_away(vic, 4, 5)
    for (hour, minute) in [(10, 0), (10, 1), (11, 59), (12, 0)] {
      _ = add_session(sam, maze, 2, hour, minute)
    }

    for (day, hour, minute) in [(3, 23, 0), (3, 23, 1), (5, 23, 59), (6, 0, 0)] {
      _ = add_session(sam, maze, day, hour, minute)
    }

    tab = page_of(vic, maze)
    expect remarks(tab) == ["", busy, busy, "", "", busy, busy, ""]

    tab.click("Tue, Mar 2 at 11:59 AM")
    tab.reload()
    expect boxes(tab) == "--x-----"
    tab.click("Tick all that suit me")
    expect boxes(tab) == "x--xx--x"
    expect vic.send(Server.applications.mine()).is_empty()

    set_minutes(sam, maze, 59)
    tab.reload()
    expect remarks(tab) == ["", "", busy, "", "", "", busy, ""]
  })
}

test "ticking all that suit me leaves out full dates and warnings, and only Apply sends them" {
  play(() => {
    Cast { rae, sam, vic, doors, rooms } = Cast()
    _ = add_sessions(rae, doors, [4])
    _ = add_sessions(sam, rooms, [3, 8, 9, 10])
    book(sam, joined("wen"), rooms, add_session(sam, rooms, 11))
    shortlist(vic, [doors])
    offer(vic, rooms, [3, 8])
    go_away(vic, 8, 8)
    tab = page_of(vic, rooms)
    expect boxes(tab) == "xx--."
    tab.type(css("textarea"), "Mornings are best.")
    for _ in 0..2 {
      tab.click("Tick all that suit me")
      expect boxes(tab) == "--xx."
      tab.click("Wed, Mar 10 at 10:00 AM")
    }

    expect offered_days(vic, rooms) == [3, 8]
    tab.click("Save my dates")
    sent = application_to(vic, rooms)
    expect sent.offered.map(it => it.slot.day.day) == [9] and sent.note == "Mornings are best."
  })
}

test "after ticking all that suit me, a reload doesn't put back a box that I'd set before" {
  play(() => {
    Cast { rae, vic, doors, .. } = Cast()
    _ = add_sessions(rae, doors, days)
    tab = page_of(vic, doors)
    for target in [labels[0], "Tick all that suit me"] { tab.click(target) }
    expect boxes(tab) == "xxx"
    tab.reload()
    expect boxes(tab, after: 5s) == "---"
  })
}

// ## Drawn steps

// What Vic's page should show, going by what has happened.
data Model {
  // How Vic has left each box. One that's none shows whether its date is offered.
  left: List<Bool?> = [none, none, none],
  offered: List<Int> = [],
  // Wen is booked for one date at most.
  full: Int? = none,
  has_clash: Bool = false,
  is_closed: Bool = false,
  is_booked: Bool = false,
}

fn Model.has_box(self, at: Int) -> Bool {
  not (@is_closed or @is_booked or @full == at or (@has_clash and at == 2))
}

fn Model.is_ticked(self, at: Int) -> Bool { @left[at] else @offered.has(at) }

// A save says nothing about a date that has no box.
fn Model.save(edit self, offered: List<Int>) {
  @offered = offered
  for at in 0..3 {
    if @has_box(at) { @left[at] = none }
  }
}

fn Model.boxes(self) -> Text {
  if @is_closed or @is_booked { return "" }  // The page then lists no dates.
  marks =
    [0, 1, 2].map(at => if not @has_box(at) { "." } else if @is_ticked(at) { "x" } else { "-" })
  marks.join("")
}

test "whatever takes a box away, it comes back as I left it, and only ticked dates are sent" {
  set_time_limit(120s)
  seed = each(0..6)
  play(() => {
    (Cast { rae, sam, vic, doors, rooms }, wen) = (Cast(), joined("wen"))
    (dates, tenth) = (add_sessions(rae, doors, days), add_session(sam, rooms, 10))
    tab = page_of(vic, doors)
    var rng = random.new(u64(seed)), model = Model {}
    for _ in 0..40 {
      at = rng.below(3)
      to_send = [0, 1, 2].filter(it => model.has_box(it) and model.is_ticked(it))
      match rng.below(13) {
        _ if model.is_closed => {
          rae.send(Server.studies.reopen(doors))
          model.is_closed = false
        }
        _ if model.is_booked => {
          withdraw_from(vic, doors)
          model = Model { ..model, is_booked: false, offered: [] }
        }
        0..=3 if model.has_box(at) => {
          tab.click(labels[at])
          model.left[at] = not model.is_ticked(at)
        }
        4 => {
          tab.click("Tick all that suit me")
          model.left = [0, 1, 2].map(it => some(model.has_box(it)))
        }
        5 | 6 if model.full is none => {
          book(rae, wen, doors, dates[at])
          model.full = at
        }
        5 | 6 => {
          withdraw_from(wen, doors)
          model.full = none
        }
        7 => {
          if model.has_clash { withdraw_from(vic, rooms) } else { book(sam, vic, rooms, tenth) }
          model.has_clash = not model.has_clash
        }
        8 => {
          rae.send(Server.studies.close(doors))
          model.is_closed = true
        }
        9 if model.offered.has(at) and model.has_box(at) => {
          rae.send(accepting(vic, doors, dates[at]))
          model.is_booked = true
        }
        // Vic saves one date from another tab.
        10 if model.has_box(at) => {
          vic.send(applying_now(vic, doors, [dates[at]]))
          model.save([at])
        }
        11 | 12 if not to_send.is_empty() => {
          tab.click(css("form .primary"))
          expect offered_days(vic, doors) == to_send.map(it => days[it])
          model.save(to_send)
        }
        else => continue
      }

      expect boxes(tab, after: 5s) == model.boxes()
    }
  })
}
