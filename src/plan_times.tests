// What a volunteer's times do to their plan, and so to its warnings.
import test_tabs { css }
import server/scenarios { kill, start }
import ./main { play, play_in }
import ./my_times
import ./studies
import ./testing/accounts { joined }
import ./testing/bookings { book, offer, withdraw_from }
import ./testing/cast { Cast }
import ./testing/dates { tuesday }
import ./testing/lab { add_session, add_sessions, post_study }
import ./testing/screens { busy, page_of, remarks, steps, suggests, timings, too_close }
import ./testing/secrets { add_busy_hours, go_away, shortlist, take_rest, times_of }

with scenarios, test_tabs

const costs_doors: Text = "This would leave no date for “Doors”."

test "my plan and its warnings pass over my busy hours, until I remove them" {
  play(() => {
    Cast { rae, sam, vic, doors, rooms } = Cast()
    _ = add_sessions(rae, doors, [2, 10])
    _ = add_sessions(sam, rooms, [5, 12])
    shortlist(vic, [doors, rooms])
    expect steps(vic) == ["Doors: suggested 2", "Rooms: suggested 5"]
    expect remarks(page_of(vic, doors)) + remarks(page_of(vic, rooms))
      == [suggests, "", suggests, ""]

    add_busy_hours(vic, tuesday, 9, 12)
    for _ in 0..2 {
      expect steps(vic) == ["Doors: suggested 10", "Rooms: suggested 12"]
      expect remarks(page_of(vic, doors)) == [busy, suggests]
      expect remarks(page_of(vic, rooms)) == [costs_doors, suggests]

      // The chart only has a dot for Rooms on the 5th.
      expect vic.open_tab("/plan").count(css("circle.open")) == 1
      kill()
      start([])
    }

    vic.send(Server.my_times.remove(times_of(vic).entries[0].id))
    expect steps(vic) == ["Doors: suggested 2", "Rooms: suggested 5"]
  })
}

test "my busy hours are on the lab's clock" {
  play_in("JST-9", () => {
    Cast { rae, vic, doors, .. } = Cast()
    _ = add_sessions(rae, doors, [2, 3], hour: 8)
    shortlist(vic, [doors])
    add_busy_hours(vic, tuesday, 8, 9)
    expect steps(vic) == ["Doors: suggested 3"]
  })
}

test "my plan leaves me my rest, and names the study that it's in the way of" {
  play(() => {
    Cast { rae, sam, vic, doors, .. } = Cast()
    (maze, at_doors) = (post_study(sam, "Maze"), add_session(rae, doors, 2))
    for minute in [0, 30] { _ = add_session(sam, maze, 2, 11, minute) }
    shortlist(vic, [doors, maze])
    first: Text = "Suggested: Tue, Mar 2 at 10:00 AM"
    expect timings(vic) == [first, "Suggested: Tue, Mar 2 at 11:00 AM"]

    take_rest(vic, 30)
    expect timings(vic) == [first, "Suggested: Tue, Mar 2 at 11:30 AM"]
    expect remarks(page_of(vic, maze)) == [costs_doors, suggests]

    take_rest(vic, 31)
    expect timings(vic) == [first, "None of its dates fits with “Doors”."]
    book(rae, vic, doors, at_doors)
    expect steps(vic) == ["Doors: booked 2", "Maze: blocked by Doors"]
    expect remarks(page_of(vic, maze)) == [too_close, too_close]
  })
}

test "a study keeps its place if I'm busy for all its dates, and is warned of as if it had none" {
  play(() => {
    Cast { rae, sam, vic, doors, rooms } = Cast()
    _ = add_sessions(rae, doors, [2])
    _ = add_sessions(sam, rooms, [4, 12])
    go_away(vic, 1, 5)
    shortlist(vic, [rooms, doors])
    expect vic.open_tab("/plan").texts(css(".steps h3")) == ["Doors", "Rooms"]
    expect timings(vic)
      == ["You're busy for all of its open dates.", "Suggested: Fri, Mar 12 at 10:00 AM"]
    expect remarks(page_of(vic, rooms)) == [busy + " " + costs_doors, costs_doors]

    _ = add_sessions(rae, doors, [10])
    expect steps(vic) == ["Doors: suggested 10", "Rooms: suggested 12"]
    expect remarks(page_of(vic, rooms)) == [busy + " " + costs_doors, suggests]
  })
}

test "an offered date that I'm busy for leaves my plan, but can still be ruled out" {
  play(() => {
    Cast { rae, sam, vic, doors, rooms } = Cast()
    _ = add_sessions(rae, doors, [2, 10])
    _ = add_sessions(sam, rooms, [5])
    offer(vic, doors, [10])
    go_away(vic, 10, 10)
    expect steps(vic) == ["Doors: suggested 2"]
    expect remarks(page_of(vic, rooms))
      == ["This would rule out every date that you offered for “Doors”."]

    go_away(vic, 2, 2)
    expect remarks(page_of(vic, rooms)) == [costs_doors]
  })
}

// ## Why a study has no date

test "my plan doesn't say that I'm busy for a study whose only date is an offer that clashes" {
  play(() => {
    Cast { rae, sam, vic, doors, .. } = Cast()
    maze = post_study(sam, "Maze")
    _ = add_sessions(sam, maze, [2])
    offer(vic, maze, [2])
    book(rae, vic, doors, add_session(rae, doors, 2))
    go_away(vic, 2, 3)
    expect steps(vic) == ["Doors: booked 2", "Maze: blocked by Doors"]

    // Only my times are in the way of this one.
    _ = add_sessions(sam, maze, [3])
    expect steps(vic) == ["Doors: booked 2", "Maze: busy"]
  })
}

const all_busy: Text = "You're busy for all of its open dates."
const blocked_by_rooms: Text = "None of its dates fits with “Rooms”."
const rooms_booked: Text = "Fri, Mar 5 at 10:00 AM"

test "why a closed study has no date goes by just the dates that I offered it" {
  play(() => {
    Cast { rae, sam, vic, doors, rooms } = Cast()
    _ = add_sessions(rae, doors, [2, 9, 16])
    offer(vic, doors, [9])
    rae.send(Server.studies.close(doors))
    go_away(vic, 9, 9)
    expect timings(vic) == [all_busy]

    book(sam, vic, rooms, add_session(sam, rooms, 5))
    expect timings(vic) == [blocked_by_rooms, rooms_booked]
    expect not vic.open_tab("/plan").screen().contains("busy")

    withdraw_from(vic, rooms)
    vic.send(Server.my_times.remove(times_of(vic).entries[0].id))
    expect timings(vic) == ["Tue, Mar 9 at 10:00 AM"]
    expect vic.open_tab("/plan").texts(css(".steps .badge")) == ["Applied"]
  })
}

test "a booking is only blamed for dates that I haven't offered while I'm free for one of them" {
  play(() => {
    Cast { rae, sam, vic, doors, rooms } = Cast()
    dates = add_sessions(rae, doors, [2, 9, 16])
    shortlist(vic, [doors])
    book(sam, vic, rooms, add_session(sam, rooms, 5))
    expect timings(vic) == ["Suggested: Tue, Mar 2 at 10:00 AM", rooms_booked]
    go_away(vic, 2, 2)
    expect timings(vic) == [blocked_by_rooms, rooms_booked]
    go_away(vic, 9, 16)
    expect timings(vic) == [all_busy, rooms_booked]
    book(rae, joined("wen"), doors, dates[0])
    expect timings(vic) == [all_busy, rooms_booked]
  })
}
