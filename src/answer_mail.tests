import server/scenarios { checkpoint, set_peer, wait }
import ./main { play }
import ./testing/accounts { joined }
import ./testing/bookings {
  accepting, application_to, applying, applying_now, book, turning_down, withdraw_from, withdrawing,
}
import ./testing/cast { Cast }
import ./testing/lab { add_session, canceling }
import ./testing/mailbox { news_for, news_once_mail_is_back }

with scenarios

test "a volunteer is mailed when they're booked, declined or canceled, and nobody else is" {
  play(() => {
    (Cast { rae, vic, doors, .. }, wen, xia) = (Cast(), joined("wen"), joined("xia"))
    (session, since) = (add_session(rae, doors, 4, hour: 14, places: 2), checkpoint())
    for volunteer in [copy wen, xia] { volunteer.send(applying(doors, [session])) }
    book(rae, vic, doors, session)
    rae.send(turning_down(wen, doors, "Sorry."))
    wait(10s)
    rae.send(canceling(rae, doors, session))

    expect news_for("vic", since) == [
      "You're booked for “Doors” on 2027-03-04 at 14:00.",
      "Your booking for “Doors” on 2027-03-04 at 14:00 is canceled.",
    ]
    expect news_for("wen", since) == ["Your application to “Doors” was declined."]
    expect news_for("xia", since).is_empty()
  })
}

test "if a booking is canceled while mail is down, only the cancellation goes out" {
  play(() => {
    Cast { rae, vic, doors, .. } = Cast()
    set_peer("smtp", :down)
    book(rae, vic, doors, add_session(rae, doors, 4))
    rae.send(turning_down(vic, doors))
    expect news_once_mail_is_back("vic")
      == ["Your booking for “Doors” on 2027-03-04 at 10:00 is canceled."]
  })
}

test "someone who withdraws while mail is down isn't then told that they're booked" {
  play(() => {
    Cast { rae, vic, doors, .. } = Cast()
    set_peer("smtp", :down)
    book(rae, vic, doors, add_session(rae, doors, 4))
    withdraw_from(vic, doors)
    vic.send(applying_now(vic, doors, [add_session(rae, doors, 9)]))
    expect news_once_mail_is_back("vic") == []
  })
}

type Action = accept | turn_down | withdraw | apply

test "whatever happens while mail is down, only what's still true goes out" {
  actions = [
    each(Action.accept, Action.turn_down),
    each(Action.accept, Action.turn_down, Action.withdraw, Action.apply),
  ]
  play(() => {
    Cast { rae, vic, doors, .. } = Cast()
    session = add_session(rae, doors, 4)
    vic.send(applying(doors, [session]))
    set_peer("smtp", :down)
    for action in actions {
      // An action may be refused, which mustn't lose the mail either.
      _ = match action {
        :accept => rae.post_call(accepting(vic, doors, session))
        :turn_down => rae.post_call(turning_down(vic, doors))
        :withdraw => vic.post_call(withdrawing(vic, doors))
        :apply => vic.post_call(applying_now(vic, doors, [session]))
      }
    }

    expected = match application_to(vic, doors).standing.status {
      :accepted => "You're booked for “Doors” on 2027-03-04 at 10:00."
      :canceled => "Your booking for “Doors” on 2027-03-04 at 10:00 is canceled."
      :declined => "Your application to “Doors” was declined."
      else => ""
    }

    expect news_once_mail_is_back("vic").join(" ") == expected
  })
}
