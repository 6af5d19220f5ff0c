// A missed session stays on record when its volunteer applies again, and can still be corrected.
import calls { Seen }
import server/scenarios { TestClient }
import ./applicants { Cast, book, record }
import ./applications { application_to, applying }
import ./main { play }
import ./sessions { add_session, march, wait_until }

with scenarios

// The call that says whether the one volunteer came on that day of March.
fn marking(by: TestClient, study_id: Str, day: Int, did_attend: Bool) -> calls.ExportCall<()> {
  line = by.send(Server.applicants.list(study_id)).first_where(it => it.booked?.day == march(day))
    else panic("that session isn't listed")
  Server.applicants.record_attendance(Seen.of(line.standing), did_attend)
}

test "a session that was marked as missed by mistake can be corrected after I've applied again" {
  play(() => {
    Cast { sam, vic, rooms, .. } = Cast()
    book(sam, vic, rooms, add_session(sam, rooms, 2))
    wait_until(4)
    record(sam, vic, rooms, false)
    vic.send(applying(rooms, [add_session(sam, rooms, 20)]))
    expect vic.send(Server.applications.mine()).map(it => it.standing.status) == [:waiting, :missed]

    sam.send(marking(sam, rooms, 2, true))
    expect application_to(vic, rooms).standing.status is :attended
  })
}
