// Closing and reopening a study, and what disabling or demoting someone does to the board.
import calls { Edit }
import random
import test_tabs { css }
import server/scenarios { TestClient }
import ./applicants
import ./board
import ./main { play }
import ./people
import ./roles { Role }
import ./studies
import ./testing/accounts { invited, joined, researcher, signed_in }
import ./testing/bookings { accepting, application_to, applying, book, turning_down }
import ./testing/lab { add_session, post_study, set_pay, study_details }

with scenarios, test_tabs

fn on_the_board(viewer: TestClient) -> List<Text> {
  viewer.send(Server.board.list()).map(it => it.details.title)
}

test "a closed study leaves the board until it's reopened" {
  play(() => {
    (rae, vic) = (researcher("rae"), joined("vic"))
    tab = rae.open_tab("/lab/{post_study(rae, "Doors")}")
    tab.click("Close to applicants")
    expect vic.send(Server.board.list()).is_empty()
    tab.click("Reopen")
    expect vic.send(Server.board.list()).size == 1
  })
}

test "an admin can close someone's study and undo that, but nobody else can change it" {
  play(() => {
    (rae, sam, admin) = (researcher("rae"), researcher("sam"), signed_in("admin"))
    doors = post_study(rae, "Doors")
    expect sam.send(Server.studies.close(doors)) fails e and e.kind is :forbidden
    admin.send(Server.studies.close(doors))
    change = Edit.of(study_details("Doors"), study_details("Mine now"))
    for other in [copy sam, copy admin] {
      expect other.send(Server.studies.revise(doors, change)) fails e and e.kind is :forbidden
      expect other.send(Server.studies.mine()).is_empty()
    }

    expect sam.send(Server.studies.reopen(doors)) fails e and e.kind is :forbidden
    admin.send(Server.studies.reopen(doors))
    rae.send(Server.studies.close(doors))
    for other in [copy sam, copy admin] {
      expect other.send(Server.studies.reopen(doors)) fails e and e.kind is :forbidden
    }
  })
}

test "a study that an admin has closed stays closed until an admin reopens it" {
  play(() => {
    (sam, admin) = (researcher("sam"), signed_in("admin"))
    maze = post_study(sam, "Maze")
    admin.open_tab("/studies/{maze}").click("Close as admin")
    for _ in 0..2 {
      expect sam.send(Server.studies.reopen(maze)) fails e and e.kind is :forbidden
      sam.send(Server.studies.close(maze))
    }

    lab = sam.open_tab("/lab")
    expect lab.texts(css(".study-rows .badge")) == ["Closed by an admin"]
    lab.click("Maze")
    expect lab.screen().contains("Closed by an admin") and not lab.is_visible("Reopen")

    office = admin.open_tab("/people")
    office.click("Closed studies")
    expect office.texts(css(".study-rows h2, .study-rows p")) == ["Maze", "Posted by sam"]
    office.click("Reopen Maze")
    expect office.is_visible("No study is closed by an admin.") and on_the_board(sam) == ["Maze"]

    lab.reload()
    lab.click("Close to applicants")
    office.reload()
    expect office.count(css(".study-rows li")) == 0
    lab.click("Reopen")
    expect on_the_board(sam) == ["Maze"]
  })
}

test "disabling a researcher closes their studies, and a disabled volunteer isn't accepted" {
  play(() => {
    ((rae, rae_id), (vic, vic_id)) = (invited("rae", :researcher), invited("vic"))
    ((wen, _), admin) = (invited("wen"), signed_in("admin"))
    doors = post_study(rae, "Doors")
    session = add_session(rae, doors, 4, places: 2)
    vic.send(applying(doors, [session]))
    book(rae, wen, doors, session)

    admin.send(Server.people.set_disabled(rae_id, true))
    expect on_the_board(vic) == []
    expect [vic, wen].map(it => application_to(it, doors).standing.status) == [:waiting, :accepted]
    office = admin.open_tab("/people/closed-studies")
    office.click("Reopen Doors")
    expect office.screen().contains("can't be reopened until its researcher is")
    admin.send(Server.people.set_disabled(rae_id, false))
    expect on_the_board(vic) == []
    office.click("Reopen Doors")
    expect on_the_board(vic) == ["Doors"]

    (acceptance, rae_again) = (accepting(vic, doors, session), signed_in("rae"))
    admin.send(Server.people.set_disabled(vic_id, true))
    expect rae_again.send(acceptance) fails e and e.message.contains("account is disabled")
    admin.send(Server.people.set_disabled(vic_id, false))
    rae_again.send(acceptance)
  })
}

test "a researcher who is made a volunteer no longer sees or answers their applicants" {
  play(() => {
    ((rae, rae_id), vic) = (invited("rae", :researcher), joined("vic"))
    doors = post_study(rae, "Doors")
    session = add_session(rae, doors, 4)
    vic.send(applying(doors, [session]))
    signed_in("admin").send(Server.people.set_role(rae_id, :volunteer))
    expect rae.send(Server.applicants.list(doors)) fails e and e.kind is :forbidden
    expect rae.send(accepting(vic, doors, session)) fails e and e.kind is :forbidden
  })
}

test "a disabled volunteer can still be declined" {
  play(() => {
    (rae, (vic, vic_id)) = (researcher("rae"), invited("vic"))
    doors = post_study(rae, "Doors")
    vic.send(applying(doors, [add_session(rae, doors, 4)]))
    declining = turning_down(vic, doors)
    signed_in("admin").send(Server.people.set_disabled(vic_id, true))
    rae.send(declining)
    expect rae.send(Server.applicants.list(doors))[0].standing.status is :declined
  })
}

// ## Against a model

type Door = open | closed | closed_by_admin

// Rae posted the first two studies, and the admin the third. `doors` says how each should stand.
data Model {
  doors: List<Door> = [:open, :open, :open],
  role: Role = :researcher,
  is_disabled: Bool = false,
}

fn Model.is_rae_at_work(self) -> Bool { not @is_disabled and @role is not :volunteer }

// Returns whether it's allowed.
fn Model.set_open(edit self, is_rae: Bool, study: Int, is_open: Bool) -> Bool {
  if is_rae and not @is_rae_at_work() { return false }
  (is_owner, is_admin) = (is_rae == (study < 2), not is_rae or @role is :admin)
  @doors[study] = match (is_open, @doors[study]) {
    (true, :closed_by_admin) if is_admin and (study == 2 or @is_rae_at_work()) => :open
    (true, :open | :closed) if is_owner => :open
    (false, :open | :closed) if is_owner => :closed
    (false, _) if is_owner or is_admin => :closed_by_admin
    else => return false
  }

  true
}

fn Model.set_account(edit self, role: Role, is_disabled: Bool) {
  (@role, @is_disabled) = (role, is_disabled)
  for edit door in @doors[..2] {
    if door is :open and (is_disabled or role is :volunteer) { door = :closed_by_admin }
  }
}

test "whoever closes, reopens, edits, demotes or disables, only an admin undoes an admin's closing" (
  seed: u64,
) {
  set_time_limit(2m)
  play(() => {
    ((first_sign_in, rae_id), admin) = (invited("rae", :researcher), signed_in("admin"))
    var rae = first_sign_in, model = Model {}, rng = random.new(seed)
    ids = [post_study(rae, "0"), post_study(rae, "1"), post_study(admin, "2")]
    for _ in 0..120 {
      (is_rae, study) = (rng.below(2) == 0, rng.below(3))
      by = if is_rae { rae } else { admin }
      match rng.below(10) {
        0 => {
          model.set_account(Role.all[rng.below(3)], model.is_disabled)
          admin.send(Server.people.set_role(rae_id, model.role))
        }
        1 => {
          model.set_account(model.role, rng.below(3) == 0)
          admin.send(Server.people.set_disabled(rae_id, model.is_disabled))
          if not model.is_disabled { rae = signed_in("rae") }
        }
        2 => if model.is_rae_at_work() { set_pay(rae, ids[study % 2], 25.00) }
        3..=5 => expect (by.send(Server.studies.close(ids[study])) succeeds)
          == model.set_open(is_rae, study, false)
        else => expect (by.send(Server.studies.reopen(ids[study])) succeeds)
          == model.set_open(is_rae, study, true)
      }

      expect on_the_board(admin) == [2, 1, 0].filter(i => model.doors[i] is :open).map(i => "{i}")
    }
  })
}
