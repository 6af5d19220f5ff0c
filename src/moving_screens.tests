// What a researcher and a volunteer see of a move.
import test_tabs { BrowserTab, css }
import server/scenarios { becomes_true, kill, start, wait }
import ./main { play }
import ./testing/accounts { joined }
import ./testing/bookings { book }
import ./testing/cast { Booked }
import ./testing/dates { wait_until }
import ./testing/lab { add_session, set_pay }

with scenarios, test_tabs

const second: Text = "Tue, Mar 2 at 10:00 AM"
const ninth: Text = "Tue, Mar 9 at 10:00 AM"
const sixteenth: Text = "Tue, Mar 16 at 10:00 AM"
const no_other_date: Text = "There's no other date to move them to."

fn participants(scene: Booked) -> BrowserTab {
  scene.rae.open_tab("/lab/{scene.doors}?tab=participants")
}

// Each date in the dialog, and then its button or why it has none.
fn choices(tab: BrowserTab) -> List<Text> { tab.texts(css("dialog .offer > *")) }

test "a researcher moves a booking and moves it back, and every screen shows its date" {
  play(() => {
    scene = Booked()
    Booked { rae, vic, doors, .. } = scene
    set_pay(rae, doors, 15.00)
    tab = participants(scene)
    tab.click("Move vic")
    expect choices(tab) == [ninth, "Move here", sixteenth, "Move here"]
    expect not tab.is_visible(no_other_date)
    tab.click("Move vic to {ninth}")
    expect tab.count(css("dialog")) == 0 and tab.is_visible("vic is now booked for {ninth}.")
    for _ in 0..2 {
      expect participants(scene).texts(css("tbody td"))[..6]
        == ["vic", "vic@example.com", ninth, "Booked", "I wear glasses.", "$20"]
      expect participants(scene).count(css("tbody tr")) == 1
      expect rae.open_tab("/lab/{doors}?tab=dates").texts(css(".sessions small"))
        == ["0 of 1 booked", "1 of 1 booked", "0 of 1 booked"]
      for address in ["/sessions", "/studies/{doors}"] {
        expect vic.open_tab(address).texts(css(".application-status p"))
          == ["{ninth} · Room 1 · $20"]
      }

      expect vic.open_tab("/plan").texts(css(".timing")) == [ninth]
      kill()
      start([])
    }

    tab.click("Move vic")
    expect choices(tab) == [second, "Move here", sixteenth, "Move here"]
    tab.click("Move vic to {second}")
    expect tab.texts(css("tbody .when")) == [second] and scene.taken() == [1, 0, 0]
    tab.click("Unbook vic")
    tab.click("Unbook")
    expect tab.texts(css("tbody .badge")) == ["Canceled"] and not tab.is_visible("Move vic")
  })
}

test "a full date can't be picked, a canceled one isn't listed, and Move says if that leaves none" {
  play(() => {
    scene = Booked()
    book(scene.rae, joined("wen"), scene.doors, scene.ninth)
    tab = participants(scene)
    tab.click("Move vic")
    expect choices(tab) == [ninth, "Full", sixteenth, "Move here"]
    tab.click("Back")

    scene.cancel(scene.sixteenth)
    tab.click("Move vic")
    expect choices(tab) == [ninth, "Full"] and tab.is_visible(no_other_date)
  })
}

test "a date that clashes or wasn't offered says so, and only an offered one shows a clash" {
  play(() => {
    scene = Booked()
    Booked { rae, sam, vic, doors, rooms, .. } = scene
    _ = add_session(rae, doors, 23)
    book(sam, vic, rooms, add_session(sam, rooms, 10))
    tab = participants(scene)
    tab.click("Move vic")
    expect choices(tab) == [
      ninth, "Move here",
      sixteenth, "Clashes with another study",
      "Tue, Mar 23 at 10:00 AM", "Not offered",
    ]
    expect not tab.screen().contains("Rooms")
  })
}

test "a booking that has begun has no Move, and a date that has begun isn't listed" {
  play(() => {
    scene = Booked()
    book(scene.rae, joined("wen"), scene.doors, scene.ninth)
    wait_until(2, hour: 10)
    tab = participants(scene)
    expect tab.is_visible("vic came") and not tab.is_visible("Move vic")
    tab.click("Move wen")
    expect choices(tab) == [sixteenth, "Not offered"]
  })
}

test "a researcher whose move is overtaken by an acceptance is told why" {
  play(() => {
    (scene, wen) = (Booked(), joined("wen"))
    tab = participants(scene)
    tab.click("Move vic")
    tab.set_network(:late_request(2s))
    tab.click("Move vic to {ninth}")
    book(scene.rae, wen, scene.doors, scene.ninth)
    expect becomes_true(10s, () => tab.screen().contains("That session is full."))
    expect scene.day() == 2
  })
}

test "a move stops a Move, an Unbook or a Withdraw that was being asked about" {
  (opens, confirms) = each(
    ("Move vic", "Move vic to {sixteenth}"),
    ("Unbook vic", "Unbook"),
    ("Withdraw from Doors", "Withdraw"),
  )
  play(() => {
    scene = Booked()
    tab = if confirms == "Withdraw" { scene.vic.open_tab("/sessions") } else { participants(scene) }
    tab.click(opens)
    scene.move_to(scene.ninth)
    wait(5s)
    tab.click(confirms)
    expect tab.screen().contains("this has changed since you opened it") and scene.day() == 9
  })
}
