// The box in which a researcher searches for the studies that would spoil theirs.
import random
import test_tabs { BrowserTab, css }
import server/scenarios { TestClient }
import ./main { play }
import ./rows/study { Details }
import ./studies
import ./testing/cast { Cast }
import ./testing/lab { post_study }

with scenarios, test_tabs

const box = "Studies that would spoil this one"
const message: Text = "Pick a study from the list, or clear this box."

fn saved_by(researcher: TestClient) -> List<Details> {
  researcher.send(Server.studies.mine()).map(study => study.details)
}

fn beside_the_box(tab: BrowserTab) -> List<Text> { tab.texts(css(".spoilers .field-error")) }

// Each field of a new study, and what's typed in it.
fn hands() -> List<(Text, Text)> {
  [
    ("Title", "Hands"),
    (css("textarea"), "Reach for a cup."),
    ("Where", "Room 2"),
    ("Length in minutes", "30"),
    ("Pay in USD", "12.50"),
  ]
}

test "a study isn't posted while a spoiler is typed but not picked" {
  play(() => {
    Cast { rae, rooms, .. } = Cast()
    tab = rae.open_tab("/lab/new")
    for (field, text) in hands() { tab.type(field, text) }
    tab.type(box, "Rooms")
    tab.click("Post study")
    expect saved_by(rae).map(it => it.title) == ["Doors"]
    expect beside_the_box(tab) == [message] and tab.value(box) == "Rooms"
    for (field, text) in hands() { expect tab.value(field) == text }

    tab.press_in(box, "down")
    tab.click(css("[role=option]", text: "Rooms (sam)"))
    expect beside_the_box(tab).is_empty()
    tab.click("Post study")
    expect saved_by(rae).filter(it => it.title == "Hands").map(it => it.spoilers) == [[rooms]]
  })
}

test "nor is an edit saved, whether or not the words match a study" {
  play(() => {
    Cast { rae, sam, doors, rooms, .. } = Cast()
    _ = post_study(sam, "Maze")
    tab = rae.open_tab("/lab/{doors}/edit")
    tab.type("Pay in USD", "25")
    for words in ["Maze", "zzz"] {
      tab.type(box, words)
      tab.click("Save")
      expect saved_by(rae)[0].pay == 20.00 and beside_the_box(tab) == [message]
    }

    tab.type(box, "")
    tab.click("Save")
    expect saved_by(rae)[0].pay == 25.00 and saved_by(rae)[0].spoilers == [rooms]
  })
}

// ## Drawn steps

const searches = ["", "  ", "Maze", " ro", "Maze (sam)", "zzz", ","]

fn take_a_step(tab: BrowserTab, edit rng: random.Rng) {
  match rng.below(8) {
    0 | 1 => tab.type(box, searches[rng.below(searches.size)])
    2 => tab.paste(box, searches[1 + rng.below(searches.size - 1)])
    3 => tab.press_in(box, ["escape", "backspace", "tab"][rng.below(3)])
    4 => tab.reload()
    5 if tab.count(css(".chip-remove")) == 1 => tab.click(css(".chip-remove"))
    else => {
      tab.press_in(box, "down")
      if tab.count(css("[role=option]")) > 0 { tab.click(css("[role=option]:first-of-type")) }
    }
  }
}

test "whatever is done in the box, a study is saved just as the form shows it, or else is stopped" {
  set_time_limit(120s)
  (is_new, seed) = (each(true, false), each(0..4))
  play(() => {
    Cast { rae, sam, doors, .. } = Cast()
    _ = post_study(sam, "Maze")
    var rng = random.new(u64(seed))
    for round in 0..4 {
      tab = rae.open_tab(if is_new { "/lab/new" } else { "/lab/{doors}/edit" }, browser: "{round}")
      for _ in 0..=rng.below(4) { take_a_step(tab, edit rng) }
      for (field, text) in hands() + [("Title", "Round {round}")] { tab.type(field, text) }
      (left, shown, before) = (tab.value(box), tab.texts(css(".spoilers .chip")), saved_by(rae))
      if rng.below(2) == 0 { tab.press_in(box, "enter") } else { tab.click(css("footer .primary")) }
      if left.is_blank() {
        [saved] =
          saved_by(rae).filter(it => it.title == "Round {round}") else panic("it isn't saved")
        choices = rae.send(Server.studies.spoiler_choices())
        named = saved.spoilers.filter_map(id => choices.first_where(it => it.id == id))
        expect named.map(it => "{it.title} ({it.researcher}) ×") == shown
      } else {
        expect saved_by(rae) == before and beside_the_box(tab) == [message]
        expect tab.value(box) == left and tab.texts(css(".spoilers .chip")) == shown
        expect tab.value("Title") == "Round {round}"
      }

      tab.close()
    }
  })
}
