// The box in which a researcher searches for the studies that would spoil theirs.
import test_tabs { BrowserTab, css }
import server/scenarios { TestClient }
import ./applicants { Cast }
import ./main { play }
import ./rows/study { Details }
import ./studies { post_study }

with scenarios, test_tabs

const box = "Studies that would spoil this one"
const message: Text = "Pick a study from the list, or clear this box."

fn saved_by(researcher: TestClient) -> List<Details> {
  researcher.send(Server.studies.mine()).map(study => study.details)
}

fn beside_the_box(tab: BrowserTab) -> List<Text> { tab.texts(css(".spoilers .field-error")) }

// Each field of a new study, and what's typed in it.
fn hands() -> List<(Text, Text)> {
  [
    ("Title", "Hands"),
    (css("textarea"), "Reach for a cup."),
    ("Where", "Room 2"),
    ("Length in minutes", "30"),
    ("Pay in USD", "12.50"),
  ]
}

test "a study isn't posted while a spoiler is typed but not picked" {
  play(() => {
    Cast { rae, rooms, .. } = Cast()
    tab = rae.open_tab("/lab/new")
    for (field, text) in hands() { tab.type(field, text) }
    tab.type(box, "Rooms")
    tab.click("Post study")
    expect saved_by(rae).map(it => it.title) == ["Doors"]
    expect beside_the_box(tab) == [message] and tab.value(box) == "Rooms"
    for (field, text) in hands() { expect tab.value(field) == text }

    tab.press_in(box, "down")
    tab.click(css("[role=option]", text: "Rooms (sam)"))
    expect beside_the_box(tab).is_empty()
    tab.click("Post study")
    expect saved_by(rae).filter(it => it.title == "Hands").map(it => it.spoilers) == [[rooms]]
  })
}

test "nor is an edit saved, whether or not the words match a study" {
  play(() => {
    Cast { rae, sam, doors, rooms, .. } = Cast()
    _ = post_study(sam, "Maze")
    tab = rae.open_tab("/lab/{doors}/edit")
    tab.type("Pay in USD", "25")
    for words in ["Maze", "zzz"] {
      tab.type(box, words)
      tab.click("Save")
      expect saved_by(rae)[0].pay == 20.00 and beside_the_box(tab) == [message]
    }

    tab.type(box, "")
    tab.click("Save")
    expect saved_by(rae)[0].pay == 25.00 and saved_by(rae)[0].spoilers == [rooms]
  })
}
