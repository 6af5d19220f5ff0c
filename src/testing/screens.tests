// Reads back what a volunteer is shown in a scene.
import test_tabs { BrowserTab, css }
import server/scenarios { TestClient, wait }
import ../plan

// ## A study's page

pub fn page_of(volunteer: TestClient, study_id: Str) -> BrowserTab {
  volunteer.open_tab("/studies/{study_id}")
}

// What a study's page says beside each of its dates.
pub fn remarks(tab: BrowserTab) -> List<Text> {
  List.filled_by(tab.count(css(".date")), i => {
    tab.texts(css(".date:nth-of-type({i + 1}) .why")).join(" ")
  })
}

pub const suggests: Text = "Your plan suggests this date."
pub const busy: Text = "You're busy then."
pub const too_close: Text = "Too close to your Mar 2 session of “Doors”."

// Each of its dates is ticked (x), unticked (-) or has no box (.). `after` gives the page time to
// hear of someone else's change.
pub fn boxes(tab: BrowserTab, after: Duration = 0s) -> Text {
  wait(after)
  marks = tab.texts(css(".date .when")).map(label => {
    if tab.count(css("input[aria-label='{label}']")) == 0 { return "." }
    if tab.is_checked(label) { "x" } else { "-" }
  })

  marks.join("")
}

// ## My plan

// Gives a line for each step of the plan.
pub fn steps(volunteer: TestClient) -> List<Text> {
  volunteer.send(Server.plan.mine()).steps.map(step => {
    when = match step.timing {
      :booked(slot) => "booked {slot.day.day}"
      :offered(slot) => "offered {slot.day.day}"
      :suggested(slot) => "suggested {slot.day.day}"
      :blocked(others) => "blocked by {others.map(other => other.title).join(", ")}"
      :busy => "busy"
      :no_dates => "no dates"
    }

    "{step.entry.details.title}: {when}"
  })
}

pub fn timings(volunteer: TestClient) -> List<Text> {
  volunteer.open_tab("/plan").texts(css(".timing"))
}
