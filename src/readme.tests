// Follows the steps under "Try it" in README.md.
import test_tabs { BrowserTab, css, open_tab }
import server/scenarios { checkpoint }
import ./main { play }
import ./testing/accounts { join_by_form, sign_in_by_form }
import ./testing/dates { march }
import ./testing/mailbox { news_for }
import ./testing/screens { remarks, suggests }

with scenarios, test_tabs

fn start_posting(lab: BrowserTab, title: Str) {
  lab.click("My lab")
  lab.click("Post a study")
  lab.type("Title", title)
  lab.type(css("textarea"), "Look around.")
  lab.type("Where", "Room 1")
  lab.type("Length in minutes", "60")
  lab.type("Pay in USD", "20")
}

fn post_with_dates(lab: BrowserTab, days: [Int]) {
  lab.click("Post study")
  for day in days {
    lab.type("Day", "{march(day)}")
    lab.type("Time", "10:00")
    lab.click("Add date")
  }
}

test "a newcomer posts two studies, joins, sees the order and a warning, applies and is accepted" {
  play(() => {
    lab = open_tab("/")
    sign_in_by_form(lab, "admin", "a-password")
    start_posting(lab, "Rooms")
    post_with_dates(lab, [2, 4])
    start_posting(lab, "Doors")
    lab.type("Studies that would spoil this one", "Rooms")
    lab.click(css("[role=option]"))
    post_with_dates(lab, [3])

    tab = open_tab("/", browser: "private")
    join_by_form(tab, "vic")
    for title in ["Rooms", "Doors"] { tab.click("Shortlist {title}") }
    tab.click(css("nav a[href='/plan']"))
    expect tab.texts(css(".step h3, .timing")) == [
      "Doors", "Suggested: Wed, Mar 3 at 10:00 AM",
      "Rooms", "Suggested: Thu, Mar 4 at 10:00 AM",
    ]
    tab.click("Rooms")
    expect remarks(tab) == ["This would leave no date for “Doors”.", suggests]
    tab.back()
    tab.click("Apply to Doors")
    tab.click("Apply")

    since = checkpoint()
    lab.click(css("nav a[href='/lab']"))
    lab.click("Doors")
    lab.click("Accept vic for Wed, Mar 3 at 10:00 AM")
    tab.click("My sessions")
    expect tab.texts(css(".to-come h3, .to-come .badge")) == ["Doors", "Booked"]
    expect news_for("vic", since) == ["You're booked for “Doors” on 2027-03-03 at 10:00."]
  })
}
