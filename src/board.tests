import test_tabs { css, open_tab }
import server/scenarios { anonymous }
import ./account { join_by_form, joined }
import ./main { play }
import ./studies { post_study, researcher, study_details }

with scenarios, test_tabs

test "a newcomer joins and finds an empty board, and a visitor sees nothing" {
  play(() => {
    tab = open_tab("/")
    join_by_form(tab, "vic")
    expect tab.is_visible("No study is looking for volunteers just now. Come back soon.")
    expect anonymous().send(Server.board.list()) fails e and e.kind is :signed_out
  })
}

test "the board has the newest study first, and can be searched and filtered" {
  play(() => {
    rae = researcher("rae")
    _ = post_study(rae, "Far doors")
    drift = Details { ..study_details("Drift"), topic: :motion, minutes: 45, pay: 12.50 }
    _ = rae.send(Server.studies.post(drift))

    tab = joined("vic").open_tab("/")
    expect tab.texts(css(".study h2")) == ["Drift", "Far doors"]
    expect tab.texts(css(".byline")) == ["Motion · rae", "Depth and size · rae"]
    expect tab.texts(css(".facts li")) == ["$12.50", "45 min", "Room 1", "$20", "60 min", "Room 1"]

    tab.type("Search studies", "DOORS rae")
    expect tab.texts(css(".study h2")) == ["Far doors"]
    tab.type("Topic", "motion")
    expect tab.is_visible("No study matches that.")
    tab.type("Search studies", "")
    expect tab.texts(css(".study h2")) == ["Drift"]
  })
}
