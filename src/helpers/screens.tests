// What several features' scenes do on a road's screen.
import test_tabs { BrowserTab, css }
import server/scenarios { TestClient }
import ./test_road { TestRoad }

// Reads these households' outlooks, in the table and then on a phone.
pub fn expect_outlooks(road: TestRoad, names: [Str], words: Str) {
  tab = road.manager.open_tab(road.address())
  tab.resize(1280, 800)
  listed = tab.texts(css("tbody a"))
  in_table = tab.texts(css("tbody tr > :nth-child(5)"))
  tab.resize(390, 800)
  on_phone = tab.texts(css(".walk li:not(.corner) small"))
  tab.close()
  for name in names {
    row = listed.find(name) else panic("no such household")
    expect (name, in_table[row], on_phone[row]) == (name, words, words)
  }
}

// With `has_sent`, "Approve" has been pressed, and that call is still on its way. Otherwise the
// page hears in time of whatever the scene does next.
pub fn open_review(manager: TestClient, road: TestRoad, has_sent: Bool = false) -> BrowserTab {
  tab = manager.open_tab(road.address())
  tab.click("Review and approve")
  if has_sent {
    tab.set_network(:late_request(5s))
    tab.click("Approve")
  }

  tab
}
