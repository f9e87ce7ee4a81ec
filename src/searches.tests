import test_tabs { BrowserTab, css, wait }
import server/scenarios
import ./approvals
import ./helpers/fixtures { canvassed_road }
import ./helpers/test_road { TestRoad }
import ./helpers/users { signed_in }
import ./main { play }

with scenarios, test_tabs

// Elm Road has one approval that was withdrawn, and another that stands.
fn busy_road() -> TestRoad {
  elm = canvassed_road(signed_in("manager"))
  elm.edit_farm("Dahl", farm => { (farm.address, farm.phone) = ("12 Elm Rd", "555-0101") })
  elm.approve()
  first = elm.manager.send(Server.approvals.list())[0].id
  elm.manager.send(Server.approvals.withdraw(elm.id, first, "No easement"))
  elm.approve()
  elm
}

fn rows_found(tab: BrowserTab, words: Str) -> List<Text> {
  tab.type(css("input[type=search]"), words)
  wait(1s)
  tab.texts(css("tbody tr"))
}

test "a search finds the doors with an answer, and the approvals with a status" {
  play(() => {
    tab = busy_road().manager.open_tab("/doors")
    expect rows_found(tab, "Not asked yet").map(row => row.cut(' ').0[..]) == ["Gund", "Holm"]
    tab.click("Approvals")
    expect rows_found(tab, "Withdrawn")
      == ["Elm Road Mile 0.00 to 0.90 0.90 2 Mar 1, 2027 Withdrawn"]
  })
}

test "in every table, a search for what a cell shows finds its row" {
  set_time_limit(120s)
  play(() => {
    elm = busy_road()
    address: Text = each(elm.address(), "/doors", "/approvals")
    tab = elm.manager.open_tab(address)
    (rows, cells) = (tab.texts(css("tbody tr")), tab.texts(css("tbody td, tbody th")))
    expect rows.size >= 2 and cells.size % rows.size == 0

    var missed = List<Text>()
    for i, cell in cells {
      if not rows_found(tab, cell).has(rows[i / (cells.size / rows.size)]) { missed.push(cell) }
    }

    expect missed == []
  })
}
