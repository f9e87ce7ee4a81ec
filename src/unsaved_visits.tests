// What a canvasser is told of a visit that wasn't saved.
import test_tabs { BrowserTab, css, wait }
import server/scenarios
import ./account { joined, signed_in }
import ./fixtures { TestRoad, oak_and_mill }
import ./main { play }

with scenarios, test_tabs

const pratt_overtaken = "“Yes, signed up” wasn't saved for Pratt, because someone else has recorded an answer for Pratt. (Oak Road, mile 2.00)"

const pratt_unanswered = "“Yes, signed up” may not have been saved for Pratt, since the server couldn't be reached. (Oak Road, mile 2.00)"

fn open_door(tab: BrowserTab, name: Str) { tab.click(css("tbody a", text: name)) }

fn save_with_no_signal(tab: BrowserTab, name: Str, answer: Str) {
  open_door(tab, name)
  tab.click(answer)
  tab.set_network(:offline)
  tab.click("Save answer")
  tab.click("Close")
}

fn canvassing_oak() -> (TestRoad, BrowserTab) {
  (oak, _) = oak_and_mill(signed_in("manager"))
  tab = joined("ann").open_tab(oak.address())
  (oak, tab)
}

test "a yes that's refused after its sheet was closed isn't blamed on the next door" {
  play(() => {
    (oak, tab) = canvassing_oak()
    save_with_no_signal(tab, "Pratt", "Yes, signed up")
    oak.record("Pratt", :thinking)
    wait(10s)
    tab.set_network(:ok)
    open_door(tab, "Quinn")
    wait(5s)
    expect tab.address() == oak.farm_address("Quinn") and tab.is_visible(pratt_overtaken)
    expect not tab.screen().contains("for this household")
    expect oak.history("Pratt").standing.answer == :thinking
    expect oak.history("Quinn").visits.is_empty()
  })
}

test "a yes that gets no reply is still named after the next door's answer is saved" {
  play(() => {
    (oak, tab) = canvassing_oak()
    save_with_no_signal(tab, "Pratt", "Yes, signed up")
    wait(40s)
    tab.set_network(:ok)
    open_door(tab, "Quinn")
    tab.click("No, thank you")
    tab.click("Save answer")
    tab.click("Doors")
    wait(1m)
    expect tab.address() == "/doors" and tab.is_visible(pratt_unanswered)
    expect oak.history("Pratt").visits.is_empty()
    expect oak.history("Quinn").standing.answer == :declined
  })
}

test "two answers that went unsaved are both named" {
  play(() => {
    (_, tab) = canvassing_oak()
    for (name, answer) in [("Pratt", "Yes, signed up"), ("Quinn", "No, thank you")] {
      save_with_no_signal(tab, name, answer)
      wait(40s)
      tab.set_network(:ok)
    }

    tab.click("Doors")
    wait(1m)
    expect tab.is_visible(pratt_unanswered)
    expect tab.is_visible(
      "“No, thank you” may not have been saved for Quinn, since the server couldn't be reached. (Oak Road, mile 3.00)"
    )
  })
}
