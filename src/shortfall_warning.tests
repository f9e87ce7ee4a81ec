// The road's warning, once a household has backed out of an approved stretch.
import test_tabs { BrowserTab, becomes_true, css }
import server/scenarios
import ../share/units { Distance, Hundredths }
import ./helpers/fixtures { birch_road }
import ./helpers/test_road { TestRoad }
import ./helpers/users { new_canvasser, signed_in }
import ./main { play }

with scenarios, test_tabs

const shortfall = "The line is approved to mile 2.00, but today's signups reach only mile 0.00."

// Ott and Pratt got mile 0 to 2 approved, and then Ott said no.
fn backed_out_of() -> TestRoad {
  households: List<(Text, Distance)> = [
    ("Reed", 3), ("Ott", 1), ("Nye", 1.5), ("Pratt", 2), ("Quinn", 2.5),
  ]
  birch = birch_road(signed_in("manager"), 1, households)
  for name in ["Ott", "Pratt"] { birch.record(name, :signed) }
  birch.approve()
  birch.record("Ott", :declined)
  birch
}

fn warning(tab: BrowserTab) -> List<Text> { tab.texts(css(".shortfall p")) }

test "the warning links to the door that would mend it, which isn't starred" {
  play(() => {
    birch = backed_out_of()
    tab = new_canvasser("ann").open_tab(birch.address())
    expect warning(tab) == [shortfall, "One yes would make it good, from Nye (mile 1.50)."]
    expect birch.shown().outlook.stars.is_empty() and tab.count(css(".stars li")) == 0

    tab.click(css(".shortfall a", text: "Nye"))
    expect tab.address() == birch.farm_address("Nye")
    tab.click("Yes, signed up")
    tab.click("Save answer")
    expect tab.count(css(".shortfall")) == 0
  })
}

test "the warning says when no single yes would mend it" {
  play(() => {
    birch = backed_out_of()
    tab = birch.manager.open_tab(birch.address())
    birch.record("Nye", :declined)
    expect becomes_true(15s, () => warning(tab) == [shortfall, "No single yes would make it good."])
  })
}

test "the warning names farms nearest first, while the stars still go by the line they'd add" {
  play(() => {
    birch = backed_out_of()
    birch.record("Quinn", :signed)
    tab = birch.manager.open_tab(birch.address())
    expect warning(tab)
      == [shortfall, "One yes would make it good, from Nye (mile 1.50) or Reed (mile 3.00)."]
    expect birch.stars() == ["Reed to 3.00", "Nye to 2.50"]
  })
}

test "on a full road, the warning names every farm that would mend it" {
  set_time_limit(120s)
  play(() => {
    households =
      List.filled_by(500, i => ("{i}".pad_end(100, 'x'), Distance(Hundredths.units(20 * i + 20))))
    birch = birch_road(signed_in("manager"), 0.02, households)
    for i in [0, 499] { birch.record(households[i].0, :signed) }
    birch.approve()
    birch.record(households[0].0, :declined)
    tab = birch.manager.open_tab(birch.address())
    expect tab.texts(css(".shortfall a")) == households[1..499].map(it => copy it.0)
  })
}
