// An invitation lasts only while whoever last sent it is an enabled manager.
import test_tabs { css }
import server/scenarios { TestClient, anonymous, checkpoint, kill, start }
import ./account { mailed_code, signed_in }
import ./main { play }
import ./people { invited }
import ./reset
import ./roles { Role }

with scenarios

// Returns the code in the link that's mailed.
fn invite(sender: TestClient, name: Str, role: Role) -> Text {
  since = checkpoint()
  sender.send(Server.people.invite(name, "{name.lower_ascii()}@example.com", role))
  mailed_code(name, since)
}

fn is_accepted(code: Str) -> Bool {
  anonymous().post_call(Server.reset.set_password(code, "a-password")).status() < 300
}

fn listed(manager: TestClient) -> List<Text> {
  manager.send(Server.people.list()).map(person => person.name).sorted()
}

type Departure = disabled | demoted | disabled_after_a_restart

test "a manager who leaves takes their invitations with them, and the page says whose"
    with test_tabs {
  play(() => {
    (first, (cy, _), departure) =
      (signed_in("manager"), invited("cy", :manager), each(Departure.all))
    (dee, eli) = (invite(cy, "Dee", :manager), invite(cy, "Eli", :canvasser))
    expect is_accepted(invite(cy, "Fay", :canvasser))
    _ = invite(cy, "Gus", :manager)
    gus = invite(first, "Gus", :manager)
    if departure == :disabled_after_a_restart {
      kill()
      start([])
    }

    tab = first.open_tab("/people")
    (leave, come_back): (Text, Text) = if departure == :demoted {
      ("Make cy@example.com canvasser", "Make cy@example.com manager")
    } else {
      ("Disable cy@example.com", "Enable cy@example.com")
    }

    tab.click(leave)
    expect not is_accepted(eli) and listed(first) == ["Fay", "Gus", "Manager", "cy"]
    expect tab.count(css("main li")) == 4
    test_tabs.wait(1m)
    expect tab.is_visible(
      "Invitations from cy have ended for Dee (dee@example.com) and Eli (eli@example.com)."
    )

    tab.click(come_back)
    expect not is_accepted(dee) and tab.count(css(".toast")) == 1
    expect signed_in("fay").send(Server.account.my_name()) == "Fay" and is_accepted(gus)
    for name in ["Dee", "Eli"] { expect is_accepted(invite(first, name, :canvasser)) }
  })
}
