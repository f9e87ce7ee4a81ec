// An invitation lasts only while whoever last sent it is an enabled manager.
import test_tabs { css }
import server/scenarios { TestClient, anonymous, checkpoint, kill, start }
import ./helpers/races { race }
import ./helpers/users { id_of, invite, invited, names_seen_by, signed_in }
import ./main { play }
import ./people
import ./reset
import ./roles { Role }
import ./account

with scenarios

fn is_accepted(code: Str) -> Bool {
  anonymous().post_call(Server.reset.set_password(code, "a-password")).status() < 300
}

type Departure = disabled | demoted | disabled_after_a_restart

test "a manager who leaves takes their invitations with them, and the page says whose"
    with test_tabs {
  play(() => {
    (first, (cy, _), departure) =
      (signed_in("manager"), invited("cy", :manager), each(Departure.all))
    (dee, eli) = (invite(cy, "Dee", :manager), invite(cy, "Eli", :canvasser))
    expect is_accepted(invite(cy, "Fay", :canvasser))
    _ = invite(cy, "Gus", :manager)
    gus = invite(first, "Gus", :manager)
    if departure == :disabled_after_a_restart {
      kill()
      start([])
    }

    tab = first.open_tab("/people")
    (leave, come_back): (Text, Text) = if departure == :demoted {
      ("Make cy@example.com canvasser", "Make cy@example.com manager")
    } else {
      ("Disable cy@example.com", "Enable cy@example.com")
    }

    tab.click(leave)
    expect not is_accepted(eli) and names_seen_by(first) == ["Fay", "Gus", "Manager", "cy"]
    expect tab.count(css("main li")) == 4
    test_tabs.wait(1m)
    expect tab.is_visible(
      "Invitations from cy have ended for Dee (dee@example.com) and Eli (eli@example.com)."
    )

    tab.click(come_back)
    expect not is_accepted(dee) and tab.count(css(".toast")) == 1
    expect signed_in("fay").send(Server.account.my_name()) == "Fay" and is_accepted(gus)
    for name in ["Dee", "Eli"] { expect is_accepted(invite(first, name, :canvasser)) }
  })
}

test "an invitation that has ended can't be had back by way of a forgotten password" {
  play(() => {
    (first, (cy, cy_id)) = (signed_in("manager"), invited("cy", :manager))
    _ = invite(cy, "Dee", :manager)
    _ = first.send(Server.people.set_disabled(cy_id, true))
    scenarios.wait(15m)
    since = checkpoint()
    anonymous().send(Server.reset.send_link("dee@example.com"))
    scenarios.wait(1m)
    expect since.outgoing_calls("MAIL").is_empty()
  })
}

test "an invitation that's sent just as its sender leaves doesn't outlast them" {
  play(() => {
    (first, (cy, cy_id), is_demoted) =
      (signed_in("manager"), invited("cy", :manager), each(false, true))
    leaving = if is_demoted {
      Server.people.set_role(cy_id, :canvasser)
    } else {
      Server.people.set_disabled(cy_id, true)
    }

    inviting = Server.people.invite("Dee", "dee@example.com", :manager)
    replies = race([cy.new_call(inviting), first.new_call(leaving)])
    expect replies[0].status() is 200 | 401 | 403 and replies[1].status() == 200
    expect replies[1].contains("dee@example.com") == (replies[0].status() == 200)
    expect names_seen_by(first) == ["Manager", "cy"]
  })
}

test "an invitation that's accepted just as its sender is disabled is either kept or named" {
  play(() => {
    (first, (cy, cy_id)) = (signed_in("manager"), invited("cy", :manager))
    accepting = Server.reset.set_password(invite(cy, "Dee", :manager), "a-password")
    leaving = Server.people.set_disabled(cy_id, true)
    replies = race([anonymous().new_call(accepting), first.new_call(leaving)])
    has_joined = replies[0].status() == 200
    expect replies[1].status() == 200 and replies[1].contains("dee@example.com") != has_joined
    expect names_seen_by(first).has("Dee") == has_joined
  })
}

// ## Any order of events

// Ann and Bo begin as managers. Dee may become one, and invite people in turn.
type Who = ann | bo | dee | eli
type Sender = Who where it != :eli
type Invitee = Who where it is :dee | :eli

type Step =
  | invite(Sender, Invitee, Role)
  | accept(Invitee)
  | delete(Invitee)
  | set_role(Who, Role)
  | set_disabled(Who, Bool)
  | restart

// An invitation has a sender until it's accepted.
data Account { role: Role, is_disabled: Bool = false, sender: Who? = none, code: Text = "" }

fn may_invite(account: Account?) -> Bool {
  account is some(it) and it.role == :manager and not it.is_disabled and it.sender is none
}

// The first manager takes every step but an invitation. One that makes no sense now is passed over.
fn take_step(first: TestClient, edit accounts: Map<Who, Account>, step: Step) {
  match step {
    :invite(sender, who, role) => {
      is_free = accounts.get(who).map(it => it.sender is not none and not it.is_disabled) else true
      if not may_invite(accounts.get(sender)) or not is_free { return }
      accounts[who] = Account { role, sender, code: invite(signed_in(sender.name), who.name, role) }
    }
    :accept(who) => if edit accounts.get(who) is some(it) and not it.code.is_empty() {
      expect is_accepted(it.code)
      (it.sender, it.code) = (none, "")
    }
    :delete(who) => if accounts.get(who)?.sender is not none {
      first.send(Server.people.withdraw(id_of(first, who.name)))
      _ = accounts.swap_remove(who)
    }
    :set_role(who, role) => if edit accounts.get(who) is some(it) {
      _ = first.send(Server.people.set_role(id_of(first, who.name), role))
      it.role = role
    }
    :set_disabled(who, is_disabled) => if edit accounts.get(who) is some(it) {
      _ = first.send(Server.people.set_disabled(id_of(first, who.name), is_disabled))
      it.is_disabled = is_disabled
      if is_disabled { it.code = "" }
    }
    :restart => {
      kill()
      start([])
    }
  }
}

test "an invitation stands just while its last sender is an enabled manager" (steps: [Step; 12]) {
  set_time_limit(2m)
  play(() => {
    first = signed_in("manager")
    var accounts = Map<Who, Account>(), dead_links = List<Text>()
    for who in [Who.ann, Who.bo] {
      _ = invited(who.name, :manager)
      accounts[who] = Account { role: :manager }
    }

    for step in steps {
      links = accounts.values().map(it => it.code)
      take_step(first, edit accounts, step)
      senders = accounts.keys().filter(who => may_invite(accounts.get(who)))
      accounts.retain((_, it) => it.sender.map(who => senders.has(who)) else true)
      expect names_seen_by(first)
        == (accounts.keys().map(who => Text(who.name)) + ["Manager"]).sorted()
      for code in links {
        if not code.is_empty() and accounts.all((_, it) => it.code != code) {
          dead_links.push(code)
        }
      }
    }

    for code in dead_links { expect not is_accepted(code) }
    for _, it in accounts { expect it.code.is_empty() or is_accepted(it.code) }
  })
}
