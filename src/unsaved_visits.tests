// What a canvasser is told of a visit that wasn't saved.
import calls { Seen }
import test_tabs { BrowserTab, becomes_true, css, wait }
import server/scenarios { kill, start }
import ../share/answers { Outcome }
import ./farms
import ./helpers/fixtures { oak_and_mill }
import ./helpers/test_road { TestRoad }
import ./helpers/users { invited, new_canvasser, sign_in_by_form, signed_in }
import ./main { play }
import ./people

with scenarios, test_tabs

const pratt_overtaken = "“Yes, signed up” wasn't saved for Pratt, because someone else has recorded an answer for Pratt. (Oak Road, mile 2.00)"

const pratt_unanswered = "“Yes, signed up” may not have been saved for Pratt, since the server couldn't be reached. (Oak Road, mile 2.00)"

fn open_door(tab: BrowserTab, name: Str) { tab.click(css("tbody a", text: name)) }

fn press_with_no_signal(tab: BrowserTab, name: Str, answer: Str) {
  open_door(tab, name)
  tab.click(answer)
  tab.set_network(:offline)
  tab.click("Save answer")
}

fn save_with_no_signal(tab: BrowserTab, name: Str, answer: Str) {
  press_with_no_signal(tab, name, answer)
  tab.click("Close")
}

fn canvassing_oak() -> (TestRoad, BrowserTab) {
  (oak, _) = oak_and_mill(signed_in("manager"))
  tab = new_canvasser("ann").open_tab(oak.address())
  (oak, tab)
}

test "a yes that's refused after its sheet was closed isn't blamed on the next door" {
  play(() => {
    (oak, tab) = canvassing_oak()
    save_with_no_signal(tab, "Pratt", "Yes, signed up")
    oak.record("Pratt", :thinking)
    wait(10s)
    tab.set_network(:ok)
    open_door(tab, "Quinn")
    wait(5s)
    expect tab.address() == oak.farm_address("Quinn") and tab.is_visible(pratt_overtaken)
    expect not tab.screen().contains("for this household")
    expect oak.history("Pratt").current.answer == :thinking
    expect oak.history("Quinn").visits.is_empty()
  })
}

test "a yes that gets no reply is still named after the next door's answer is saved" {
  play(() => {
    (oak, tab) = canvassing_oak()
    save_with_no_signal(tab, "Pratt", "Yes, signed up")
    wait(40s)
    tab.set_network(:ok)
    open_door(tab, "Quinn")
    tab.click("No, thank you")
    tab.click("Save answer")
    tab.click("Doors")
    wait(1m)
    expect tab.address() == "/doors" and tab.is_visible(pratt_unanswered)
    expect oak.history("Pratt").visits.is_empty()
    expect oak.history("Quinn").current.answer == :declined
  })
}

test "two answers that went unsaved are both named" {
  play(() => {
    (_, tab) = canvassing_oak()
    for (name, answer) in [("Pratt", "Yes, signed up"), ("Quinn", "No, thank you")] {
      save_with_no_signal(tab, name, answer)
      wait(40s)
      tab.set_network(:ok)
    }

    tab.click("Doors")
    wait(1m)
    expect tab.is_visible(pratt_unanswered)
    expect tab.is_visible(
      "“No, thank you” may not have been saved for Quinn, since the server couldn't be reached. (Oak Road, mile 3.00)"
    )
  })
}

// ## Every mishap, however the sheet is left

type Mishap =
  | short_outage  // The visit is saved after all.
  | long_outage
  | lost_requests
  | lost_replies
  | server_down
  | overtaken
  | farm_removed
  | session_ended

// Back leads to Doors, which can't be drawn until the visit is answered.
type Exit = close | back | reopen

// What's on the screen that says that something wasn't saved, or may not have been.
fn notices(tab: BrowserTab) -> List<Text> { tab.texts(css(".toast[data-kind=error]")) }

fn expect_told(tab: BrowserTab, words: Str?) {
  expect notices(tab).size == if words is none { 0 } else { 1 }
  if words is some(start) { expect notices(tab)[0].starts_with(start) }

  // Neither the server's words nor Stet's name a household, so they'd pass for the open sheet's.
  for nameless in ["for this household", "The server can't be reached.", "may or may not"] {
    expect not tab.screen().contains(nameless)
  }
}

test "a visit is either saved, or named on every screen until that's dismissed" {
  set_time_limit(2m)
  play(() => {
    (mishap, exit) = (each(Mishap.all), each(Exit.all))
    outcome = Outcome.all[(Int(mishap) + Int(exit)) % Outcome.all.size]
    ((oak, _), (ann, ann_id)) = (oak_and_mill(signed_in("manager")), invited("ann"))
    tab = ann.open_tab(if exit == :back { "/doors" } else { oak.address() })
    open_door(tab, "Pratt")
    tab.click(outcome.label)
    match mishap {
      :lost_requests => tab.set_network(:lost_request(1000))
      :lost_replies => tab.set_network(:lost_reply(1000))
      :server_down => kill()
      else => tab.set_network(:offline)
    }

    tab.click("Save answer")
    if exit == :back { tab.back() } else { tab.click("Close") }
    if exit == :reopen { tab.forward() }
    match mishap {
      :short_outage => wait(10s)
      :overtaken => oak.record("Pratt", :thinking)
      :farm_removed => oak.manager.send(Server.farms.remove(Seen.of(oak.farm("Pratt"))))
      :session_ended => for is_disabled in [true, false] {
        _ = oak.manager.send(Server.people.set_disabled(ann_id, is_disabled))
      }
      else => wait(45s)
    }

    if mishap == :server_down { start([]) }
    tab.set_network(:ok)
    wait(20s)
    if mishap == :session_ended {
      expect not tab.screen().contains("Pratt")
      sign_in_by_form(tab, "ann", "a-password")
    }

    told: Text? = match mishap {
      :short_outage => none
      :overtaken | :farm_removed | :session_ended => "“{outcome.label}” wasn't saved for Pratt"
      else => "“{outcome.label}” may not have been saved for Pratt"
    }

    if mishap != :farm_removed {
      saved = oak.history("Pratt").visits.count(visit => visit.canvasser == "ann")
      expect saved == if mishap is :short_outage | :lost_replies { 1 } else { 0 }
    }

    if tab.count(css("dialog")) > 0 { tab.click("Close") }
    tab.click("Doors")
    expect_told(tab, told)
    open_door(tab, "Quinn")
    expect_told(tab, told)
    tab.click("No, thank you")
    tab.click("Save answer")
    wait(1m)
    expect oak.history("Quinn").visits.size == 1
    expect_told(tab, told)
    if told is not none { tab.click("OK") }
    tab.reload()
    expect_told(tab, none)
  })
}

// ## The notice itself

test "a visit is named while an outage lasts, until it turns out to have been saved" {
  play(() => {
    (oak, tab) = canvassing_oak()
    open_door(tab, "Pratt")
    tab.click("Yes, signed up")
    tab.set_network(:lost_reply(1000), only: "/_calls/")
    tab.click("Save answer")
    tab.click("Close")
    wait(20s)
    expect notices(tab).is_empty()
    wait(20s)
    expect tab.is_visible(pratt_unanswered)
    tab.set_network(:ok)
    expect becomes_true(1m, () => tab.is_visible("Saved the visit to Pratt."))
    expect notices(tab).is_empty() and oak.history("Pratt").visits.size == 1
  })
}

test "a refusal on a sheet that's still open is shown there, and goes with it" {
  play(() => {
    (oak, tab) = canvassing_oak()
    press_with_no_signal(tab, "Pratt", "Yes, signed up")
    oak.record("Pratt", :thinking)
    tab.set_network(:ok)
    expect becomes_true(15s, () => tab.has_text(css("dialog form"), "Someone else has just"))
    tab.click("Close")
    open_door(tab, "Quinn")
    wait(1m)
    expect_told(tab, none)
  })
}

test "a sheet that got no reply leaves a notice, unless it's saved before it's closed" {
  play(() => {
    ((_, tab), tries_again) = (canvassing_oak(), each(false, true))
    press_with_no_signal(tab, "Pratt", "Yes, signed up")
    wait(40s)
    expect tab.has_text(css("dialog form"), "can't be reached") and notices(tab).is_empty()
    tab.set_network(:ok)
    tab.click(if tries_again { "Save answer" } else { "Close" })
    open_door(tab, "Quinn")
    wait(1m)
    expect_told(tab, if tries_again { none } else { pratt_unanswered })
  })
}

test "a visit is named if its farm's removal takes the open sheet away" {
  play(() => {
    (oak, tab) = canvassing_oak()
    press_with_no_signal(tab, "Pratt", "Yes, signed up")
    oak.manager.send(Server.farms.remove(Seen.of(oak.farm("Pratt"))))
    tab.set_network(:ok)
    wait(15s)
    expect_told(tab, "“Yes, signed up” wasn't saved for Pratt. That farm isn't in the book.")
  })
}

test "a notice outlasts a reload, even to an address that has no screen, until its × is pressed" {
  play(() => {
    (_, tab) = canvassing_oak()
    save_with_no_signal(tab, "Pratt", "Yes, signed up")
    wait(40s)
    tab.set_network(:ok)
    tab.visit("/nowhere")
    expect_told(tab, pratt_unanswered)
    tab.click(css(".toast button", text: "×"))
    tab.reload()
    expect_told(tab, none)
  })
}

test "signing out erases a notice, and leaves no way in but signing in" {
  play(() => {
    (_, tab) = canvassing_oak()
    save_with_no_signal(tab, "Pratt", "Yes, signed up")
    wait(40s)
    tab.set_network(:ok)
    tab.click("Doors")
    expect_told(tab, pratt_unanswered)

    tab.click("Sign out")
    expect tab.is_visible("New here? Ask the cooperative's manager to invite you.")
    expect tab.texts(css("button, a")) == ["Sign in", "Forgot your password?"]
    for name in ["Ott", "Pratt", "Quinn"] { expect not tab.screen().contains(name) }

    sign_in_by_form(tab, "manager", "a-password")
    expect tab.is_visible("People") and notices(tab).is_empty()
    wait(1m)
    expect_told(tab, none)
  })
}

test "a device whose storage is full still saves visits, and names one that's lost" {
  play(() => {
    (_, tab) = canvassing_oak()
    tab.set_storage_full(true)
    open_door(tab, "Quinn")
    tab.click("No, thank you")
    tab.click("Save answer")
    expect tab.is_visible("Saved the visit to Quinn.") and tab.texts(css("#notices")).is_empty()

    save_with_no_signal(tab, "Pratt", "Yes, signed up")
    wait(40s)
    tab.set_network(:ok)
    tab.click("Doors")
    expect_told(tab, pratt_unanswered)
    tab.click("OK")
    expect_told(tab, none)
  })
}

test "a note that's too long is refused at its field, and leaves no notice" {
  play(() => {
    (oak, tab) = canvassing_oak()
    open_door(tab, "Pratt")
    tab.click("Yes, signed up")
    tab.paste("Note", "n".repeat(501))
    tab.click("Save answer")
    expect tab.texts(css(".field-error")) == ["Keep the note to 500 characters."]
    tab.click("Close")
    wait(1m)
    expect notices(tab).is_empty() and oak.history("Pratt").visits.is_empty()
  })
}

test "on a phone, a notice is clear of the links, and of Stet's quote of the lost note" {
  play(() => {
    (_, tab) = canvassing_oak()
    open_door(tab, "Pratt")
    tab.resize(390, 800)
    tab.click("Yes, signed up")
    tab.type("Note", "Mind the dog")
    tab.set_network(:offline)
    tab.click("Save answer")
    tab.click("Close")
    wait(40s)
    expect tab.has_text(css("#notices"), "Mind the dog")
    (quote, notice) = (tab.bounding_box(css("#notices")), tab.bounding_box(css(".toast")))
    expect quote.y + quote.height < notice.y
    expect notice.y + notice.height <= tab.bounding_box(css(".shell > header nav")).y
  })
}
