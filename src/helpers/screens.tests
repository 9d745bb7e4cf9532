// What people do on a match's screen, and what they read there.
import test_tabs { BrowserTab, css, wait }
import server/scenarios { TestClient }
import ../matches

// Each of these waits for the other screens to follow.
pub fn change(tab: BrowserTab, field: Str, value: Str) {
  tab.click("Edit")
  tab.type(field, value)
  tab.click("Save")
  wait(15s)
}

pub fn count(tab: BrowserTab, crowd: Int) {
  count_crowd(tab, crowd)
  wait(15s)
}

pub fn count_crowd(tab: BrowserTab, crowd: Int) {
  tab.type("Latest count", "{crowd}")
  tab.click("Update")
}

pub fn tick_off(tab: BrowserTab, names: [Str]) {
  for name in names { tab.click("{name} is off") }
  wait(15s)
}

pub fn call_full_time(tab: BrowserTab) {
  tab.click("Full time")
  tab.click("Call full time")
  wait(15s)
}

pub fn reopen(tab: BrowserTab) {
  tab.click("Reopen")
  tab.click("Reopen match")
  wait(15s)
}

pub fn planned_with(tab: BrowserTab) -> Text { tab.texts(css(".partners")).join(" ") }

// The load with everything on, and after the plan.
pub fn loads(tab: BrowserTab) -> List<Text> { tab.texts(css(".scoreboard dd"))[2..] }

// "Load now" and "Room for".
pub fn readings(tab: BrowserTab) -> List<Text> { tab.texts(css(".reading"))[2..] }

// Each feature under "Leave off for now", and why it waits.
pub fn held(tab: BrowserTab) -> Text { tab.texts(css(".held strong, .held .warning")).join(": ") }

pub fn open_match(client: TestClient, name: Str) -> BrowserTab {
  id = client.send(Server.matches.list()).first_where(it => it.fixture.name == name)?.id else never
  client.open_tab("/matches/{id}")
}
