// What people do on a match's screen, and what they read there.
import test_tabs { BrowserTab, css, wait }

// Waits until every open screen has followed other people's changes.
pub fn catch_up() { wait(15s) }

// ## Doing things, and then letting the other screens catch up

pub fn change(tab: BrowserTab, field: Str, value: Str) {
  tab.click("Edit")
  tab.type(field, value)
  tab.click("Save")
  catch_up()
}

pub fn delete_match(tab: BrowserTab) {
  tab.click("Delete")
  tab.click("Delete the match")
  expect tab.address() == "/"
  catch_up()
}

pub fn count_crowd(tab: BrowserTab, crowd: Int) {
  tab.type("Latest count", "{crowd}")
  tab.click("Update")
  expect tab.texts(css(".reading"))[1] == "{crowd.with_commas()} fans"
  catch_up()
}

pub fn tick_off(tab: BrowserTab, names: [Str]) {
  for name in names { tab.click("{name} is off") }
  catch_up()
}

pub fn call_full_time(tab: BrowserTab) {
  tab.click("Full time")
  tab.click("Call full time")
  expect tab.is_visible("Reopen")
  catch_up()
}

pub fn reopen(tab: BrowserTab) {
  tab.click("Reopen")
  tab.click("Reopen match")
  expect tab.is_visible("Full time") and not tab.is_visible("Reopen")
  catch_up()
}

// ## Reading

pub fn planned_with(tab: BrowserTab) -> Text { tab.texts(css(".partners")).join(" ") }

// The load with everything on, and after the plan.
pub fn loads(tab: BrowserTab) -> List<Text> { tab.texts(css(".scoreboard dd"))[2..] }

// "Load now" and "Room for".
pub fn readings(tab: BrowserTab) -> List<Text> { tab.texts(css(".reading"))[2..] }

// Each feature under "Leave off for now", and why it waits.
pub fn held(tab: BrowserTab) -> Text { tab.texts(css(".held strong, .held .warning")).join(": ") }
