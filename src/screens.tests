// What scenes share, for reading a page and filling it in.
import test_tabs { BrowserTab, css }

// For a sentence with a date, whose no-break spaces `is_visible` wouldn't take for ordinary ones.
pub fn says(tab: BrowserTab, sentence: Text) -> Bool { tab.texts(css("h2, p")).has(sentence) }

pub fn sign_in_by_form(tab: BrowserTab, name: Str, password: Str) {
  tab.type("Email", "{name}@example.com")
  tab.type("Password", password)
  tab.click("Sign in")
}

// ## A trainee's page

pub fn figures(tab: BrowserTab) -> List<Text> { tab.texts(css(".figures dd")) }
pub fn due(tab: BrowserTab) -> List<Text> { tab.texts(css(".due strong")) }
pub fn reasons(tab: BrowserTab) -> List<Text> { tab.texts(css(".due small")) }
pub fn report_text(tab: BrowserTab) -> List<Text> { tab.texts(css(".report :is(h3, p, q)")) }

// What each report's card says that it took, newest first.
pub fn report_losses(tab: BrowserTab) -> List<Text> { tab.texts(css(".report q + p")) }

// ## The marking sheet

pub fn choose(tab: BrowserTab, outcome: Str, sections: [Str]) {
  for section in sections { tab.click("{section}: {outcome}") }
}

// ## The report form

// Opens the form and chooses that section, and returns what it says would be lost.
pub fn open_report_form(tab: BrowserTab, section_name: Str) -> List<Text> {
  tab.click("Report a serious fault")
  expect tab.texts(css(".losses p")).is_empty()
  tab.type("Section", section_name)
  tab.texts(css(".losses p"))
}

// Sets the day of the fault, and returns what the form then says.
pub fn choose_day(tab: BrowserTab, day: Str) -> List<Text> {
  tab.type("Day of the fault", day)
  tab.texts(css(".losses p"))
}

pub fn send_report(tab: BrowserTab, note: Str) {
  tab.type("What happened", note)
  tab.click("Send the report")
}

// The form and the record both say this.
pub const later_pass =
  "The later pass in Reversing goes because the fault wasn't yet known when it was earned."
