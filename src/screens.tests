// What scenes share, for reading a page and filling it in.
import test_tabs { BrowserTab, css }

// For a sentence with a date, whose no-break spaces `is_visible` wouldn't take for ordinary ones.
pub fn says(tab: BrowserTab, sentence: Text) -> Bool { tab.texts(css("h2, p")).has(sentence) }

pub fn sign_in_by_form(tab: BrowserTab, name: Str, password: Str) {
  tab.type("Email", "{name}@example.com")
  tab.type("Password", password)
  tab.click("Sign in")
}

// ## A trainee's page

pub fn figures(tab: BrowserTab) -> List<Text> { tab.texts(css(".figures dd")) }
pub fn due(tab: BrowserTab) -> List<Text> { tab.texts(css(".due strong")) }
pub fn reasons(tab: BrowserTab) -> List<Text> { tab.texts(css(".due small")) }
pub fn report_text(tab: BrowserTab) -> List<Text> { tab.texts(css(".report :is(h3, p, q)")) }

// What each report's card says that it took, newest first.
pub fn report_losses(tab: BrowserTab) -> List<Text> { tab.texts(css(".report q + p")) }

// ## The marking sheet

pub fn choose(tab: BrowserTab, outcome: Str, sections: [Str]) {
  for section in sections { tab.click("{section}: {outcome}") }
}
