// Steps that several page tests take.
import test_tabs { BrowserTab, TabStorageArea, css, open_tab }

// Opens the page in a browser that has this text saved as its works.
pub fn open_with(text: Str, area: TabStorageArea = :unsent) -> BrowserTab {
  tab = open_tab("/")
  tab.store(area, "library", text, is_heard: false)
  tab.reload()
  tab
}

// Adds a chip to a field of territories, languages or formats.
pub fn pick(tab: BrowserTab, field: Str, name: Str) {
  tab.type(css("#{field}"), name)
  tab.press("enter")
}

// Types in such a field, and moves on without picking anything.
pub fn leave_text(tab: BrowserTab, field: Str, text: Str) {
  tab.type(css("#{field}"), text)
  tab.press("tab")
}

// The keys have spaces between them. In a date, they start at the month.
pub fn press_keys(tab: BrowserTab, field: Str, keys: Str) {
  tab.focus(field)
  for key in keys.words() { tab.press(key) }
}

// The headings and the blocks of rights that are listed.
pub fn listed(tab: BrowserTab) -> List<Text> { tab.texts(css(".finding h3, .finding li")) }

// Chooses an item of the ⋯ menu.
pub fn choose(tab: BrowserTab, item: Str) {
  tab.click("Works")
  tab.click(item)
}

pub fn delete_open_work(tab: BrowserTab) {
  choose(tab, "Delete this work")
  tab.click("Delete work")
}

pub fn titles(tab: BrowserTab) -> List<Text> { tab.texts(css("select[aria-label=Work] option")) }

pub fn import_file(tab: BrowserTab, contents: [u8]) {
  tab.add_file("works.json", "application/json", contents)
  tab.type(css("input[type=file]"), "works.json")
}
