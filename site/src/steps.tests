// Steps that several page tests take.
import test_tabs { BrowserTab, css }

// Adds a chip to a field of territories, languages or formats.
pub fn pick(tab: BrowserTab, field: Str, name: Str) {
  tab.type(css("#{field}"), name)
  tab.press("enter")
}

// The headings and the blocks of rights that are listed.
pub fn listed(tab: BrowserTab) -> List<Text> { tab.texts(css(".finding h3, .finding li")) }
