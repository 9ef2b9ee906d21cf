import test_tabs { css, open_tab }

with test_tabs

test "each problem names exactly the rights that it's about" {
  tab = open_tab("/")
  expect tab.texts(css(".problem h3"))
    == ["Sold twice", "Never acquired", "Never acquired", "Can't be passed on"]
  expect tab.texts(css(".problem p")) == [
    "Meridian Media promised these to Fernweh alone, and also sold them to Alpenblick:",
    "Meridian Media granted these to Boussole, but doesn't hold them:",
    "Longitude granted these to Harbor Review, but doesn't hold them:",
    "Fernweh granted these to Tagblatt, but may only use them itself:",
  ]
  expect tab.texts(css(".problem .rights li")) == [
    "Austria, Switzerland German · Print 1 Oct 2027 – 31 Dec 2027 (92 days)",
    "France, Belgium, Switzerland French · Audio 1 Mar 2027 – 30 Jun 2028 (488 days)",
    "United States English · Web 1 Jan 2029 – 30 Jun 2029 (181 days)",
    "Germany German · Web 1 Apr 2027 – 30 Sep 2027 (183 days)",
  ]
}

test "a clash is marked on its own days of the timeline" {
  tab = open_tab("/")

  // October starts 273 days into three years of 1,096, and the clash lasts for 92.
  expect tab.count(css(".mark[data-trouble=clash][style*='left: 24.91%'][style*='width: 8.39%']"))
    == 2
}

test "pointing at a problem picks out its contracts" {
  tab = open_tab("/")
  tab.hover(css("h3", text: "Sold twice"))
  expect tab.texts(css(".label:not(.dim) .tag")) == ["#3", "#4"]
  tab.hover("Work")
  expect tab.count(css(".label.dim")) == 0
}

test "a work with no problems says so" {
  tab = open_tab("/")
  tab.type("Work", "A City That Plans in Centuries")
  expect tab.is_visible("The chain is sound") and tab.count(css(".problem")) == 0
}

test "a problem that goes away under the pointer leaves nothing dimmed" {
  tab = open_tab("/")
  tab.click("Contract 8")
  tab.click("Delete")
  tab.click(css("header [aria-label=Undo]"))
  tab.hover(css("h3", text: "Can't be passed on"))
  expect tab.count(css(".label.dim")) == 9
  tab.press("ctrl+shift+z")
  expect tab.count(css(".label.dim")) == 0
}
