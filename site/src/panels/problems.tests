import test_tabs { css, open_tab }
import ../kit/steps {
  cautions, findings, holdings, open_question, open_work, problems, show, start_editing,
}
import ../kit/works {
  english_web_sale, one_owner, rest_of_africa_caution, sale, short_photographs, sold_again,
  two_owners,
}
import ../rules/contract { to_sell, to_sell_exclusively, to_use, to_use_alone }

with test_tabs

test "each problem names exactly the rights that it's about" {
  tab = open_tab("/")
  expect tab.texts(css(".problem h3"))
    == ["Sold twice", "Never acquired", "Never acquired", "Can't be passed on"]
  expect tab.texts(css(".problem p")) == [
    "Meridian Media promised these to Fernweh alone, and also sold them to Alpenblick:",
    "Meridian Media granted these to Boussole, but doesn't hold them:",
    "Longitude granted these to Harbor Review, but doesn't hold them:",
    "Fernweh granted these to Tagblatt, but may only use them itself:",
  ]
  expect tab.texts(css(".problem .rights li")) == [
    "Austria, Switzerland German · Print 1 Oct 2027 – 31 Dec 2027 (92 days)",
    "France, Belgium, Switzerland French · Audio 1 Mar 2027 – 30 Jun 2028 (488 days)",
    "United States English · Web 1 Jan 2029 – 30 Jun 2029 (181 days)",
    "Germany German · Web 1 Apr 2027 – 30 Sep 2027 (183 days)",
  ]
}

test "a clash is marked on its own days of the timeline" {
  tab = open_tab("/")

  // October starts 273 days into three years of 1,096, and the clash lasts for 92.
  expect tab.count(css(".mark[data-trouble=clash][style*='left: 24.91%'][style*='width: 8.39%']"))
    == 2
}

test "pointing at a problem picks out its contracts" {
  tab = open_tab("/")
  tab.hover(css("h3", text: "Sold twice"))
  expect tab.texts(css(".label:not(.dim) .tag")) == ["#3", "#4"]
  tab.hover("Work")
  expect tab.count(css(".label.dim")) == 0
}

test "a work with no problems says so" {
  tab = open_tab("/")
  tab.type("Work", "A City That Plans in Centuries")
  expect tab.is_visible("The chain is sound") and tab.count(css(".problem")) == 0
}

test "a problem that goes away under the pointer leaves nothing dimmed" {
  tab = open_tab("/")
  tab.click("Contract 8")
  tab.click("Delete")
  tab.click(css("header [aria-label=Undo]"))
  tab.hover(css("h3", text: "Can't be passed on"))
  expect tab.count(css(".label.dim")) == 9
  tab.press("ctrl+shift+z")
  expect tab.count(css(".label.dim")) == 0
}

test "Problems gives advice, and May it run? and Holdings give the reason" {
  tab = open_question(
    one_owner(sold_again + [sale(:owner, :osaka, to_use, first: "1970-01-01", last: "1970-01-01")])
  )
  show(tab, "May it run?", :owner)
  tab.type("On", "2027-02-28")
  tab.type("Through (optional)", "2027-03-02")
  expect findings(tab)[..4] == [
    "Order unclear between #1, #3 and a buy-back",
    "Germany German · Print 1 Mar 2027 – 2 Mar 2027 (2 days)",
    "Clear to run",
    "Germany German · Print 28 Feb 2027 (1 day)",
  ]
  expect tab.texts(css(".label:not(.dim) .tag")) == ["#1", "#2", "#3"]
  show(tab, "Holdings", :owner)
  expect tab.texts(css(".order_unclear h3, .order_unclear li, .granted_back li, .tile.disputed"))
    == [
      "DE",
      "Germany German · Print 1 Jan 2027 – 28 Feb 2027 (59 days)",
      "Disputed, since the order of a buy-back is unclear",
      "Germany German · Print 1 Mar 2027 – 31 Dec 2027 (306 days)",
    ]
  expect holdings(tab, :agency)
    == ["Signed away exclusively", "Germany German · Print 1 Jan 2027 – 31 Dec 2027 (365 days)"]
  tab.click("Problems 1")
  expect tab.texts(css(".problem p")) == [
    "Owner granted these to Agency twice, and also bought them back exclusively. "
      + "The page can't tell which came last. "
      + "End whichever contracts were superseded, which may include the grant back:",
  ]
}

test "a clash over the rest of Africa says to check the countries, and an overreach doesn't" {
  second = each("AF+", "NG")
  tab = open_work(one_owner([
    english_web_sale(:owner, :accra, to_use_alone, "NG AF+"),
    english_web_sale(:owner, :agency, to_use, second),
    english_web_sale(:tokyo, :osaka, to_use, "AS+"),
  ]))
  expect problems(tab)[0] == "Sold twice" and problems(tab)[4] == "Never acquired"
  expect cautions(tab).join("") == if second == "AF+" { rest_of_africa_caution } else { "" }
}

const second_half = "Germany German · Print 1 Jul 2027 – 31 Dec 2027 (184 days)"

const never_acquired: List<Text> = ["Never acquired", "Photographs", second_half, "#3 Fernweh"]

test "a grant that outlasts the photographs overreaches for those alone" {
  tab = open_work(two_owners(short_photographs))
  expect problems(tab) == never_acquired
  expect tab.texts(css(".label[data-trouble] .tag")) == ["#3"]
}

test "an exclusive for the photographs clashes for those alone" {
  tab = open_work(
    two_owners(
      short_photographs
        + [sale(:photographer, :rival, to_use_alone, of: :photographs, first: "2027-06-01")]
    )
  )
  june = "Germany German · Print 1 Jun 2027 – 30 Jun 2027 (30 days)"
  expect problems(tab)
    == [
      "Sold twice", "Photographs", june, "#2 Group", "#4 Rival",
      "Rival grants", "Photographs", june, "#3 Fernweh", "#4 Rival",
    ] + never_acquired
}

test "a clash over both elements is one problem" {
  tab = open_work(
    two_owners(
      short_photographs
        + [sale(:group, :rival, to_use_alone, of: :both, first: "2027-03-01", last: "2027-03-31")]
    )
  )
  march = "Germany German · Print 1 Mar 2027 – 31 Mar 2027 (31 days)"
  expect problems(tab)
    == ["Sold twice", "Text and Photographs", march, "#3 Fernweh", "#4 Rival"]
      + never_acquired
      + ["No exclusive to give", "Photographs", march, "#4 Rival"]
  expect tab.is_visible("Problems 3")
}

test "a problem says which rights are for which element" {
  tab = open_work(
    two_owners(
      short_photographs[..2] + [sale(:group, :fernweh, to_use, of: :both, last: "2028-01-31")]
    )
  )
  expect problems(tab) == [
    "Never acquired",
    "Text",
    "Germany German · Print 1 Jan 2028 – 31 Jan 2028 (31 days)",
    "Photographs",
    "Germany German · Print 1 Jul 2027 – 31 Jan 2028 (215 days)",
    "#3 Fernweh",
  ]
}

test "the third sample has two owners, and photographs that run out first" {
  tab = open_tab("/")
  tab.type("Work", "The Salt Harvest")
  expect tab.texts(css(".party small"))[..2] == ["Owns Text", "Owns Photographs"]
  expect tab.texts(css(".problem :is(h3, h4, li)")) == [
    "Never acquired",
    "Photographs",
    "Germany, Austria German · Print 1 Jul 2027 – 31 Dec 2027 (184 days)",
  ]
}

test "Problems lists one seller's clash first, while the form's check goes by the contracts" {
  tab = open_work(one_owner([
    sale(:agency, :tokyo, to_sell_exclusively),
    sale(:owner, :agency, to_sell_exclusively),
    sale(:owner, :osaka, to_sell),
  ]))
  expect tab.texts(css(".problem :is(h3, .terms button)"))
    == ["Sold twice", "#2 Agency", "#3 Osaka", "Rival grants", "#1 Tokyo", "#3 Osaka"]
  start_editing(tab, "Contract 3")
  expect tab.texts(css(".check h3")) == ["Rival grants", "Sold twice"]
}
