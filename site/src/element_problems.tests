// What Problems and a contract's details say of a work with two owners.
import test_tabs { css }
import ./kit/steps { findings, open_work, problems }
import ./kit/works { sale, short_photographs, two_owners }
import ./rules/contract { to_use, to_use_alone }

with test_tabs

const second_half = "Germany German · Print 1 Jul 2027 – 31 Dec 2027 (184 days)"
const never_acquired: List<Text> = ["Never acquired", "Photographs", second_half, "#3 Fernweh"]

test "a grant that outlasts the photographs overreaches for those alone" {
  tab = open_work(two_owners(short_photographs))
  expect problems(tab) == never_acquired
  expect tab.texts(css(".label[data-trouble] .tag")) == ["#3"]
}

test "an exclusive for the photographs clashes for those alone" {
  tab = open_work(
    two_owners(
      short_photographs
        + [sale(:photographer, :rival, to_use_alone, of: :photographs, first: "2027-06-01")]
    )
  )
  june = "Germany German · Print 1 Jun 2027 – 30 Jun 2027 (30 days)"
  expect problems(tab)
    == [
      "Sold twice", "Photographs", june, "#2 Group", "#4 Rival",
      "Rival grants", "Photographs", june, "#3 Fernweh", "#4 Rival",
    ] + never_acquired
}

test "a clash over both elements is one problem" {
  tab = open_work(
    two_owners(
      short_photographs
        + [sale(:group, :rival, to_use_alone, of: :both, first: "2027-03-01", last: "2027-03-31")]
    )
  )
  march = "Germany German · Print 1 Mar 2027 – 31 Mar 2027 (31 days)"
  expect problems(tab)
    == ["Sold twice", "Text and Photographs", march, "#3 Fernweh", "#4 Rival"]
      + never_acquired
      + ["No exclusive to give", "Photographs", march, "#4 Rival"]
  expect tab.is_visible("Problems 3")
}

test "a problem says which rights are for which element" {
  tab = open_work(
    two_owners(
      short_photographs[..2] + [sale(:group, :fernweh, to_use, of: :both, last: "2028-01-31")]
    )
  )
  expect problems(tab) == [
    "Never acquired",
    "Text",
    "Germany German · Print 1 Jan 2028 – 31 Jan 2028 (31 days)",
    "Photographs",
    "Germany German · Print 1 Jul 2027 – 31 Jan 2028 (215 days)",
    "#3 Fernweh",
  ]
}

test "a contract names its elements, and says what arrives of each" {
  tab = open_work(two_owners(short_photographs))
  tab.click("Contract 3")
  all_year = "Germany German · Print 1 Jan 2027 – 31 Dec 2027 (365 days)"
  expect findings(tab) == [
    "Non-exclusive, own use only",
    "Text and Photographs",
    all_year,
    "What does reach Fernweh",
    "Text",
    all_year,
    "Photographs",
    "Germany German · Print 1 Jan 2027 – 30 Jun 2027 (181 days)",
  ]
  tab.click("Contract 2")
  expect tab.is_visible("All that it grants reaches Group.")
}
