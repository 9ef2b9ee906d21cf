// Says what a problem is. Each sentence leads up to a list of the rights that it's about.
import ./clash { Clash }
import ./clearance
import ./overreach { Overreach }
import ./survey { Survey }
import ./work { Work }

pub data Story { heading: Text, sentence: Text }

// It's told from the side of a grant that counts as exclusive.
pub fn of_clash(work: Work, survey: Survey, clash: Clash) -> Story {
  if clash.is_order_unclear() { return of_unclear_order(work, clash) }
  Clash { first, second, rights } = clash
  allowed_by_first = clearance.not_exclusive_against(survey, first, second.seller, rights)
  (sole, other) = if allowed_by_first.is_empty() { (first, second) } else { (second, first) }
  promise = "{work.name_of(sole.seller)} promised these to {work.name_of(sole.buyer)} alone"
  buyer = work.name_of(other.buyer)
  if clash.is_by_one_seller() {
    Story { heading: "Sold twice", sentence: "{promise}, and also sold them to {buyer}:" }
  } else {
    Story {
      heading: "Rival grants",
      sentence: "{promise}, but {work.name_of(other.seller)} sold them to {buyer}:",
    }
  }
}

fn of_unclear_order(work: Work, clash: Clash) -> Story {
  (seller, buyer) = (work.name_of(clash.first.seller), work.name_of(clash.first.buyer))
  facts = "{seller} granted these to {buyer} twice, and also bought them back exclusively."
  advice = "End whichever contracts were superseded, which may include the grant back:"
  Story {
    heading: "Order unclear",
    sentence: "{facts} The page can't tell which came last. {advice}",
  }
}

pub fn of_overreach(work: Work, found: Overreach) -> Story {
  grant =
    "{work.name_of(found.contract.seller)} granted these to {work.name_of(found.contract.buyer)}"
  match found.lack {
    :never_acquired => Story {
      heading: "Never acquired",
      sentence: "{grant}, but doesn't hold them:",
    }
    :cannot_pass_on => Story {
      heading: "Can't be passed on",
      sentence: "{grant}, but may only use them itself:",
    }
    :not_exclusive => Story {
      heading: "No exclusive to give",
      sentence: "{grant} exclusively, but has no exclusive to pass on:",
    }
  }
}
