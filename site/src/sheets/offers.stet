// What's left to sell, as the rows of a table and the shades of a map.
import csv
import fields { Fields }
import ../parts/territory_map { Shade }
import ../rules/block { Block, Right }
import ../rules/clearance { may_run }
import ../rules/contract { PartyId, to_sell }
import ../rules/element_survey { ElementSurvey }
import ../rules/joint { may_run_all }
import ../rules/market { is_for_sale }
import ../rules/rights { Rights, shared_by }
import ../rules/territories
import ../rules/wording

// `open` can be sold in some way, and the part of it that's `exclusive` can be sold to one buyer
// alone.
pub data Stock { held: Rights, open: Rights, exclusive: Rights }

pub data Offer { block: Block, is_exclusive: Bool }

// `position` is the offer's place in its list.
pub data OfferRow {
  position: Int,
  territories: Text,
  languages: Text,
  formats: Text,
  days: Text,
  basis: Text,
}

pub OfferRow is Fields

// With no element chosen, nothing is for sale.
pub spec fn is_for_sale_together(
  chosen: [ElementSurvey],
  seller: PartyId,
  right: Right,
  is_exclusive: Bool,
) -> Bool {
  not chosen.is_empty()
    and every one in chosen { is_for_sale(one.survey, seller, right, is_exclusive) }
}

pub fn Stock.of(chosen: [ElementSurvey], seller: PartyId, among: Block) -> Stock {
  claim every right: Right {
    result.open.has(right)
        == (among.has(right) and is_for_sale_together(chosen, seller, right, false))
      and result.exclusive.has(right)
        == (among.has(right) and is_for_sale_together(chosen, seller, right, true))
  }

  // The harm to rule out: a seller is offered a sale of a piece that it may not even run.
  claim every right: Right {
    if result.open.has(right) or result.exclusive.has(right) { may_run_all(chosen, seller, right) }
  }

  prove every one in chosen {
    every right: Right {
      if is_for_sale(one.survey, seller, right, false)
          or is_for_sale(one.survey, seller, right, true) {
        may_run(one.survey, seller, right)
      }
    }
  } by {
    market.what_is_for_sale_may_be_run(one.survey, seller, false)
    market.what_is_for_sale_may_be_run(one.survey, seller, true)
  }

  all = Rights.of(among)
  Stock {
    held: shared_by(chosen.map(it => it.survey.held(seller, to_sell).shared_with(all))),
    open: shared_by(chosen.map(it => market.for_sale(it.survey, seller, all, false))),
    exclusive: shared_by(chosen.map(it => market.for_sale(it.survey, seller, all, true))),
  }
}

pub spec fn is_offered(offers: [Offer], right: Right, is_exclusive: Bool) -> Bool {
  any offer in offers {
    offer.is_exclusive == is_exclusive and offer.block.has(right)
  }
}

// No right is offered on both bases.
pub fn Stock.offers(self, among: Block) -> List<Offer> {
  claim every right: Right {
    is_offered(result, right, true) == (among.has(right) and @exclusive.has(right))
  }

  claim every right: Right {
    is_offered(result, right, false)
      == (among.has(right) and @open.has(right) and not @exclusive.has(right))
  }

  exclusive = @exclusive.shared_with(Rights.of(among))
  ordinary = @open.shared_with(Rights.of(among)).without(exclusive)
  exclusive.in_reading_order().map(block => Offer { block, is_exclusive: true })
    + ordinary.in_reading_order().map(block => Offer { block, is_exclusive: false })
}

pub fn Stock.shades(self) -> List<Shade> {
  (held, open) = (@held.territories(), @open.territories())
  taken = @held.without(@open).territories()
  List.filled_by(
    territories.all.size,
    index => shade(held.has(index), open.has(index), taken.has(index)),
  )
}

table shade(is_held: Bool, has_open: Bool, has_taken: Bool) -> Shade {
  false | _     | _     => Shade { tone: :blank, meaning: "Nothing to pass on" }
  true  | false | _     => Shade { tone: :spent, meaning: "Sold out" }
  true  | true  | true  => Shade { tone: :part, meaning: "Some left" }
  true  | true  | false => Shade { tone: :full, meaning: "All that it holds is left" }
}

pub fn rows(offers: [Offer]) -> List<OfferRow> {
  List.filled_by(offers.size, position => {
    block = offers[position].block
    OfferRow {
      position,
      territories: wording.name(:territory, block.territories),
      languages: wording.name(:language, block.languages),
      formats: wording.name(:format, block.formats),
      days: wording.days(block),
      basis: if offers[position].is_exclusive { "Exclusive or not" } else { "Non-exclusive only" },
    }
  })
}

// The last column names the elements, unless the work has only one.
pub fn to_csv(listed: [OfferRow], elements: Text?) -> Text {
  var writer = csv.Writer.for_people(',')
  headings: List<Text> = ["Territories", "Languages", "Formats", "Days", "Can be sold as"]
  writer.write_row(if elements is none { headings } else { headings + ["Elements"] })
  for row in listed {
    var cells: List<Text> = [row.territories, row.languages, row.formats, row.days, row.basis]
    if elements is some(names) { cells.push(names) }
    writer.write_row(cells)
  }

  // Excel needs this mark to read the file as UTF-8.
  "\u{feff}{writer.take_text()}"
}
