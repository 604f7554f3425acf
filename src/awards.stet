// Each award's conditions, and the places that confirmed contacts are credited with.
import json { Json }
import time { Date }
import ./bands { Band }
import ./modes { Mode }
import ./periods { Period }
import ./places { Kind, Place, Places }
import ./records { Record }
import ./territories { Territory }

// A condition that's left out allows anything.
pub data Award {
  name: Text,
  counts: Kind = :territories,
  from: Date? = none,
  to: Date? = none,
  territories: Territories? = none,
  categories: Categories,
}
  where periods.is_in_order(from, to), "ends before it begins",
    counts is not :states or territories is not none, "counts states, so it needs territories"

pub data Category { name: Text, needed: Needed, bands: Bands? = none, modes: Modes? = none }

pub type Needed = Int where it >= 1

// An empty list could mean anything or nothing, so it's refused.
pub type Territories = List<Territory> where it.size > 0, "can't be empty"
pub type Categories = List<Category> where it.size > 0, "can't be empty"
pub type Bands = List<Band> where it.size > 0, "can't be empty"
pub type Modes = List<Mode> where it.size > 0, "can't be empty"

pub Award is Json

// Reads a JSON list of awards. An unknown field is refused, since skipping a misspelled condition
// would credit contacts that don't meet it.
pub fn read(text: Str) -> List<Award> { json.decode_strict<List<Award>>(text) }

// A contact, the territory that the other station was in, and the places that it's judged by.
pub data Placed { contact: Record, territory: Territory?, places: Places = Places() }

pub fn Placed.brings(self, kind: Kind) -> Place? {
  // A ship can bring a grid, but never a state or a zone.
  claim if @territory is none and kind is not :grids { result is none }

  match kind {
    :territories => @territory
    :states | :zones => if @territory is none { none } else { @places.get(kind) }
    :grids => @places.get(kind)
  }
}

pub fn Award.accepts(self, category: Category, placed: Placed) -> Bool {
  claim result == meets_conditions(placed, self, category)

  Period { from: @from, to: @to }.covers(placed.contact.date())
    and (category.bands?.has(placed.contact.band) else true)
    and (category.modes?.has(placed.contact.mode) else true)
    and @covers(placed.territory)
}

fn Award.covers(self, territory: Territory?) -> Bool {
  listed = @territories else return true
  territory is some(name) and listed.has(name)
}

pub spec fn meets_conditions(placed: Placed, award: Award, category: Category) -> Bool {
  (if award.from is some(first) { time.date(placed.contact.at) >= first })
    and (if award.to is some(last) { time.date(placed.contact.at) <= last })
    and (if award.territories is some(listed) {
      placed.territory is some(name) and listed.has(name)
    })
    and (if category.bands is some(listed) { listed.has(placed.contact.band) })
    and (if category.modes is some(listed) { listed.has(placed.contact.mode) })
}

// Each place has one entry, however often it was contacted, which holds its first contact.
pub type Credits = Map<Place, Record>

pub data Progress { category: Category, credits: Credits }

pub fn Progress.is_complete(self) -> Bool { @credits.size >= @category.needed }

pub data Standing { award: Award, progress: List<Progress> }

pub fn Standing.is_earned(self) -> Bool {
  claim result == every each in @progress { each.credits.size >= each.category.needed }

  @progress.all(each => each.is_complete())
}

pub fn Award.standing(self, confirmed: [Placed]) -> Standing {
  claim result.award == self and is_right_for(result, confirmed)

  progress =
    @categories.map(category => Progress { category, credits: @credits(category, confirmed) })
  Standing { award: self, progress }
}

// Every category is there, and has just the places that it should, each with its first contact.
pub spec fn is_right_for(standing: Standing, confirmed: [Placed]) -> Bool {
  standing.progress.size == standing.award.categories.size and every at, each in standing.progress {
    each.category == standing.award.categories[at]
      and are_due(each.credits, standing.award, each.category, confirmed)
  }
}

pub spec fn are_due(
  credits: Credits,
  award: Award,
  category: Category,
  confirmed: [Placed],
) -> Bool {
  (every placed in confirmed {
    if meets_conditions(placed, award, category) and placed.brings(award.counts) is some(place) {
      credits.get(place) is some(first) and first.at <= placed.contact.at
    }
  })
    and every place, contact in credits {
      any placed in confirmed {
        placed.brings(award.counts) == place
          and placed.contact == contact
          and meets_conditions(placed, award, category)
      }
    }
}

fn Award.credits(self, category: Category, confirmed: [Placed]) -> Credits {
  claim are_due(result, self, category, confirmed)

  var credits: Credits = Map()
  for placed in confirmed {
    place = placed.brings(@counts) else continue
    if credits.get(place) is some(first) and first.at <= placed.contact.at { continue }
    if @accepts(category, placed) { credits[place] = placed.contact }
  }

  credits
}
