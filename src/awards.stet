// Each award's conditions, and the places that confirmed contacts are credited with.
import json { Json }
import time { Date }
import ./bands { Band }
import ./modes { Mode }
import ./periods { Period }
import ./places { Kind, Place, Places }
import ./records { Record }
import ./territories { Territory }

// A condition that's left out allows anything.
pub data Award {
  name: Text,
  counts: Kind = :territories,
  from: Date? = none,
  to: Date? = none,
  territories: Territories? = none,
  places: Values? = none,  // They're written as in a record, so Zone 05 is "5" or "05".
  categories: Categories,
}
  where periods.is_in_order(from, to), "ends before it begins",
    counts is not :states or territories is not none, "counts states, so it needs territories",
    counts is not :territories or places is none, "counts territories, so it can't have places",
    places?.all(text => counts.read(text) is not none) else true, "has a place that doesn't fit"

pub data Category { name: Text, needed: Needed, bands: Bands? = none, modes: Modes? = none }

pub type Needed = Int where it >= 1

// An empty list could mean anything or nothing, so it's refused.
pub type Territories = List<Territory> where it.size > 0, "can't be empty"
pub type Values = List<Text> where it.size > 0, "can't be empty"
pub type Categories = List<Category> where it.size > 0, "can't be empty"
pub type Bands = List<Band> where it.size > 0, "can't be empty"
pub type Modes = List<Mode> where it.size > 0, "can't be empty"

pub Award is Json

// Reads a JSON list of awards. An unknown field is refused, since skipping a misspelled condition
// would credit contacts that don't meet it.
pub fn read(text: Str) -> List<Award> { json.decode_strict<List<Award>>(text) }

// A contact, the territory that the other station was in, and the places that it's judged by.
pub data Placed { contact: Record, territory: Territory?, places: Places = Places() }

pub fn Placed.brings(self, kind: Kind) -> Str? {
  // A ship can bring a grid, but never a state or a zone.
  claim if @territory is none and kind is not :grids { result is none }
  claim if kind is :territories { result == @territory }
  claim if kind is :grids or (kind is not :territories and @territory is not none) {
    result == @places.get(kind)
  }

  match kind {
    :territories => @territory
    :states | :zones => if @territory is none { none } else { @places.get(kind) }
    :grids => @places.get(kind)
  }
}

pub fn Award.accepts(self, category: Category, placed: Placed) -> Bool {
  claim result == meets_conditions(placed, self, category)

  Period { from: @from, to: @to }.covers(placed.contact.date())
    and (category.bands?.has(placed.contact.band) else true)
    and (category.modes?.has(placed.contact.mode) else true)
    and @covers(placed.territory)
}

fn Award.covers(self, territory: Territory?) -> Bool {
  listed = @territories else return true
  territory is some(name) and listed.has(name)
}

pub spec fn meets_conditions(placed: Placed, award: Award, category: Category) -> Bool {
  (if award.from is some(first) { time.date(placed.contact.at) >= first })
    and (if award.to is some(last) { time.date(placed.contact.at) <= last })
    and (if award.territories is some(listed) {
      placed.territory is some(name) and listed.has(name)
    })
    and (if category.bands is some(listed) { listed.has(placed.contact.band) })
    and (if category.modes is some(listed) { listed.has(placed.contact.mode) })
}

// Each place has one entry, however often it was contacted, which holds its first contact.
pub type Credits = Map<Place, Record>

pub data Progress {
  category: Category,
  credits: Credits,
  missing: Set<Place>,  // Those of the award's `places` that have no credit.
}

pub fn Progress.is_complete(self) -> Bool { @credits.size >= @category.needed }

pub data Standing { award: Award, progress: List<Progress> }

pub fn Standing.is_earned(self) -> Bool {
  claim result == every each in @progress { each.credits.size >= each.category.needed }

  @progress.all(each => each.is_complete())
}

pub fn Award.standing(self, confirmed: [Placed]) -> Standing {
  claim result.award == self and is_right_for(result, confirmed)

  listed = @listed()
  progress = @categories.map(category => {
    credits = @credits(category, listed, confirmed)
    missing = listed.filter(place => not credits.has(place))
    Progress { category, credits, missing }
  })

  Standing { award: self, progress }
}

fn Award.listed(self) -> Set<Place> {
  claim every place: Place { result.has(place) == lists(self, place) }

  written = @places else return Set()
  Set.of(written.filter_map(text => @counts.read(text)))
}

pub spec fn lists(award: Award, place: Place) -> Bool {
  award.places is some(written) and any text in written { award.counts.read(text) == place }
}

// Every category is there, and has just the places that it should, each with its first contact.
pub spec fn is_right_for(standing: Standing, confirmed: [Placed]) -> Bool {
  standing.progress.size == standing.award.categories.size and every at, each in standing.progress {
    each.category == standing.award.categories[at]
      and are_due(each.credits, standing.award, each.category, confirmed)
      and every place: Place {
        each.missing.has(place) == (lists(standing.award, place) and not each.credits.has(place))
      }
  }
}

pub spec fn are_due(
  credits: Credits,
  award: Award,
  category: Category,
  confirmed: [Placed],
) -> Bool {
  (every placed in confirmed {
    if meets_conditions(placed, award, category)
        and placed.brings(award.counts) is some(place)
        and (award.places is none or lists(award, place)) {
      credits.get(place) is some(first) and first.at <= placed.contact.at
    }
  })
    and every place, contact in credits {
      (award.places is none or lists(award, place)) and any placed in confirmed {
        placed.brings(award.counts) == place
          and placed.contact == contact
          and meets_conditions(placed, award, category)
      }
    }
}

fn Award.credits(self, category: Category, listed: Set<Place>, confirmed: [Placed]) -> Credits {
  proved require every place: Place { listed.has(place) == lists(self, place) }
  claim are_due(result, self, category, confirmed)

  var credits: Credits = Map()
  for placed in confirmed {
    place = placed.brings(@counts) else continue
    if @places is not none and not listed.has(place) { continue }
    if credits.get(place) is some(first) and first.at <= placed.contact.at { continue }
    if @accepts(category, placed) { credits[place] = placed.contact }
  }

  credits
}
