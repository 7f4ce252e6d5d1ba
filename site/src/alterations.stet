// What the viewer did to the mills, roads and crops, worked out from the layouts that it made.
import ./layout { Layout, Site }
import ./liveries
import ./names
import ./report { kilometers }
import ./tastes { Grain, MillId, mill_count }
import ./valley { Valley }

// A run of changes to one mill's size keeps the sizes where it began, turned back and ended. A
// choice of crop is none for Rotate.
pub type Alteration =
  | built(mill: MillId, site: Site)
  | pulled_down(mill: MillId)
  | moved(mill: MillId)
  | resized(mill: MillId, sizes: List<Int>)
  | favored(mill: MillId, from: Grain, to: Grain)
  | paved(meters: Int)
  | cut(meters: Int)
  | chose(field: Size, from: Grain?, to: Grain?)

pub fn through(land: Valley, first: Layout, plans: [Layout]) -> List<Alteration> {
  var all = List<Alteration>()
  for k, plan in plans {
    for next in between(land, if k == 0 { first } else { plans[k - 1] }, plan) {
      if next is :resized(mill, [_, size])
          and all.last() is some(:resized(same, sizes))
          and same == mill {
        all[all.size - 1] = :resized(mill, extended(sizes, size))
      } else {
        all.push(next)
      }
    }
  }

  all
}

fn extended(sizes: [Int], next: Int) -> List<Int> {
  (earlier, last) = (sizes[sizes.size - 2], sizes[sizes.size - 1])
  turns_back = (earlier < last) != (last < next)
  (if turns_back { sizes } else { sizes[..sizes.size - 1] }) + [next]
}

fn between(land: Valley, before: Layout, after: Layout) -> List<Alteration> {
  var all = List<Alteration>()
  for mill in 0..mill_count {
    match (before.sites[mill], after.sites[mill]) {
      (none, none) => {}
      (none, some(site)) => all.push(:built(mill, site))
      (some(_), none) => all.push(:pulled_down(mill))
      (some(was), some(site)) => {
        if site.corner != was.corner { all.push(:moved(mill)) }
        if site.places != was.places { all.push(:resized(mill, [was.places, site.places])) }
        if site.favorite != was.favorite { all.push(:favored(mill, was.favorite, site.favorite)) }
      }
    }
  }

  (paved, cut) = (meters_only_in(land, after, before), meters_only_in(land, before, after))
  if paved > 0 { all.push(:paved(paved)) }
  if cut > 0 { all.push(:cut(cut)) }
  for field, choice in after.chosen_crops {
    was = before.chosen_crops[field]
    if choice != was { all.push(:chose(field, was, choice)) }
  }

  all
}

fn meters_only_in(land: Valley, plan: Layout, other: Layout) -> Int {
  var meters = 0
  for id, lane in land.network.lanes {
    if plan.is_road[id] and not other.is_road[id] { meters += lane.meters }
  }

  meters
}

pub fn Alteration.mill(self) -> MillId? {
  match self {
    :built(mill, _) | :pulled_down(mill) | :moved(mill) => mill
    :resized(mill, _) | :favored(mill, _, _) => mill
    :paved(_) | :cut(_) | :chose(_, _, _) => none
  }
}

// `sown` is what the year has sown in each field.
pub fn Alteration.words(self, sown: [Grain]) -> Text {
  match self {
    :built(mill, site) => {
      places = site.places.with_noun("place", "places")
      "{liveries.name_of(mill)} is built, with {places} and a taste for {site.favorite.name}."
    }
    :pulled_down(mill) => "{liveries.name_of(mill)} is pulled down."
    :moved(mill) => "{liveries.name_of(mill)} is moved."
    :resized(mill, sizes) => {
      rest = sizes[1..].map(size => "to {size}").join(", then ")
      "{liveries.name_of(mill)} goes from {sizes[0].with_noun("place", "places")} {rest}."
    }
    :favored(mill, from, to) =>
      "{liveries.name_of(mill)} changes its taste from {from.name} to {to.name}."
    :paved(meters) => "{kilometers(meters)} of road is laid."
    :cut(meters) => "{kilometers(meters)} of road is cut."
    :chose(field, from, to) => {
      (was, now) = ((from else sown[field]).name, (to else sown[field]).name)
      crop = if was == now { "still grows {now}" } else { "changes from {was} to {now}" }
      choice = if to is none { "Rotate" } else { "grow {now} every year" }
      "{names.of_farm(field)} {crop}, and is set to {choice}."
    }
  }
}
