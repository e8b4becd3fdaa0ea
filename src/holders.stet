// Finds the recipes that hold a source, but that its shortest route passes by. If the toast and the
// mash both have butter, the route through the toast would leave the mash looking free of milk.
import ./hazards { Hazard, Source, is_in, sources_of, still_brings }
import ./kitchen { Kitchen }
import ./order { Helping }
import ./plate { Portion, Route, is_kept_part, leads_to }

part proofs/holders

// Another route to a source, and the position of the helping that it's in.
pub data Detour { helping: Int, source: Source }

// Whether a food is on any route, however long, to a wanted hazard that's left in a helping.
pub spec fn holds(kitchen: Kitchen, helping: Helping, wanted: [Hazard], food: Text) -> Bool {
  any source: Source {
    is_in(kitchen, helping, source) and wanted.has(source.hazard) and source.route.has(food)
  }
}

// Gives a shortest route through each recipe that holds a wanted hazard, unless a source that's
// `shown` or an earlier detour names that recipe. So there are never more detours than recipes.
pub fn detours(
  kitchen: Kitchen,
  helpings: [Helping],
  wanted: [Hazard],
  shown: [Source],
) -> List<Detour> {
  // Every recipe that holds one is named.
  claim every helping in helpings {
    every recipe: Text {
      if holds(kitchen, helping, wanted, recipe) { is_named(shown, result, recipe) }
    }
  }

  // Every route is real.
  claim every detour in result { is_real(kitchen, helpings, wanted, detour) }

  trails = helpings.map(helping => Trail.of(kitchen, helping, wanted))
  var named = Set<Text>(), found = List<Detour>()
  for source in shown { named.extend(source.route) }

  candidates = shortest_first(trails)
  for done, (at, holder) in candidates {
    invariant every food in named { is_named(shown, found, food) }
    invariant every earlier in candidates[..done] { named.has(earlier.1.food) }
    invariant every detour in found { is_real(kitchen, helpings, wanted, detour) }

    if named.has(holder.food) { continue }
    source = trails[at].source_through(holder)
    prove trails[at].is_sound(kitchen, helpings[at], wanted)
    named.extend(source.route)
    found.push(Detour { helping: at, source })
  }

  found
}

pub spec fn is_named(shown: [Source], found: [Detour], food: Text) -> Bool {
  (any source in shown { source.route.has(food) })
    or any detour in found { detour.source.route.has(food) }
}

pub spec fn is_real(
  kitchen: Kitchen,
  helpings: [Helping],
  wanted: [Hazard],
  detour: Detour,
) -> Bool {
  0 <= detour.helping < helpings.size
    and is_in(kitchen, helpings[detour.helping], detour.source)
    and wanted.has(detour.source.hazard)
}

// Each portion that holds a source, with its trail's position, by the length of its route.
fn shortest_first(trails: [Trail]) -> List<(Int, Portion)> {
  claim every at, trail in trails {
    every portion, _ in trail.left {
      if trail.ways.has(portion) { result.has((at, portion)) }
    }
  }

  var holders = List<(Int, Portion)>()
  for at, trail in trails {
    for portion, _ in trail.left {
      if trail.ways.has(portion) { holders.push((at, portion)) }
    }
  }

  holders.sorted_by(((at, holder)) => trails[at].length_through(holder))
}

// The nearest source in a portion is `levels` below it, by way of its part `next`.
data Way { hazard: Hazard, equipment: Text?, levels: Size = 0, next: Portion? = none }

// What's left of a helping, with the way on from each portion that holds a source.
data Trail { left: Map<Portion, Route>, ways: Map<Portion, Way> }

// Searches upward from all the sources at once, so that each portion is followed only once.
fn Trail.of(kitchen: Kitchen, helping: Helping, wanted: [Hazard]) -> Trail {
  claim result.is_sound(kitchen, helping, wanted)
  claim every food: Text {
    if holds(kitchen, helping, wanted, food) { result.has_way_from(food) }
  }

  left = plate.what_is_left(kitchen, helping.food, helping.removed)
  var ways = carriers(kitchen, helping.skipped, left, wanted)
  add_holders(edit ways, holders_by_part(kitchen, helping.removed, left))
  trail = Trail { left, ways }

  prove every source: Source {
    if is_in(kitchen, helping, source) and wanted.has(source.hazard) {
      every food in source.route { trail.has_way_from(food) }
    }
  } by {
    every_holder_is_found(kitchen, helping, trail, source.route)
  }

  trail
}

// The portions that carry a wanted hazard themselves. Equipment makes a line longer, so it's last.
fn carriers(
  kitchen: Kitchen,
  skipped: [Text],
  left: Map<Portion, Route>,
  wanted: [Hazard],
) -> Map<Portion, Way> {
  claim every portion, way in result {
    way.next is none and way.ends_at(kitchen, skipped, wanted, portion)
  }

  claim every portion, _ in left {
    every source: Source {
      if wanted.has(source.hazard)
          and still_brings(kitchen, skipped, portion, source.equipment, source.hazard) {
        result.has(portion)
      }
    }
  }

  ends = left.keys()
    .filter_map(portion => own_way(kitchen, skipped, wanted, portion).map(way => (portion, way)))
  Map.of_pairs(ends.sorted_by(((_, way)) => way.equipment is not none))
}

fn own_way(kitchen: Kitchen, skipped: [Text], wanted: [Hazard], portion: Portion) -> Way? {
  claim if result is some(way) {
    way.next is none and way.ends_at(kitchen, skipped, wanted, portion)
  }

  claim every source: Source {
    if wanted.has(source.hazard)
        and still_brings(kitchen, skipped, portion, source.equipment, source.hazard) {
      result is not none
    }
  }

  sources = sources_of(kitchen, skipped, portion, [])
  carried = wanted.flat_map(hazard => sources.filter(source => source.hazard == hazard))
  source = try carried.min_by(source => source.equipment is not none)
  Way { hazard: source.hazard, equipment: source.equipment }
}

fn holders_by_part(
  kitchen: Kitchen,
  removed: [Text],
  left: Map<Portion, Route>,
) -> Map<Portion, List<Portion>> {
  claim every part: Portion, holder: Portion {
    has_holder(result, part, holder)
      == (left.has(holder) and is_kept_part(kitchen, removed, part, holder))
  }

  var holders = Map<Portion, List<Portion>>()
  for holder, _ in left {
    invariant every part: Portion, other: Portion {
      has_holder(holders, part, other)
        == (left.has(other)
          and not _rest.has(other)
          and is_kept_part(kitchen, removed, part, other))
    }

    spec before = holders
    parts = holder.parts(kitchen, removed)
    for at, part in parts {
      invariant every inner: Portion, other: Portion {
        has_holder(holders, inner, other)
          == (has_holder(before, inner, other) or (other == holder and parts[..at].has(inner)))
      }

      holders.get_or_insert(part, []).push(holder)
    }
  }

  holders
}

fn add_holders(edit ways: Map<Portion, Way>, holders: Map<Portion, List<Portion>>) {
  claim is_extension(old ways, ways, holders)
  claim every part, _ in ways { has_all_holders(ways, holders, part) }

  var done = 0
  while done < ways.size {
    // The map is the search's queue too, and the portions before `done` have had their turn.
    invariant 0 <= done <= ways.size and is_extension(old ways, ways, holders)
    invariant every at in 0..done { has_all_holders(ways, holders, ways.key_at(at)) }

    part = copy ways.key_at(done)
    below = copy ways.value_at(done)
    above = holders.get(part) else []
    for index, holder in above {
      invariant done < ways.size and ways.key_at(done) == part
      invariant every at in 0..done { has_all_holders(ways, holders, ways.key_at(at)) }
      invariant every earlier in above[..index] { ways.has(earlier) }

      if not ways.has(holder) {
        ways[holder] = Way { ..below, levels: below.levels + 1, next: part }
      }
    }

    done += 1
  }
}

// Equipment is shown as one more step at the end of a route.
fn Trail.length_through(self, holder: Portion) -> (Int, Bool) {
  way = @ways[holder]
  (@left[holder].size + way.levels, way.equipment is not none)
}

fn Trail.source_through(self, holder: Portion) -> Source {
  claim every kitchen: Kitchen, helping: Helping, wanted: List<Hazard> {
    if @is_sound(kitchen, helping, wanted) {
      is_in(kitchen, helping, result)
        and wanted.has(result.hazard)
        and result.route.has(holder.food)
    }
  }

  var route = @left[holder], last = holder
  while @ways[last].next is some(part) {
    invariant every kitchen: Kitchen, helping: Helping, wanted: List<Hazard> {
      if @is_sound(kitchen, helping, wanted) {
        leads_to(kitchen, helping.food, helping.removed, route, last) and route.has(holder.food)
      }
    }

    route.push(part.food)
    last = part
  }

  Source { hazard: @ways[last].hazard, route, equipment: @ways[last].equipment }
}
