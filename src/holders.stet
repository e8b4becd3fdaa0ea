// Finds the recipes that hold a source, but that its shortest route passes by. If the toast and the
// mash both have butter, the route through the toast would leave the mash looking free of milk.
import ./hazards { Hazard, Source, sources_at }
import ./kitchen { Kitchen }
import ./order { Helping }
import ./plate { Portion, Route }

// Another route to a source, and the position of the helping that it's in.
pub data Detour { helping: Int, source: Source }

// The nearest source in a portion is `levels` below it, by way of its part `next`.
data Way { hazard: Hazard, equipment: Text?, levels: Size = 0, next: Portion? = none }

// What's left of a helping, with the way on from each portion that holds a source.
data Trail { left: Map<Portion, Route>, ways: Map<Portion, Way> }

// Gives a shortest route through each recipe that holds a wanted hazard, unless a source that's
// `shown` or an earlier detour names that recipe. So there are never more detours than recipes.
pub fn detours(
  kitchen: Kitchen,
  helpings: [Helping],
  wanted: [Hazard],
  shown: [Source],
) -> List<Detour> {
  trails = helpings.map(helping => Trail.of(kitchen, helping, wanted))
  var named = Set<Text>(), found = List<Detour>()
  for source in shown { named.extend(source.route) }

  for (at, holder) in shortest_first(trails) {
    if named.has(holder.food) { continue }
    source = trails[at].source_through(holder)
    named.extend(source.route)
    found.push(Detour { helping: at, source })
  }

  found
}

// Each portion that holds a source, with its trail's position, by the length of its route.
fn shortest_first(trails: [Trail]) -> List<(Int, Portion)> {
  var holders = List<(Int, Portion)>()
  for at, trail in trails {
    for portion, _ in trail.left {
      if trail.ways.has(portion) { holders.push((at, portion)) }
    }
  }

  holders.sorted_by(((at, holder)) => trails[at].length_through(holder))
}

// Searches upward from all the sources at once, so that each portion is followed only once.
fn Trail.of(kitchen: Kitchen, helping: Helping, wanted: [Hazard]) -> Trail {
  left = plate.what_is_left(kitchen, helping.food, helping.removed)
  var ways = Map<Portion, Way>(), done = 0
  for (carrier, way) in carriers(kitchen, left, wanted) {
    if not ways.has(carrier) { ways[carrier] = way }
  }

  holders = holders_by_part(kitchen, helping.removed, left)
  while done < ways.size {
    part = copy ways.key_at(done)
    below = copy ways.value_at(done)
    for holder in holders.get(part) else [] {
      if not ways.has(holder) {
        ways[holder] = Way { ..below, levels: below.levels + 1, next: part }
      }
    }

    done += 1
  }

  Trail { left, ways }
}

// The portions that carry a wanted hazard themselves. Equipment makes a line longer, so it's last.
fn carriers(kitchen: Kitchen, left: Map<Portion, Route>, wanted: [Hazard]) -> List<(Portion, Way)> {
  var found = List<(Portion, Way)>()
  for portion, _ in left {
    carried = sources_at(kitchen, portion.food, [])
    for hazard in wanted {
      source = carried.first_where(source => source.hazard == hazard) else continue
      found.push((portion, Way { hazard, equipment: source.equipment }))
    }
  }

  found.sorted_by(((_, way)) => way.equipment is not none)
}

fn holders_by_part(
  kitchen: Kitchen,
  removed: [Text],
  left: Map<Portion, Route>,
) -> Map<Portion, List<Portion>> {
  var holders = Map<Portion, List<Portion>>()
  for holder, _ in left {
    for part in holder.parts(kitchen, removed) { holders.get_or_insert(part, []).push(holder) }
  }

  holders
}

// Equipment is shown as one more step at the end of a route.
fn Trail.length_through(self, holder: Portion) -> (Int, Bool) {
  way = @ways[holder]
  (@left[holder].size + way.levels, way.equipment is not none)
}

fn Trail.source_through(self, holder: Portion) -> Source {
  var route = @left[holder], last = holder
  while @ways[last].next is some(part) {
    route.push(part.food)
    last = part
  }

  Source { hazard: @ways[last].hazard, route, equipment: @ways[last].equipment }
}
