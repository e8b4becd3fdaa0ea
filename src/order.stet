// What an order's modifiers mean for the food: what goes on the plate, and what comes off it.
import ./kitchen { Kitchen }
import ./plate
import ./terminal { Modifier }

pub data Order { dish: Text, modifiers: List<Modifier> = [] }

pub fn Order.labels(self) -> List<Text> { @modifiers.map(modifier => modifier.label) }

// The dish, or something that a modifier adds to it, with the foods to take off and the equipment
// to leave alone.
pub data Helping { food: Text, removed: List<Text>, skipped: List<Text> }

// A food with nothing removed or skipped.
pub fn Helping.whole(food: Text) -> Helping {
  // Other claims use this function too, so they wouldn't notice a slip in it.
  claim result.food == food and result.removed.is_empty() and result.skipped.is_empty()

  Helping { food, removed: [], skipped: [] }
}

pub spec fn Order.removes(self, food: Text) -> Bool {
  any modifier in @modifiers { modifier.removes == food }
}

pub spec fn Order.skips(self, equipment: Text) -> Bool {
  any modifier in @modifiers { modifier.skips == equipment }
}

// Whether this is `start` with some of the offered modifiers put on, in any sequence.
pub spec fn Order.builds_on(self, start: Order, offered: [Modifier]) -> Bool {
  @dish == start.dish
    and (every modifier in start.modifiers { @modifiers.has(modifier) })
    and every modifier in @modifiers { start.modifiers.has(modifier) or offered.has(modifier) }
}

pub spec fn Order.count_beyond(self, start: Order) -> Int {
  @modifiers.count(modifier => not start.modifiers.has(modifier))
}

// Whether the dish has this food at any depth, before anything is taken off.
pub spec fn Order.dish_has(self, kitchen: Kitchen, food: Text) -> Bool {
  any route: plate.Route {
    plate.remains(kitchen, @dish, [], route) and route[route.size - 1] == food
  }
}

// Whether a helping is what this modifier adds, less the removals that can only have meant it.
pub spec fn Order.is_addition(
  self,
  kitchen: Kitchen,
  modifier: Modifier,
  helping: Helping,
) -> Bool {
  modifier.adds == helping.food and every food: Text {
    helping.removed.has(food)
      == (@removes(food) and not @dish_has(kitchen, food) and modifier.removes != food)
  }
}

pub fn Order.whole_additions(self) -> List<Helping> {
  @modifiers.filter_map(modifier => modifier.adds).map(Helping.whole)
}

// The dish comes first, and then each addition. The sequence of the modifiers makes no difference.
pub fn Order.helpings(self, kitchen: Kitchen) -> List<Helping> {
  // The dish and all that's added to it are served, and nothing else is.
  claim result.size > 0 and result[0].food == @dish
  claim every modifier in @modifiers {
    if modifier.adds is not none {
      any helping in result[1..] { @is_addition(kitchen, modifier, helping) }
    }
  }

  claim every helping in result[1..] {
    any modifier in @modifiers { @is_addition(kitchen, modifier, helping) }
  }

  // The plain dish is served whole.
  claim if @modifiers.is_empty() { result == [Helping.whole(@dish)] }

  // Only what a modifier removes comes off, and all of that comes off the dish.
  claim every helping in result {
    every food in helping.removed {
      any modifier in @modifiers { modifier.removes == food }
    }
  }

  claim every modifier in @modifiers {
    if modifier.removes is some(food) { result[0].removed.has(food) }
  }

  // A removal that may have been meant for the dish takes nothing off an addition.
  claim every helping in result[1..] {
    every route: plate.Route {
      if plate.remains(kitchen, @dish, [], route) { not helping.removed.has(route[route.size - 1]) }
    }
  }

  // A skip goes for the dish and for all that's added to it.
  claim every helping in result {
    every equipment: Text { helping.skipped.has(equipment) == @skips(equipment) }
  }

  removed = @modifiers.filter_map(modifier => modifier.removes)
  skipped = @modifiers.filter_map(modifier => modifier.skips)

  // "No croutons" can only mean the added salad if the dish has none. But "no cheese" on a sandwich
  // with cheese fries may mean just the sandwich, so the fries keep their cheese and its warning.
  in_dish = plate.what_is_left(kitchen, @dish, [])
  not_in_dish = removed.filter(food => not in_dish.any((portion, _) => portion.food == food))

  var helpings: List<Helping> = [Helping { food: @dish, removed, skipped }]
  prove every food: Text {
    not_in_dish.has(food) == (@removes(food) and not @dish_has(kitchen, food))
  }

  for modifier in @modifiers {
    added = modifier.adds else continue

    // Herb butter that's put in place of butter still has its own.
    helpings.push(Helping {
      food: added,
      removed: not_in_dish.filter(food => modifier.removes != food),
      skipped,
    })

    prove @is_addition(kitchen, modifier, helpings[helpings.size - 1])
  }

  helpings
}
