// What a packer may have filled each bag by. Only the tab keeps this, since the server mustn't tell
// a packer of a lowering that they didn't see.
import json { Json }
import storage
import time { Date }
import ../../src/packing { Bag }

data Counts { by_household: Map<Text, Int> = Map() }

Counts is Json

// The highest count that this tab has shown this packer for each of an evening's bags, since its
// orders closed. It outlasts a reload, and signing in again.
pub helper counts_shown(packer: Text, date: Date, on_screen: List<Bag>, is_open: Bool) {
  live counts = storage.slot("counts-shown/{packer}/{date}", Counts {}, area: :tab)

  // An open list stays on the screen after closing, until the tab hears of that.
  var last_open: List<Bag> = []

  task remember {
    restart on on_screen, is_open

    if is_open {
      @last_open = on_screen
      return
    }

    bags = @last_open + on_screen
    @last_open = []
    @counts.change(
      it => for bag in bags {
        it.by_household[bag.household] = max(bag.meals, it.by_household.get(bag.household) else 0)
      }
    )
  }

  pub fn highest(bag: Bag) -> Int {
    max(bag.meals, @counts.value.by_household.get(bag.household) else 0)
  }

  // For when the packer has been told to check the bag.
  pub fn start_again(bag: Bag) {
    @counts.change(it => { it.by_household[bag.household] = bag.meals })
  }
}
