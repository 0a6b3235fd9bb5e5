// The spaces that may open, as far as a driver can tell: how likely each is, and how soon.
import ./grid { Space }
import ./guess
import ./round { View }
import ./shoppers
import ./traffic { Lot }

// A space that may open.
pub data Prospect {
  space: Space,
  chance: F64,
  opens_in: F64,           // How many turns from now it could then be entered.
  lights_in: Int? = none,  // The fewest turns until its car's lights come on, if they've yet to.
}

// One shopper's prospects, of which at most one comes true, or a space that's certain to open.
pub type Lead = List<Prospect>

// After its lights come on, a car takes a turn to back out and another to clear the way.
pub const turns_to_pull_out = 2
const turns_per_step = 1.25  // Shoppers stray a little.

pub fn in_view(view: View) -> List<Lead> { certain_leads(view.lot) + shopper_leads(view) }

fn shopper_leads(view: View) -> List<Lead> {
  leaving = view.chance_of_leaving()
  view.shoppers.filter_map(shopper => match shopper.stage {
    :walking(trail) => some(walking_lead(view, trail, leaving))
    :loading(space, turns_left) => {
      opens_in = F64(turns_left + turns_to_pull_out)
      some([Prospect { space, chance: leaving, opens_in, lights_in: turns_left }])
    }
    :indoors | :starting_engine(_) | :going_back(_) | :gone(_) => none
  })
}

fn walking_lead(view: View, trail: [grid.Cell], leaving: F64) -> Lead {
  chances = guess.chances(view, trail)
  grid.spaces.map(space => {
    steps = trail[trail.size - 1].steps_to(grid.cell_of(space))
    opens_in = turns_per_step * F64(steps) + F64(shoppers.loading_turns + turns_to_pull_out)
    lights_in = steps + shoppers.loading_turns
    Prospect { space, chance: leaving * chances[space], opens_in, lights_in }
  })
}

fn certain_leads(lot: Lot) -> List<Lead> {
  grid.spaces.filter_map(space => match lot.stalls[space] {
    :free => some([Prospect { space, chance: 1.0, opens_in: 1.0 }])
    :reversing => some([Prospect { space, chance: 1.0, opens_in: F64(turns_to_pull_out) }])
    :occupied | :taken(_) => none
  })
}
