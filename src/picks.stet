// Chooses which cartons to open.
import random { Rng }
import ./units { Cartons }

// How a lot is stacked. Every pallet is full, except perhaps the last.
pub data Layout { cartons: Cartons, per_pallet: Cartons }

// Pallets are numbered from 1, and so are the cartons on each.
pub data Pick { pallet: Int, carton: Int }

pub fn Layout.pallets(self) -> Int { @cartons.ceil_div(@per_pallet) }

fn Layout.cartons_through(self, pallet: Int) -> Int { min(pallet * @per_pallet, @cartons) }

fn Layout.cartons_on(self, pallet: Int) -> Int {
  @cartons_through(pallet) - @cartons_through(pallet - 1)
}

// How many of the picks fall on the pallets up to and including this one. Rounding this running
// total, and not each pallet's share, makes the shares add up. A random `offset` decides which
// pallets round up, so that none is favored.
fn Layout.picks_through(self, pallet: Int, sample: Cartons, offset: Int) -> Int {
  (@cartons_through(pallet) * sample + offset) / @cartons
}

// Draws a sample in which every carton is equally likely to be, in the order of a walk along the
// pallets.
pub fn draw(layout: Layout, sample: Cartons, edit rng: Rng) -> List<Pick> {
  require sample <= layout.cartons

  offset = rng.below(layout.cartons)
  var picks = List<Pick>()
  for pallet in 1..layout.pallets() + 1 {
    share = layout.picks_through(pallet, sample, offset) - picks.size
    picks.append(draw_from_pallet(pallet, layout.cartons_on(pallet), share, edit rng))
  }

  picks
}

// Selection sampling: a carton's chance is the picks still needed over the cartons still to come.
fn draw_from_pallet(pallet: Int, cartons: Int, share: Int, edit rng: Rng) -> List<Pick> {
  require 0 <= share <= cartons

  var picks = List<Pick>(), passed = 0
  while picks.size < share {
    if rng.below(cartons - passed) < share - picks.size {
      picks.push(Pick { pallet, carton: passed + 1 })
    }

    passed += 1
  }

  picks
}
