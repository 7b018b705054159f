// Chooses which cartons to open.
import random { Rng }
import ./units { Cartons }

// How a lot is stacked. Every pallet is full, except perhaps the last.
pub data Layout { cartons: Cartons, per_pallet: Cartons }

// Pallets are numbered from 1, and so are the cartons on each.
pub data Pick { pallet: Int, carton: Int }

pub fn Layout.pallets(self) -> Int {
  claim (result - 1) * @per_pallet < @cartons <= result * @per_pallet

  @cartons.ceil_div(@per_pallet)
}

fn Layout.cartons_through(self, pallet: Int) -> Int { min(pallet * @per_pallet, @cartons) }

fn Layout.cartons_on(self, pallet: Int) -> Int {
  @cartons_through(pallet) - @cartons_through(pallet - 1)
}

// How many of the picks fall on the pallets up to and including this one. Rounding this running
// total, and not each pallet's share, makes the shares add up. A random `offset` decides which
// pallets round up, so that none is favored.
fn Layout.picks_through(self, pallet: Int, sample: Cartons, offset: Int) -> Int {
  (@cartons_through(pallet) * sample + offset) / @cartons
}

// Draws one of the offsets for which `picks_through` this pallet is `picked`. Each pallet needs a
// new one. A single offset would put the picks at a fixed stride, and so could miss a fault that
// recurs, as on every other pallet.
fn Layout.draw_offset(self, pallet: Int, sample: Cartons, picked: Int, edit rng: Rng) -> Int {
  ahead = picked * @cartons - @cartons_through(pallet) * sample
  max(ahead, 0) + rng.below(@cartons - ahead.abs())
}

// Each pick comes after the one before it, so none is there twice.
pub spec fn are_in_order(picks: [Pick]) -> Bool {
  every i in 0..picks.size {
    every j in 0..i {
      picks[j].pallet < picks[i].pallet
        or (picks[j].pallet == picks[i].pallet and picks[j].carton < picks[i].carton)
    }
  }
}

pub spec fn Layout.holds(self, pick: Pick) -> Bool {
  pick.pallet >= 1
    and 1 <= pick.carton <= @per_pallet
    and (pick.pallet - 1) * @per_pallet + pick.carton <= @cartons
}

// Whether `count` is less than one away from the pallet's exact share of the sample.
spec fn Layout.is_fair_share(self, pallet: Int, sample: Int, count: Int) -> Bool {
  stacked = min(@per_pallet, @cartons - (pallet - 1) * @per_pallet)
  (count - 1) * @cartons < stacked * sample < (count + 1) * @cartons
}

// The same, for all the pallets up to and including this one.
spec fn Layout.is_fair_total(self, pallet: Int, sample: Int, count: Int) -> Bool {
  stacked = min(pallet * @per_pallet, @cartons)
  (count - 1) * @cartons < stacked * sample < (count + 1) * @cartons
}

// With fewer picks than pallets, fair shares alone would let them bunch at one end of the lot.
pub spec fn Layout.is_sampled_evenly(self, picks: [Pick], sample: Int) -> Bool {
  every pallet in 1..@pallets() + 1 {
    @is_fair_share(pallet, sample, picks.count(pick => pick.pallet == pallet))
      and @is_fair_total(pallet, sample, picks.count(pick => pick.pallet <= pallet))
  }
}

// Draws a sample in which every carton is equally likely to be, in the order of a walk along the
// pallets. Their shares are rounded by Chromy's sequential method.
pub fn draw(layout: Layout, sample: Cartons, edit rng: Rng) -> List<Pick> {
  require sample <= layout.cartons

  claim result.size == sample and are_in_order(result)
  claim every pick in result { layout.holds(pick) }
  claim layout.is_sampled_evenly(result, sample)
  claim never panics

  var picks = List<Pick>()
  for pallet in 1..layout.pallets() + 1 {
    invariant layout.is_fair_total(pallet - 1, sample, picks.size)
    invariant every pick in picks { pick.pallet < pallet and layout.holds(pick) }
    invariant every done in 1..pallet {
      layout.is_fair_share(done, sample, picks.count(pick => pick.pallet == done))
        and layout.is_fair_total(done, sample, picks.count(pick => pick.pallet <= done))
    }

    offset = layout.draw_offset(pallet - 1, sample, picks.size, edit rng)
    share = layout.picks_through(pallet, sample, offset) - picks.size
    prove layout.is_fair_share(pallet, sample, share)
    drawn = draw_from_pallet(pallet, layout.cartons_on(pallet), share, edit rng)
    picks.append(drawn)
  }

  picks
}

// Selection sampling: a carton's chance is the picks still needed over the cartons still to come.
fn draw_from_pallet(pallet: Int, cartons: Int, share: Int, edit rng: Rng) -> List<Pick> {
  require 0 <= share <= cartons

  claim result.size == share and are_in_order(result)
  claim every pick in result { pick.pallet == pallet and 1 <= pick.carton <= cartons }

  var picks = List<Pick>(), passed = 0
  while picks.size < share {
    invariant picks.size <= share and share - picks.size <= cartons - passed

    // Every pick so far is a carton that has been passed, so the next can't repeat one.
    invariant are_in_order(picks)
    invariant every pick in picks { pick.pallet == pallet and 1 <= pick.carton <= passed }

    if rng.below(cartons - passed) < share - picks.size {
      picks.push(Pick { pallet, carton: passed + 1 })
    }

    passed += 1
  }

  picks
}
