// A lot, from its arrival at the dock to its verdict.
import random
import server/store
import ./picks { Layout, Pick }
import ./plans { Counts, Level, Plan }
import ./refusal { Refusal }
import ./suppliers { Setbacks, Standing }
import ./tables { Tables }
import ./units { Cartons, Code }

// What the scanner says has arrived. `per_pallet` is none if it's stacked as the item usually is.
pub data Delivery { supplier: Code, item: Code, cartons: Cartons, per_pallet: Cartons? = none }

// A lot holds its own plan and picks, so that no later change to the tables or to its supplier's
// record can affect them.
pub type Lot {
  pub readonly supplier: Code,
  pub readonly item: Code,
  pub readonly layout: Layout,
  pub readonly level: Level,
  pub readonly plan: Plan,
  pub readonly picks: List<Pick>,
  pub readonly counts: Counts? = none,  // none until the result is reported
  pub readonly setbacks: Setbacks = 0,  // its supplier's setbacks when it was planned
}

// These fields were first saved under other names, which they keep so that earlier data opens.
pub Lot is store.Row { counts as "defects", setbacks as "spell" }

pub spec fn Lot.has_whole_sample(self) -> Bool {
  @picks.size == @plan.sample
    and picks.are_in_order(@picks)
    and @layout.is_sampled_evenly(@picks, @plan.sample)
    and every pick in @picks { @layout.holds(pick) }
}

// What's true of a new lot, whatever its level.
pub spec fn Lot.is_planned_for(self, delivery: Delivery, tables: Tables) -> Bool {
  per_pallet = delivery.per_pallet else tables.items.get(delivery.item)?.cartons_per_pallet
  @is_same_delivery(delivery)
    and per_pallet == @layout.per_pallet
    and tables.prescribes(delivery.item, delivery.cartons, @level, @plan)
    and @has_whole_sample()
    and @counts is none
}

pub spec fn Lot.is_same_delivery(self, delivery: Delivery) -> Bool {
  first = Delivery { supplier: @supplier, item: @item, cartons: @layout.cartons }
  delivery == first or delivery == Delivery { ..first, per_pallet: @layout.per_pallet }
}

pub fn Lot.new(delivery: Delivery, standing: Standing, tables: Tables, seed: u64) -> Lot
    fails Refusal {
  claim succeeds == tables.covers(delivery.item, delivery.cartons)
  claim if succeeds {
    result.level == standing.level
      and result.setbacks == standing.setbacks
      and result.is_planned_for(delivery, tables)
  }

  Delivery { supplier, item, cartons, per_pallet } = delivery
  Standing { level, setbacks, .. } = standing
  plan = tables.plan(item, cartons, level)
  layout = Layout { cartons, per_pallet: per_pallet else tables.item(item).cartons_per_pallet }
  var rng = random.new(seed)
  Lot {
    supplier,
    item,
    layout,
    level,
    setbacks,
    plan,
    picks: picks.draw(layout, plan.sample, edit rng),
  }
}

pub fn Lot.matches(self, delivery: Delivery) -> Bool {
  claim result == @is_same_delivery(delivery)

  delivery.supplier == @supplier
    and delivery.item == @item
    and delivery.cartons == @layout.cartons
    and (delivery.per_pallet is none or delivery.per_pallet == @layout.per_pallet)
}

pub fn Lot.with_result(self, counts: Counts) -> Lot { Lot { ..self, counts } }
