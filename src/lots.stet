// A lot, from its arrival at the dock.
import ./plans { Level, Plan }
import ./units { Cartons, Code }

// What the scanner says has arrived.
pub data Delivery { supplier: Code, item: Code, cartons: Cartons }

pub data Lot { delivery: Delivery, level: Level, plan: Plan }
