// Why a request was refused. The scanner is sent the case's name, and nothing has changed.
pub type Refusal =
  | bad_request         // An argument is missing, extra, malformed or out of range.
  | unknown_item        // The tables don't list the item.
  | lot_too_large       // The item's table has no row for so many cartons.
  | different_delivery  // The lot already has a plan, which was made for other details.
  | unknown_lot         // The lot hasn't been given a plan.
  | no_such_page        // The lot's picks don't have that page.
  | different_result    // The lot was already judged, on other counts of defects.
