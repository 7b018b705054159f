// Why a request was refused. The scanner is sent the case's name, and nothing has changed.
pub type Refusal =
  | bad_request         // An argument is missing, extra, malformed or out of range.
  | different_delivery  // The lot already has a plan, which was made for other details.
