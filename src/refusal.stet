// Why a request was refused. A refused request changes nothing.

pub type Refusal =
  | exists  // A gene already has that name.
