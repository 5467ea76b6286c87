// Why a request was refused. The client gets "ERR" and the case's name.
pub type Rejection =
  | unknown  // There's no such command.
  | arguments  // It has the wrong number of arguments.
  | denied  // The token is wrong, or the command needs one.
  | busy  // This address has tried too many wrong tokens.
  | id  // An ad's id is malformed.
  | seller  // A seller's id is malformed.
  | model  // A model's name is malformed.
  | kind  // A kind's name is malformed.
  | worth  // A worth isn't a whole number in range.
  | condition  // There's no such condition.
  | city  // A city's name is malformed.
  | price  // A price isn't a whole number of naira in range.
  | quota  // There are too many subscriptions, models in a kind, or ads for a model by a seller.
  | percent  // A share isn't a whole number in range.
  | after  // A subscription's start is malformed, or is an ad that hasn't arrived.
  | subscription  // This connection has no such subscription.
