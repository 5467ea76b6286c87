// Why a request was refused. The client gets "ERR" and the case's name.
pub type Rejection =
  | unknown    // There's no such command.
  | arguments  // It has the wrong number of arguments.
  | denied     // The token is wrong, or the command needs one.
  | busy       // This address has tried too many wrong tokens.
  | id         // An ad's id is malformed.
  | seller     // A seller's id is malformed.
  | model      // A model's name is malformed.
  | condition  // There's no such condition.
  | city       // A city's name is malformed.
  | price      // A price isn't a whole number of naira in range.
  | quota      // The seller has too many recent ads for this model.
  | after      // A subscription would start after an ad that hasn't arrived.
