// A walk finds the records of a linked list. It's checked against the types that it was written
// for, and then bound to a running version's. chains.stet and walkers.stet follow the list.

part walks/requests, walks/checking, walks/binding, walks/landings, walks/heads, walks/promises
part proofs/walks

import ./chains { BoundWalk, Links }
import ./layouts { Layout }
import ./paths { Step }
import ./probes { BadProbe, Refusal }
import ./routes { Rewrite, RootNames, Route, only_type, parse }
import ./search { Candidates, Goal, Site }
import ./spots { Spots }

// A walk that has been checked against the types that it was written for.
pub type Walk {
  owner: RootNames,
  item: RootNames,
  first: Route,
  next: Route,
  link: Route?,  // It has none if the pointers point at the item itself.
  head: Head?,   // It has none if the list ends with a null.
  is_optional: Bool,
}
