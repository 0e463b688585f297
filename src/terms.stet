// The terms in which claims speak of the stored rows. They read the rows themselves, and use none
// of the indexes or the code that the routes do, except for `area.key` and `hours.start_of_day`.
//
// Begin with every_route.stet, which has the seven rules that are proved of every route. The other
// parts have the terms that those rules, and the claims of single functions, are written in. A name
// that ends in `_as_of` is the form of the same name that judges a late record at its own time.
part terms/every_route
part terms/visits   // what's booked, and what has been poured
part terms/bags     // how a bag matches the stored bottles
part terms/lineups  // which bottles will do, and when a new one is needed
part terms/late     // who had a bottle at an earlier time, and what it held
part terms/driving  // where someone is, and may be sent

import server/saved_state { Tx }
import ./area
import ./bottle { Bottle, Discard, Pour }
import ./hours
import ./itinerary { Position, Stop }
import ./lineup { Bag, Lineup, Sample }
import ./planner { Day }
import ./restaurant { Restaurant }
import ./state { manager_role, State }
import ./visit { Visit }
import ./wine { WineYear }
