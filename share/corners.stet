// A corner is the mile where a side road leaves its feeder, and is the side road's own mile 0. In
// each of these types, `miles` is that one mile, counted along the feeder. They differ in which of
// the two roads they name, and how.
//
//   Type            Kept with       Names                                Used for
//   Corner          the side road   the feeder, by id                    saving, and the road's form
//   NetworkCorner   the side road   the feeder, by its index in a list   network.stet's arithmetic
//   ShownFeeder     the side road   the feeder, by id and name           the side road's page
//   ShownSideRoad   the feeder      the side road, by id and name        the feeder's page
//   SideRoad        the feeder      the side road, with its saved row    the server's rules and calls
//
// SideRoad is in src/book.stet, since the page can't see a saved row.
import ./units { Distance }

pub data Corner { feeder_id: Text, miles: Distance }

pub data NetworkCorner { feeder: Size, miles: Distance }

pub data ShownFeeder { id: Text, name: Text, miles: Distance, is_approved_to_corner: Bool }

pub data ShownSideRoad { key road_id: Text, name: Text, miles: Distance, is_waiting: Bool }
