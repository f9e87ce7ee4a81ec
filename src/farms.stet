// The farms along a road, which the manager enters and corrects.
import calls { Edit, Seen }
import server/backend { Tx, User }
import server/private_rows { Private }
import ../share/answers { Answer }
import ../share/units { Distance }
import ./access
import ./book { Contact, Farm, FarmKey }
import ./state { State }

// Every screen of a road works through all of its farms, so their number has a limit.
const max_farms_on_a_road = 500

pub type Name = book.Name
pub type Phone = book.Phone
pub type Place = book.Place

pub data FarmDetails { name: Name, miles: Distance, address: Place = "", phone: Phone = "" }
pub data FarmEntry { road_id: Text, key id: Text, details: FarmDetails, answer: Answer }

export query one(user: User, db: State, road_id: Text, id: Text) -> FarmEntry {
  entry(db, user, (road_id, id), :read)
}

// Returns the new farm's id.
export mutation add(
  user: User,
  edit db: State,
  edit tx: Tx,
  road_id: Text,
  details: FarmDetails,
) -> Text {
  _ = access.road(db, user, road_id, :keep_book)
  id = tx.new_id()
  insert(edit db, (road_id, id), details)
  id
}

// If any of the farms is refused, none is added.
export mutation add_many(
  user: User,
  edit db: State,
  edit tx: Tx,
  road_id: Text,
  list: List<FarmDetails>,
) {
  _ = access.road(db, user, road_id, :keep_book)
  for details in list {
    invariant every key: FarmKey {
      (db.farms.row(key)?.answer else :not_asked)
          == ((old db).farms.row(key)?.answer else :not_asked)
        and (db.farms.row(key)?.answer_id else "") == ((old db).farms.row(key)?.answer_id else "")
    }

    insert(edit db, (road_id, tx.new_id()), details)
  }
}

export mutation update(
  user: User,
  edit db: State,
  road_id: Text,
  id: Text,
  change: Edit<FarmDetails>,
) -> FarmDetails {
  key = (road_id, id)
  farm = access.farm(db, user, key, :keep_book)
  details = change.over(entry(db, user, key, :keep_book).details)
  save(edit db, key, Farm { ..farm, name: details.name, miles: details.miles }, details)
  details
}

export mutation remove(user: User, edit db: State, seen: Seen<FarmEntry>) {
  key: FarmKey = (seen.value.road_id, seen.value.id)
  seen.check_unchanged(entry(db, user, key, :keep_book))
  erase(edit db, key)
}

fn entry(db: State, user: User, key: FarmKey, action: access.Action) -> FarmEntry {
  farm = access.farm(db, user, key, action)
  Contact { address, phone } = access.contact(db, user, key)
  details = FarmDetails { name: farm.name, miles: farm.miles, address, phone }
  FarmEntry { road_id: key.0, id: key.1, details, answer: farm.answer }
}

fn insert(edit db: State, key: FarmKey, details: FarmDetails) {
  if db.farms.has(key) { panic("a new farm has a new id") }
  if db.farms.count_under(key.0) >= max_farms_on_a_road {
    fail calls.invalid("A road holds up to {max_farms_on_a_road} farms.")
  }

  save(edit db, key, Farm { name: details.name, miles: details.miles }, details)
}

fn erase(edit db: State, key: FarmKey) {
  db.farms.remove(key)
  db.contacts.remove(key)
  _ = db.visits.remove_range(:under(key))
}

fn save(edit db: State, key: FarmKey, take farm: Farm, details: FarmDetails) {
  identity = farm.identity(key.0)
  is_new_identity = db.farms.get(key)?.identity(key.0) != identity
  if is_new_identity and db.farms.count_by(it => it.identity, identity) > 0 {
    fail calls.invalid("{farm.name} is already in the book at mile {farm.miles}.")
  }

  db.farms.put(key, farm)
  db.contacts.put(key, Private(key.1, Contact { address: details.address, phone: details.phone }))
}
