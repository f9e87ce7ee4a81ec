// The tables that the server saves. Rows are held in memory, and each change is synced to a log on
// disk before the reply is sent. The parts in state/ read the tables, and list their rules.
import server/private_rows { Private }
import server/saved_state
import server/store
import ../share/corners { Corner, NetworkCorner }
import ../share/network { NetworkRoad }
import ../share/outlook { Outlook, Stop }
import ../share/reach
import ../share/stretch { Stretch }
import ../share/units { Distance, Miles }
import ./book {
  Approval, ApprovalKey, Contact, Farm, FarmIndexes, FarmKey, Name, Road, RoadIndexes, SideRoad,
  Visit, VisitKey,
}
import ./roles { Role }
import ./rules

part state/one_road, state/joined_roads, state/rule_list, state/unbroken_line

pub type State {
  // By user id. Show these to others, and not email addresses.
  pub names: store.Table<Text, Name> = store.Table(),

  // The id of whoever last sent each invitation, by the invited person's id, until it's accepted.
  // An earlier release didn't save this, so its invitations have no row.
  pub invited_by: store.Table<Text, Text> = store.Table(),

  pub roads: store.Table<Text, Road, store.InMemory, RoadIndexes> = store.Table(),  // by id
  pub farms: store.Table<FarmKey, Farm, store.InMemory, FarmIndexes> = store.Table(),
  pub approvals: store.Table<ApprovalKey, Approval> = store.Table(),

  // A contact's owner is its farm, and a visit's is the person who recorded it.
  pub contacts: store.Table<FarmKey, Private<Contact>> = store.Table(),
  pub visits: store.Table<VisitKey, Private<Visit>> = store.Table(),
}

pub State is store.Tables

pub const database = saved_state.Database<State>.new()
