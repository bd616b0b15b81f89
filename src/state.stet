// What the server saves, and the rules that it follows. Rows are held in memory, and each change is
// synced to a log on disk before the reply is sent.
import unicode
import server/members
import server/saved_state
import server/store
import ../share/clock { PortClock }
import ./roles { Role }

// A form shows the message that follows each `where`.
pub type UserName = Text
  where not it.is_blank() and it.char_count() <= 100, "Enter a name of up to 100 characters."

pub type Label = Text
  where not it.is_blank() and it.char_count() <= 40, "Enter a name of up to 40 characters."

// A gate or a kind of load. One that's retired takes no new trips, and stays for the old ones.
pub data Listing { name: Label, is_retired: Bool = false }

pub data ListingIndexes { name: store.Index<Text> }

pub ListingIndexes is store.Indexes<Text, Listing> {
  fn add_keys(edit self, _id: Text, listing: Listing) {
    @name.add_unique(unicode.name_key(listing.name))
  }
}

pub type Listings = store.Table<Text, Listing, store.InMemory, ListingIndexes>

pub data Port { name: Label = "The port", clock: PortClock = :gmt }

pub type State {
  pub names: store.Table<Text, UserName> = store.Table(),  // by user id
  pub port: Port = Port {},
  pub gates: Listings = store.Table(),
  pub loads: Listings = store.Table(),
}

pub State is store.Tables

pub const database = saved_state.Database<State>.new()

// Users sign in with an email address that they've shown is theirs. Their session is in a cookie.
pub const store_options: saved_state.Options = saved_state.Options {
  members: members.Options {
    token_transport: :cookie,
    names: :confirmed_emails,
    // So that a secretary who leaves can be removed by another.
    top_role: Role.secretary.rank(),
  },
}

pub State is saved_state.Stored {
  keeps_members = true
  keeps_jobs = true
  staff_role = Role.secretary.rank()  // The lowest rank for an export that takes `Staff`.

  // This runs after every change, whichever mutation, job or sign-up made it. If a rule is broken,
  // nothing is saved.
  fn rules(before: State, after: State, edit tx: saved_state.Tx) {
    State { names, port, gates, loads } = after
    is_secretary = tx.role >= Role.secretary.rank()

    only_own_name = names.all_changes(before.names, (member_id, _, _) => member_id == tx.user_id)
    tx.guard_rule("only the secretary can set someone else's name", is_secretary or only_own_name)

    is_set_up_as_before = port == before.port
      and gates.all_changes(before.gates, (_, _, _) => false)
      and loads.all_changes(before.loads, (_, _, _) => false)
    kept_setup =
      tx.keeps_rule("only the secretary sets up the port", is_secretary or is_set_up_as_before)
    proved require kept_setup

    listings_stay = gates.all_changes(before.gates, (_, _, gate) => gate is not none)
      and loads.all_changes(before.loads, (_, _, load) => load is not none)
    kept_listings = tx.keeps_rule("a gate or a kind of load is never removed", listings_stay)
    proved require kept_listings
  }
}
