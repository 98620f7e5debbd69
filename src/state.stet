// The stored data. state_rules.stet has the rules that every change to it has to follow.
import server/saved_state { Tx }
import server/store
import ./emergencies { Emergency, EmergencyIndexes, Receipt, ReceiptId }
import ./ids { Name, PermitId, PersonId }
import ./ledger { Ledger }
import ./permits { Permit, Season, Terms }
import ./state_rules
import ./trips { Trip, TripIndexes }

// Clients and guides share one register, since someone may guide one trip and pay for another.
// `account` is the member id of a guide who has been given a login.
pub data Person { name: Name, account: Text? = none }

pub type State {
  pub permits: store.Table<PermitId, Permit> = store.Table(),
  pub seasons: store.Table<Season, Terms> = store.Table(),
  pub people: store.Table<PersonId, Person> = store.Table(),
  pub trips: store.Table<Text, Trip, store.InMemory, TripIndexes> = store.Table(),
  pub emergencies: store.Table<Text, Emergency, store.InMemory, EmergencyIndexes> = store.Table(),
  pub receipts: store.Table<ReceiptId, Receipt> = store.Table(),
  pub ledger: Ledger = Ledger(),
}

pub State is store.Tables

pub const database = saved_state.Database<State>.new()

// Returns the seasons that a permit has terms for, earliest first.
pub fn State.seasons_of(self, permit: PermitId) -> List<(Season, Terms)> {
  @seasons.all().from(Season { permit, year: 0 }).through(Season { permit, year: 9999 }).to_list()
}

pub State is saved_state.Stored {
  keeps_members = true

  fn rules(before: State, after: State, edit tx: Tx) {
    // A new table won't compile until it's listed here. Give it rules, or say why it needs none.
    State { permits: _, seasons: _, people: _, trips: _, emergencies: _, receipts: _, ledger: _ } =
      after

    state_rules.for_permits(before, after, edit tx)
    state_rules.for_people(before, after, edit tx)
    state_rules.for_trips(before, after, edit tx)
    state_rules.for_emergencies(before, after, edit tx)
    state_rules.for_ledger(before, after, edit tx)

    // This one has to stay here. A function passes its helpers' `proved require` lines on to its
    // callers, and so to every route, only if it has such a line of its own.
    if not tx.skips_proof {
      proved require state_rules.ledger_stays_settled(before, after)
    }
  }
}
