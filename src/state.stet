// The stored data, and the rules that every change to it follows.
import server/saved_state { Tx }
import server/store
import ./access { may }
import ./limits { Limits }
import ./masonry { Wall }
import ./repair { Package }

pub type State {
  pub walls: store.Table<Text, Wall> = store.Table(),  // by name
  pub limits: Limits? = none,
  pub packages: store.Table<Text, Package> = store.Table(),  // by id
}

pub State is store.Tables

pub const database = saved_state.Database<State>.new()

const max_walls = 500
const max_packages = 10_000

pub State is saved_state.Stored {
  keeps_members = true

  fn rules(before: State, after: State, edit tx: Tx) {
    // A new table won't compile until it's listed here.
    State { walls, limits: _, packages } = after

    kept_walls = tx.keeps_rule(
      "only a caretaker or an engineer records a wall",
      walls.all_changes(before.walls, (_, _, _) => may(tx.role, :record_walls)),
    )
    proved require kept_walls

    kept_limits = tx.keeps_rule(
      "only an engineer sets the limits",
      after.limits == before.limits or may(tx.role, :set_limits),
    )
    proved require kept_limits

    tx.guard_rule(
      "there are at most 500 walls",
      walls.size() <= max(max_walls, before.walls.size()),
      message: "There are too many walls.",
    )

    tx.guard_rule(
      "there are at most 10,000 packages",
      packages.size() <= max(max_packages, before.packages.size()),
      message: "There are too many packages.",
    )
  }
}
