// The stored data. Its parts search it, change it, and have the rules that every change follows.
part state_searches, state_changes, state_rules, state_spec

import error
import time { Date }
import server/saved_state { Tx }
import server/store
import ./access { may }
import ./approval
import ./closures { ClosedWeeks, Closures, Period, is_closed }
import ./history { History }
import ./layout {
  Place, Stone, StoneId, is_in_wall, is_renumbered, is_structural_at, touch_in_record,
}
import ./limits { Limits, Removal, are_apart, cures_before, has_cured_by, number_out }
import ./masonry { Wall }
import ./repair { Booking, Move, Obstacle, Package, Postponement, Signature, Site, Upload }
import ./staging { Plan, WallStone, is_same_stone, waits_for_support }
import ./survey { is_in }
import ./weeks

pub type State {
  // Walls are kept by name, and packages by id.
  pub readonly walls: store.Table<Text, Wall> = store.Table(),
  pub readonly history: History = History(),
  pub limits: Limits? = none,
  pub readonly closures: Closures = [],
  pub packages: store.Table<Text, Package, store.InMemory, PackageIndexes> = store.Table(),
}

pub State is store.Tables

// An approved package is found by the week in which the last of its mortar has cured.
pub data PackageIndexes { cured_week: store.Index<Int> }

pub PackageIndexes is store.Indexes<Text, Package> {
  fn add_keys(edit self, _id: Text, package: Package) {
    if package.is_approved() { @cured_week.add(package.plan.cured_week()) }
  }
}

pub const database = saved_state.Database<State>.new()
