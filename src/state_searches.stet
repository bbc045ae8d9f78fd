// Finds the approved work, and all else that a plan has to work around.
part of state

// The approved removals from these walls that haven't cured by the start of `week`.
fn State.booked_after(self, week: Int, walls: Set<Text>) -> List<Removal> {
  claim every id: Text {
    if @packages.row(id) is some(package) and package.is_approved() {
      every removal in package.plan.removals {
        if walls.has(removal.wall) and removal.cured_week() > week { result.has(removal) }
      }
    }
  }

  claim every removal in result {
    @has_approved(removal) and walls.has(removal.wall) and removal.cured_week() > week
  }

  // Each is counted once.
  claim every wall: Text {
    every later: Int {
      if later >= week and walls.has(wall) {
        number_out(result, wall, later) == @number_approved(wall, later)
      }
    }
  }

  // A proof doesn't know that an index gives each row once, but it knows that a set does.
  ids = Set.of(@packages.all_by(it => it.cured_week).after(week).keys())
  prove every id: Text {
    ids.has(id)
      == (@packages.row(id) is some(package)
        and package.is_approved()
        and package.plan.cured_week() > week)
  }

  var removals = List<Removal>()
  spec var unread = @packages.contents()
  for id in ids {
    invariant every other: Text {
      if ids.has(other) and not _rest.has(other) and @packages.row(other) is some(package) {
        every removal in package.plan.removals {
          if walls.has(removal.wall) and removal.cured_week() > week { removals.has(removal) }
        }
      }
    }

    invariant every other: Text {
      if ids.has(other) and not _rest.has(other) {
        not unread.has(other)
      } else {
        identical(unread.get(other), @packages.row(other))
      }
    }

    invariant every wall: Text {
      every later: Int {
        if later >= week and walls.has(wall) {
          number_out(removals, wall, later) + number_among(unread, wall, later)
            == @number_approved(wall, later)
        }
      }
    }

    // `get` would copy the package's survey too, which can be megabytes.
    uncured = @packages.read(id, package => {
      package.plan.removals.filter(
        removal => removal.cured_week() > week and walls.has(removal.wall)
      )
    })

    removals += uncured else panic("the index has only rows of its table")
    spec unread = unread.without(id)
  }

  prove every wall: Text {
    every later: Int {
      if later >= week { number_among(unread, wall, later) == 0 }
    }
  } by {
    idle_packages_add_nothing(unread, wall, later)
  }

  removals
}

// The first approved stone that is `wanted`, of those in `week` or after it.
fn State.first_booking(self, week: Int, wanted: fn(Removal) -> Bool) -> Booking? {
  claim if result is some(booking) {
    @has_approved(booking.removal) and booking.removal.week >= week and wanted(booking.removal)
  }

  claim if result is none {
    every id: Text {
      if @packages.row(id) is some(package) and package.is_approved() {
        every removal in package.plan.removals { removal.week < week or not wanted(removal) }
      }
    }
  }

  var found = List<Booking>()
  ids = @packages.all_by(it => it.cured_week).after(week).keys()
  prove every id: Text {
    ids.has(id)
      == (@packages.row(id) is some(package)
        and package.is_approved()
        and package.plan.cured_week() > week)
  }

  for at, id in ids {
    invariant every booking in found {
      @has_approved(booking.removal) and booking.removal.week >= week and wanted(booking.removal)
    }

    invariant found.size > 0 or every done in ids[..at] {
      if @packages.row(done) is some(package) {
        every removal in package.plan.removals { removal.week < week or not wanted(removal) }
      }
    }

    first = @packages.read(id, package => {
      matches = package.plan.removals.filter(removal => removal.week >= week and wanted(removal))
      copy matches.min_by(removal => removal.order())
    }) else panic("the index has only rows of its table")

    if first is some(removal) { found.push(Booking { package: id, removal }) }
  }

  found.min_by(booking => booking.removal.order())
}

// The first approved stone, from `week` on, that one of its own wall's moves `harms`.
fn State.first_harmed(
  self,
  moves: Map<Text, List<Move>>,
  week: Int,
  harms: fn(Move, Removal) -> Bool,
) -> Booking? {
  @first_booking(week, other => {
    moves.get(other.wall) is some(in_wall) and in_wall.any(move => harms(move, other))
  })
}

// It leaves out the walls that the survey doesn't name, however much work they have.
pub fn State.site_for(self, upload: Upload, today: Date) -> Site {
  claim succeeds == (@limits is not none)
  claim if succeeds { @limits == result.limits and identical(result.walls, @walls) }
  claim if succeeds { result.closures == @closures }
  claim if succeeds {
    every removal: Removal {
      result.booked.has(removal)
        == (@has_approved(removal)
          and is_recent(removal, upload, today)
          and upload.survey.names_wall(removal.wall))
    }
  }

  claim if succeeds {
    every wall: Text {
      every week: Int {
        if week >= weeks.week_of(today) and upload.survey.names_wall(wall) {
          number_out(result.booked, wall, week) == @number_approved(wall, week)
        }
      }
    }
  }

  @site_on(upload.survey.walls(), upload, today)
}

// It has these walls' work that hadn't cured by the survey's week, or by that of `day`.
fn State.site_on(self, walls: Set<Text>, upload: Upload, day: Date) -> Site {
  from self

  limits = @limits else fail error.conflict("the engineer hasn't set the limits", code: "no_limits")
  booked = @booked_after(min(upload.week(), weeks.week_of(day)), walls)
  Site { walls: @walls, limits, booked, closures: @closures, renumbered: @renumbered_since(upload) }
}

fn State.renumbered_since(self, upload: Upload) -> List<StoneId> {
  stones = upload.survey.listings.map(listing => listing.stone)
  stones.filter(stone => @history.has_renumbered(stone, upload.corrections_seen))
}
