// Runs the built server with a great deal of approved work. README.md says how to run this.
import web
import /test/built {
  Entry, Survey, hire, largest_survey, largest_wall, put, start, stop, upload_and_approve,
}

// Together, these have more notes than one request may have in memory.
fn approve_wordy_surveys(engineer: web.Client) {
  put(engineer, "/walls/wordy", largest_wall())
  for position in 1..=160 {
    stones = List.filled_by(2_000, i => {
      Entry { wall: "wordy", course: 1, position, note: i.zero_pad(4) + "🪨".repeat(196) }
    })

    _ = upload_and_approve(engineer, engineer, Survey { stones })
  }
}

// Books most of eight of the largest walls, and then has a survey go across all of them.
fn approve_work_on_many_walls(engineer: web.Client) {
  put(engineer, "/limits", `{"clearance_mm":300,"max_out_per_wall":4,"curing_days":7}`)
  walls = List.filled_by(8, i => "pier-{i}")
  for wall in walls {
    put(engineer, "/walls/{wall}", largest_wall())
    for course in 1..18 by 2 {
      _ = upload_and_approve(engineer, engineer, largest_survey(wall, course))
    }
  }

  stones = List.filled_by(2_000, i => Entry { wall: walls[i % 8], course: 20, position: 1 + i / 8 })
  _ = upload_and_approve(engineer, engineer, Survey { stones })
}

fn main() {
  var server = start()
  engineer = hire("engineer")
  put(engineer, "/limits", `{"clearance_mm":100000,"max_out_per_wall":1000,"curing_days":0}`)
  put(engineer, "/walls/parapet", largest_wall())
  for course in 1..20 by 2 {
    _ = upload_and_approve(engineer, engineer, largest_survey("parapet", course))
  }

  approve_wordy_surveys(engineer)
  approve_work_on_many_walls(engineer)
  stop(edit server)
}
