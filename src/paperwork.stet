// What an approved package yields: a cutting list for the quarry, and stage sheets for the masons.
import csv
import error
import format
import json { Json }
import time { Date }
import server/http { Request, Response, SignedIn }
import server/sheets
import server/verbs { Verbs }
import ./limits { Removal }
import ./problems { refused }
import ./repair { Package }
import ./staging { Plan }
import ./state { State, database }
import ./walls { StoneView, stone_view }
import ./weeks

pub fn add_routes(edit router: http.Router<Text>) {
  router.read("GET /packages/:id/cutting-list", show_cutting_list)
  router.read("GET /packages/:id/cutting-list.csv", download_cutting_list)
  router.with(http.Options { cpu: 5s }, group => {
    group.read("GET /packages/:id/stage-sheets", show_stage_sheets)
  })
}

fn approved_package(state: State, id: Str) -> Package {
  claim if succeeds { result.is_approved() }

  package = error.found(state.packages.get(id))
  package.check_is_approved() catch obstacle { fail refused(obstacle) }
  package
}

data Cut {
  stone: Text,
  length_mm: Int,
  height_mm: Int,
  depth_mm: Int,
  structural: Bool,
  needed_by: Date,
}

Cut is Json, csv.Csv

fn cut_for(removal: Removal) -> Cut {
  Cut {
    stone: removal.id().mark(),
    length_mm: removal.stone.length_mm,
    height_mm: removal.stone.height_mm,
    depth_mm: removal.stone.depth_mm,
    structural: removal.stone.is_structural,
    needed_by: weeks.monday(removal.week),
  }
}

// The stones that are needed first come first.
fn cutting_list(plan: Plan) -> List<Cut> {
  claim result.size == plan.removals.size
  claim every removal in plan.removals { result.has(cut_for(removal)) }

  plan.removals.map(cut_for).sorted_by(cut => cut.needed_by)
}

fn withdrawn_marks(package: Package) -> List<Text> {
  package.withdrawals.map(withdrawal => withdrawal.stone.mark())
}

data CuttingList is Json { title: Text, revision: Int, withdrawn: List<Text>, stones: List<Cut> }

fn show_cutting_list(_: SignedIn<Text>, request: Request, id: Str) -> CuttingList {
  database.read(request, state => {
    package = approved_package(state, id)
    CuttingList {
      title: package.upload.title,
      revision: package.revision,
      withdrawn: withdrawn_marks(package),
      stones: cutting_list(package.plan),
    }
  })
}

fn download_cutting_list(_: SignedIn<Text>, request: Request, id: Str) -> Response {
  database.read(request, state => {
    var sheet = csv.Writer.for_people(',')
    sheet.write_header<Cut>()
    for cut in cutting_list(approved_package(state, id).plan) {
      sheet.write_record(cut) catch _ { panic("a Cut fits its own header") }
    }

    sheets.download("cutting-list.csv", sheet)
  })
}

data Task is Json { stone: format.Flat<StoneView>, notes: List<Text>, cured_on: Date }
data StageSheet is Json { stage: Int, first_day: Date, last_day: Date, stones: List<Task> }

data StageSheets is Json {
  title: Text,
  revision: Int,
  withdrawn: List<Text>,
  stages: List<StageSheet>,
}

fn show_stage_sheets(_: SignedIn<Text>, request: Request, id: Str) -> StageSheets {
  database.read(request, state => {
    package = approved_package(state, id)
    notes = Map.of(package.upload.survey.listings, listing => (listing.stone, listing.notes))
    stage_weeks = package.stage_weeks()
    var stages = List<StageSheet>()
    for stage in package.plan.stages() {
      stages.push(StageSheet {
        stage: stage_weeks.count(week => week <= stage.week),
        first_day: weeks.monday(stage.week),
        last_day: weeks.sunday(stage.week),
        stones: stage.removals.map(removal => task_for(state, removal, notes[removal.id()])),
      })
    }

    StageSheets {
      title: package.upload.title,
      revision: package.revision,
      withdrawn: withdrawn_marks(package),
      stages,
    }
  })
}

fn task_for(state: State, removal: Removal, notes: List<Text>) -> Task {
  stone = state.walls.read(removal.wall, wall => stone_view(removal.wall, wall, removal.stone))
    else panic("a wall is never removed")
  Task { stone: format.Flat(stone), notes, cured_on: removal.cured_on() }
}
