// What clients are sent about a package.
import format
import json { Json }
import time { Date }
import ./limits { Limits }
import ./repair { Move, Package, Signature }
import ./survey { Listing, Reason }
import ./weeks

data Signed is Json { by: Text, at: Moment }

fn signed(signature: Signature) -> Signed { Signed { by: signature.name, at: signature.at } }

pub data Summary is Json {
  id: Text,
  title: Text,
  revision: Int,
  uploaded: Signed,
  approved: Signed?,
  accepted_stones: Int,
  refused_stones: Int,
  stones_to_approve: Int,
}

pub fn summary(id: Str, package: Package) -> Summary {
  Summary {
    id,
    title: package.upload.title,
    revision: package.revision,
    uploaded: signed(package.upload.by),
    approved: package.approval.map(signed),
    accepted_stones: package.plan.removals.size,
    refused_stones: package.refusals.size,
    stones_to_approve: package.unsigned().size,
  }
}

data Moved is Json { stone: Text, from: Date, to: Date }
pub data Moves is Json { summary: format.Flat<Summary>, moved: List<Moved> }

pub fn Summary.with_moves(self, moves: [Move]) -> Moves {
  moved = moves.map(move => Moved {
    stone: move.was.id().mark(),
    from: weeks.monday(move.was.week),
    to: weeks.monday(move.now.week),
  })

  Moves { summary: format.Flat(self), moved }
}

data LatestMove is Json { by: Text, at: Moment, from: Date }

data Accepted is Json {
  stone: Text,
  entries: List<Int>,
  notes: List<Text>,
  week_of: Date,
  structural: Bool,
  approved: Signed?,
  postponed: LatestMove?,
  reinstated: Signed?,
}

data Refused is Json {
  stone: Text,
  entries: List<Int>,
  notes: List<Text>,
  reason: Reason,
  withdrawn: Signed?,
}

pub data Details is Json {
  summary: format.Flat<Summary>,
  limits: Limits,
  accepted: List<Accepted>,
  refused: List<Refused>,
}

pub fn details(id: Str, package: Package) -> Details {
  listings = Map.of(package.upload.survey.listings, listing => (listing.stone, listing))
  accepted = package.plan.removals.sorted_by(removal => removal.week).map(removal => {
    Listing { stone, entries, notes } = listings[removal.id()]
    Accepted {
      stone: stone.mark(),
      entries,
      notes,
      week_of: weeks.monday(removal.week),
      structural: removal.stone.is_structural,
      approved: package.sign_offs.get(stone).map(signed),
      postponed: package.postponed.get(stone).map(move => {
        LatestMove { by: move.by.name, at: move.by.at, from: weeks.monday(move.from) }
      }),
      reinstated: package.reinstated.get(stone).map(signed),
    }
  })

  withdrawn = Map.of(package.withdrawals, withdrawal => (withdrawal.stone, signed(withdrawal.by)))
  refused = package.refusals.map(refusal => {
    Listing { stone, entries, notes } = listings[refusal.stone]
    Refused {
      stone: stone.mark(),
      entries,
      notes,
      reason: refusal.reason,
      withdrawn: withdrawn.get(stone),
    }
  })

  Details {
    summary: format.Flat(summary(id, package)),
    limits: package.plan.limits,
    accepted,
    refused,
  }
}
