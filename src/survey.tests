import ./samples { entry, id_of, pier, stone_of }

test "repeated entries are merged, and keep each note once" {
  cracked = Entry { ..entry(1, 2), note: "cracked" }
  spalled = Entry { ..entry(1, 2), note: "spalled" }
  elsewhere = Entry { ..entry(1, 2), wall: "parapet" }
  expect merge([cracked, entry(2, 1), spalled, elsewhere, cracked, entry(1, 2)]).listings == [
    Listing { stone: id_of(1, 2), entries: [1, 3, 5, 6], notes: ["cracked", "spalled"] },
    Listing { stone: id_of(2, 1), entries: [2] },
    Listing { stone: elsewhere.stone(), entries: [4] },
  ]
}

test "each stone is accepted, or refused with its reason" {
  var walls: Walls = store.Table()
  walls.put("pier", pier())
  elsewhere = Entry { ..entry(1, 2), wall: "parapet" }
  survey = merge([entry(1, 1), elsewhere, entry(1, 5), entry(0, 1), entry(2, 2), entry(1, 1)])
  checked = survey.check(walls, Map.of_pairs([(id_of(2, 2), Reason.already_booked)]))
  expect checked.accepted == [WallStone { wall: "pier", stone: stone_of(pier(), 1, 1) }]
  expect checked.refusals == [
    Refusal { stone: elsewhere.stone(), reason: :unknown_wall },
    Refusal { stone: id_of(1, 5), reason: :unknown_stone },
    Refusal { stone: id_of(0, 1), reason: :unknown_stone },
    Refusal { stone: id_of(2, 2), reason: :already_booked },
  ]
}
