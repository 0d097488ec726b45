import ./rows { MealsOrNone }

fn covered(asked: [MealsOrNone], available: Size) -> List<Int> {
  share_out(asked.map(it => Request { asked: it }), available).map(it => Int(it.covered))
}

test "everyone gets one before anyone gets two, and a short round goes down the line" {
  expect covered([4, 1, 0, 3], 2) == [1, 1, 0, 0]
  expect covered([4, 1, 0, 3], 4) == [2, 1, 0, 1]
  expect covered([4, 1, 0, 3], 7) == [3, 1, 0, 3]
  expect covered([4, 1, 0, 3], 99) == [4, 1, 0, 3]
  expect covered([4, 1], 0) == [0, 0] and covered([], 3).is_empty()
}

test "it's the same as going round the line with a tray" (asked: List<MealsOrNone>, available: u8) {
  var expected = List.filled(asked.size, 0), on_tray = Int(available)
  for round in 1..=30 {
    for i, wanted in asked {
      if wanted < round or on_tray == 0 { continue }
      expected[i] += 1
      on_tray -= 1
    }
  }

  expect covered(asked, available) == expected
}

test "a late gift carries on where the first ones ran out" (
  asked: List<MealsOrNone>,
  early: u8,
  late: u8,
) {
  line = asked.map(it => Request { asked: it })
  expect share_out(share_out(line, early), late) == share_out(line, Int(early) + late)
}

test "gifts are emptied from the oldest" {
  expect draw_oldest_first([2, 0, 3, 5], 4) == [2, 0, 2, 0]
  expect draw_oldest_first([2, 3], 9) == [2, 3]
  expect draw_oldest_first([], 1).is_empty()
}
