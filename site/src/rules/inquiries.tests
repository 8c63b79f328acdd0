import ../testing/sketch { asks, picture, sketch }

fn verdict(rows: [Str], from: Int, to: Int) -> Verdict {
  judge(sketch(rows), Minimums {}, asks("n", from, to))
}

fn outcome(rows: [Str], from: Int, to: Int) -> List<Text> {
  :fits(shuffle) = verdict(rows, from, to) else return []
  after = admit(sketch(rows), asks("n", from, to), shuffle) else return []
  picture(after, rows.size, rows[0].size)
}

test "nobody is moved if a room is free already" {
  expect verdict(["aa..", "...."], 0, 4) == :fits(Shuffle { room: :clover, moves: [] })
}

test "the guest who didn't choose a room is the one to move" {
  expect outcome(["AA..", "..bb"], 0, 4) == ["AAbb", "nnnn"]
  expect outcome(["aa..", "..BB"], 0, 4) == ["nnnn", "aaBB"]
}

test "a move can set off others, beyond the nights that were asked for" {
  expect outcome(["AA...ccc.", "...bbb.dd"], 0, 4) == ["AA.bbb.dd", "nnnn.ccc."]
}

test "each kind of refusal is told apart" {
  expect verdict(["...."], 0, 1) == :too_short(2)
  expect verdict(["aa..", ".b#.", "####", "####", "...."], 0, 4) == :full([11])
  expect verdict(["AA...c", "...BB."], 0, 6) is :held_by([_])
  expect verdict(["##..", "..##"], 0, 4) == :cut_by_closures
}

test "every guest who would have to give up a chosen room is named, and nobody else" {
  // Either A and B move to Clover, or C, D and E all move to Fern.
  expect verdict(["AABB......", "....CCDDEE"], 0, 10) == :held_by([0, 1])

  // Here b has to move as well, but never chose Fern.
  expect verdict(["AAbbCC......", "......DDEEFF"], 0, 12) == :held_by([0, 2])
}

test "every full night is listed, up to the first and the last" {
  expect verdict(["aa.bb", "#cc.#"], 0, 5) == :full([10, 11, 14])
}

test "each verdict is listed under its own outcome" {
  expect verdict(["...."], 0, 4).outcome() == :free
  expect verdict(["AA..", "..bb"], 0, 4).outcome() == :shuffle
  expect verdict(["AA...ccc.", "...bbb.dd"], 0, 4).outcome() == :shuffle
  expect verdict(["AA..", "..BB"], 0, 4).outcome() == :blocked
  expect verdict(["##..", "..##"], 0, 4).outcome() == :blocked
  expect verdict(["...."], 0, 1).outcome() == :short
  expect verdict(["aa.."], 0, 4).outcome() == :full
}
