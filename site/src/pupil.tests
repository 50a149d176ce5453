fn spend(edit pupil: Pupil, goal: Width, seconds: u16) {
  for _ in 0..Int(seconds) * 50 { pupil.adjust(goal, 20) }
}

test "a fresh eye takes exactly half an hour to open" {
  var pupil = Pupil()
  spend(edit pupil, widest, 1799)
  expect pupil.width == widest - 1000
  spend(edit pupil, widest, 1)
  expect pupil.width == widest
}

test "the lamp undoes half an hour in about twelve seconds" {
  var pupil = Pupil()
  spend(edit pupil, widest, 1800)
  spend(edit pupil, narrowest, 10)
  expect pupil.width > narrowest
  spend(edit pupil, narrowest, 2)
  expect pupil.width == narrowest and pupil.remembered == widest
}

test "the eye hurries back to where it has been, and goes on slowly from there" {
  var pupil = Pupil()
  spend(edit pupil, widest, 600)
  spend(edit pupil, narrowest, 12)
  spend(edit pupil, widest, 30)
  expect 600_000 < pupil.width < 615_000
}

test "a steady glow holds the pupil still" {
  var pupil = Pupil()
  spend(edit pupil, 5000, 60)
  expect pupil.width == 5000 and pupil.remembered == 5000
}

test "the way back to the oldest painting takes under a minute" {
  var pupil = Pupil()
  spend(edit pupil, widest, 1800)
  spend(edit pupil, narrowest, 12)
  spend(edit pupil, widest, 59)
  expect pupil.width == widest
}
