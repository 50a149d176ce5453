fn spend(edit pupil: Pupil, goal: Width, seconds: u16) {
  for _ in 0..Int(seconds) * 50 { pupil.adjust(goal, 20) }
}

test "a fresh eye takes exactly half an hour to open" {
  var pupil = Pupil()
  spend(edit pupil, widest, 1799)
  expect pupil.width == widest - 1000
  spend(edit pupil, widest, 1)
  expect pupil.width == widest
}

test "the lamp undoes half an hour in about twelve seconds" {
  var pupil = Pupil()
  spend(edit pupil, widest, 1800)
  spend(edit pupil, narrowest, 10)
  expect pupil.width > narrowest
  spend(edit pupil, narrowest, 2)
  expect pupil.width == narrowest and pupil.deepest == widest
}

test "the eye hurries back to where it has been, and goes on slowly from there" {
  var pupil = Pupil()
  spend(edit pupil, widest, 600)
  spend(edit pupil, narrowest, 12)
  spend(edit pupil, widest, 30)
  expect 600_000 < pupil.width < 615_000
}

test "a steady glow holds the pupil still" {
  var pupil = Pupil()
  spend(edit pupil, 5000, 60)
  expect pupil.width == 5000 and pupil.deepest == 5000
}

test "the way back to the oldest painting takes under a minute" {
  var pupil = Pupil()
  spend(edit pupil, widest, 1800)
  spend(edit pupil, narrowest, 12)
  spend(edit pupil, widest, 59)
  expect pupil.width == widest
}

// The widths are those of a watched tab, to within a second's darkness, which is 32 years at most.
test "one long wait tightens and recalls at the pace of a watched tab" {
  var pupil = Pupil()
  pupil.adjust(widest, 1_000_000 * half_hour)
  for (seconds, width) in [(4, 1_000_000), (4, 200_000), (2, 18_416), (10, 0)] {
    pupil.adjust(narrowest, seconds * 1000)
    expect (pupil.width - width).abs() < 1000
  }

  for (seconds, width) in [(4, 24_096), (6, 155_984), (20, 955_984), (20, 1_755_984)] {
    pupil.adjust(widest, seconds * 1000)
    expect (pupil.width - width).abs() < 1000
  }
}
