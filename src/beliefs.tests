const typical = Beta { kept: 75.0, lost: 25.0 }

test "once an episode has collapsed, its pattern counts for 2 readers, with the same share" {
  expect of_episode(Tally { lost: 9, waiting: 500 }, typical) == Beta { kept: 75.0, lost: 34.0 }
  expect of_episode(Tally { lost: 10 }, typical) == Beta { kept: 1.5, lost: 10.5 }
}

test "an episode that keeps exactly half of the typical share hasn't collapsed" {
  expect of_episode(Tally { continued: 30, lost: 50, waiting: 500 }, typical).strength() == 180.0
  expect of_episode(Tally { continued: 30, lost: 51 }, typical).strength() == 83.0
}
