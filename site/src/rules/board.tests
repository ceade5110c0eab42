import ./helpers { complete, episode_with }

test "a day's count fills the oldest episode first, and skips one with nothing ready" {
  episodes = [
    complete(50),
    episode_with(60, flats: 6),
    episode_with(60),
    episode_with(60, flats: 30),
  ]
  expect oldest_first(episodes, :shading, 15)
    == [Share { index: 1, count: 6 }, Share { index: 3, count: 9 }]
  expect oldest_first(episodes, :effects, 15).is_empty()
}
