import ./fixtures { complete, episode_with, sent_back }

test "a day's count fills the oldest episode first, and skips one with nothing ready" {
  episodes = [
    complete(50),
    episode_with(60, flats: 6),
    episode_with(60),
    episode_with(60, flats: 30),
  ]
  expect oldest_first(ready_by_episode(episodes, :shading), 15)
    == [Share { index: 1, count: 6 }, Share { index: 3, count: 9 }]
  expect oldest_first(ready_by_episode(episodes, :effects), 15).is_empty()
}

test "a refusal names the episode, and how many panels it does have" {
  var episodes: List<Episode> = [episode_with(60, flats: 20, shading: 8, effects: 3)]
  expect apply(edit episodes, :finished(0, :shading, 13)) fails :too_few_ready(0, :shading, 12)
  expect apply(edit episodes, sent_back(0, 6, :flats, :shading)) fails :too_few_to_send_back(
    0,
    :shading,
    5,
  )
  expect apply(edit episodes, sent_back(1, 1, :flats, :flats)) fails :no_line_art(1)
  expect apply(edit episodes, :line_art(0, complete(50))) fails :line_art_out_of_order(0)
}
