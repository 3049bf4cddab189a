test "setbacks are counted from the last gain" {
  var progress = Progress(0)
  for cells in [5, 5, 4] { progress.add_setback(cells, 10) }
  expect progress.setbacks == 3

  progress.add_setback(6, 20)
  expect progress.setbacks == 1
}

test "a search stalls after twice the effort that its gains took, and a later start waits longer" {
  (started_at, patience) = each((0, 200), (8000, 1200))
  var progress = Progress(started_at)
  progress.add_setback(5, started_at + 100)
  progress.add_setback(5, started_at + 150)
  expect not progress.has_stalled(started_at + 100 + patience)
  expect progress.has_stalled(started_at + 101 + patience)
}
