fn batches(listed: [(Int, Day)]) -> List<Batch> {
  listed.map(((count, use_by)) => Batch { count, use_by })
}

test "packs come off the first batch of their date, and only a batch that they empty goes" {
  van = batches([(2, 6), (0, 5), (3, 5), (1, 4), (5, 5)])
  loaded = [4, 5, 5, 5, 5].map(day => Pack { use_by: day })
  expect left_after_loading(van, loaded) == batches([(2, 6), (0, 5), (4, 5)])
}
