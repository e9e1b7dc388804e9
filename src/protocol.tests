test "the counts line gives each side's own bytes and state" {
  (opener_finished, joiner_finished) = (each(false, true), each(false, true))
  (is_over, unfinished) = each((false, "sending"), (true, "broken"))
  counts = Counts {
    from_opener: Flow { bytes: 5_000_000_001, is_finished: opener_finished },
    from_joiner: Flow { bytes: 7, is_finished: joiner_finished },
    is_over,
  }

  opener = if opener_finished { "finished" } else { unfinished }
  joiner = if joiner_finished { "finished" } else { unfinished }
  expect counts_line(counts) == "counts opener 5000000001 {opener} joiner 7 {joiner}\n"
}
