test "the counts line gives each side's own bytes and state" {
  (is_over, unfinished) = each((false, "sending"), (true, "broken"))
  states: [(FlowState, Str); 3] = [
    (:sending, unfinished),
    (:finished, "finished"),
    (:broken, "broken"),
  ]
  (opener_state, opener) = states[each(0..3)]
  (joiner_state, joiner) = states[each(0..3)]
  counts = Counts {
    from_opener: Flow { bytes: 5_000_000_001, state: opener_state },
    from_joiner: Flow { bytes: 7, state: joiner_state },
    is_over,
  }

  expect counts_line(counts) == "counts opener 5000000001 {opener} joiner 7 {joiner}\n"
}
