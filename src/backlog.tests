import random

test "bytes that are sent again are only counted once" {
  var backlog = Backlog.new(resumable_lookback)
  backlog.add("abcdefgh")
  backlog.mark_sent(6)
  backlog.restart_at(2)
  expect backlog.unsent() == "cdefgh".bytes
  backlog.mark_sent(1)
  expect backlog.passed_on == 6 and backlog.taken() == 8
}

test "a sender waits until its bytes are acknowledged, and not just sent" {
  var backlog = Backlog.new(resumable_lookback)
  backlog.add(List.filled(window, u8(0)))
  backlog.mark_sent(window)
  expect backlog.room() == 0
  backlog.acknowledge(window - 10)
  expect backlog.room() == 10
  backlog.restart_at(0)
  expect backlog.room() == 0
}

test "a mebibyte behind what's acknowledged is always kept, in at most two" {
  var rng = random.new(1), backlog = Backlog.new(resumable_lookback)
  bytes = rng.bytes(4_000_000)
  lag = each(0, 1, 700_000)
  while backlog.taken() < bytes.size {
    backlog.add(bytes[backlog.taken()..].first_items(backlog.room()))
    backlog.mark_sent(backlog.unsent().size)
    expect backlog.oldest <= max(backlog.acknowledged - 1_048_576, 0)
    expect backlog.kept.size <= 2 << 20
    backlog.acknowledge(lag)
  }

  backlog.restart_at(backlog.oldest)
  expect backlog.oldest > 0 and backlog.unsent() == bytes[backlog.oldest..]
}
