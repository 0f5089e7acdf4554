import ./merge { Event }

with settings.Given = settings.give(Grace { period: 60s })

fn second(n: Int) -> Moment { Moment.epoch() + 1s * n }

fn Watch.hear(edit self, side: Side, event: Event, generation: u8, at: Int) -> Bool {
  @apply(side, Report { event, generation }, second(at))
}

// Both ends were established on generation 5, and end A closed at second 100.
fn half_closed() -> Watch {
  var watch = Watch.new()
  for side in Side.all { _ = watch.hear(side, :established, 5, at: 0) }
  _ = watch.hear(:a, :closed, 5, at: 100)
  watch
}

test "the alert is raised once, as the grace period ends, and resolved once" {
  var watch = half_closed()
  expect not watch.raise_alert_if_due(second(160) - 1ms)
  expect watch.raise_alert_if_due(second(160))
  expect not watch.raise_alert_if_due(second(9_000))
  expect watch.hear(:b, :closed, 5, at: 9_001)
  expect not watch.hear(:b, :closed, 5, at: 9_002)
}

test "a disagreement that ends within the grace period is forgotten" {
  var watch = half_closed()
  expect not watch.hear(:a, :established, 5, at: 159)
  expect not watch.raise_alert_if_due(second(160))
}

test "a disagreement that changes its shape keeps its deadline" {
  var watch = half_closed()
  _ = watch.hear(:a, :established, 9, at: 150)
  expect watch.alert_time() == second(160)
}

test "a new disagreement gets a whole grace period" {
  var watch = half_closed()
  _ = watch.hear(:a, :established, 5, at: 150)
  _ = watch.hear(:a, :closed, 5, at: 155)
  expect watch.alert_time() == second(215)
}

test "lower generations change nothing, even when they rise among themselves" {
  var watch = half_closed()
  side = each(Side.all)
  for generation in [3, 4] {
    _ = watch.hear(side, each(Event.all), u8(generation), at: 110)
  }

  expect watch == half_closed()
}
