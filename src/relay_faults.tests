// What happens when the relay goes wrong at one step of SMTP. The grace period is a minute.
import server/scenarios { wait }
import ./fake_relay { Answer, FakeRelay, Quirk, Relay, Stage, news_for, with_relay }
import ./scenes { broken_tunnel, is_refused, only_ann_on_duty }

with scenarios, Relay = FakeRelay {}

test "a 530 before the recipient's address, or a refused login, is an outage" {
  (stage, code) = each(
    (Stage.greeting, 530),
    (Stage.hello, 530),
    (Stage.start_tls, 530),
    (Stage.login, 530),
    (Stage.login, 535),
    (Stage.sender, 530),
  )

  with_relay(pipelines: each(false, true), () => {
    admin = only_ann_on_duty().admin

    // A relay that wants a login says so again for each command that was sent with the first.
    later = [Stage.recipient, Stage.data].map(it => Quirk { stage: it, answer: :code(530) })
    Relay.set_quirks(later + [Quirk { stage, answer: :code(code) }])
    north = broken_tunnel(admin, "north")
    wait(1m)
    for _ in 0..6 {
      wait(5m)
      expect not is_refused(admin, north)
    }

    Relay.set_quirks([])
    wait(2m)
    expect news_for("ann") == ["ALERT"] and news_for("bo") == [] and news_for("admin") == []
  })
}
