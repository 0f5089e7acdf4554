// How long the relay has been refusing one email. An outage between two refusals doesn't count,
// beyond the usual wait between tries.

pub data Refusals { last_at: Moment, outright_for: Duration = 0s }

const longest_wait = 5m

pub fn Refusals.and_another(self, now: Moment) -> Refusals {
  claim result.last_at == now
  claim if @last_at <= now and now <= @last_at + 5m {
    result.outright_for == @outright_for + (now - @last_at)
  }

  // The harm: however long the relay or the server was down, one refusal counts for little.
  claim result.outright_for <= @outright_for + 5m

  Refusals {
    last_at: now,
    outright_for: @outright_for + min(max(now - @last_at, 0s), longest_wait),
  }
}
