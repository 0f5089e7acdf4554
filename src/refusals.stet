// How long the relay has been refusing one email. An outage between two refusals doesn't count,
// beyond the usual wait between tries.

// An outright refusal says that the address or the text is bad. Any other may be about this email
// too, or about a sending limit or a setting.
pub type Refusal = outright | unclear

pub data Refusals { last_at: Moment, in_all: Duration = 0s, outright: Duration = 0s }

const longest_wait = 5m

pub fn Refusals.and_another(self, refusal: Refusal, now: Moment) -> Refusals {
  claim result.last_at == now
  claim if @last_at <= now and now <= @last_at + 5m { result.in_all == @in_all + (now - @last_at) }

  // The harm: however long the relay or the server was down, one refusal counts for little.
  claim result.in_all <= @in_all + 5m
  claim result.outright <= @outright + if refusal is :outright { 5m } else { 0s }

  waited = min(max(now - @last_at, 0s), longest_wait)
  outright = if refusal is :outright { @outright + waited } else { @outright }
  Refusals { last_at: now, in_all: @in_all + waited, outright }
}
