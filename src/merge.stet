// Whether the two ends of a tunnel agree, going by the last report of each.
import json { Json }

pub type Generation = Int where it >= 0
pub type Event = established | rekeyed | draining | closed

// `generation` is always the end's newest key, even while it drains the one before.
pub data Report is Json { event: Event, generation: Generation }

// The generations that an end has in use, which are consecutive.
data Keys { oldest: Int, newest: Generation }

fn keys_in_use(end: Report?) -> Keys? {
  Report { event, generation } = try end
  match event {
    :established => Keys { oldest: generation, newest: generation }
    :rekeyed | :draining => Keys { oldest: generation - 1, newest: generation }
    :closed => none
  }
}

// An end is none until it has reported.
pub fn ends_agree(a: Report?, b: Report?) -> Bool {
  claim result
    == ((not is_up(a) and not is_up(b)) or (share_a_key(a, b) and at_most_one_apart(a, b)))

  // The harm: an end that's sending to a peer that has gone is never overlooked.
  claim if is_up(a) != is_up(b) { not result }

  match (keys_in_use(a), keys_in_use(b)) {
    (none, none) => true
    // Neither end has more than two keys, so an overlap also keeps them within one generation.
    (some(x), some(y)) => {
      overlaps = x.oldest <= y.newest and y.oldest <= x.newest
      spec common = min(x.newest, y.newest)
      prove if overlaps { has_key(a, common) and has_key(b, common) }
      overlaps
    }
    else => false
  }
}

// The harm: a rekey is no disagreement at any of its stages, whichever end goes first.
pub proof fn a_rekey_agrees(behind: Report, ahead: Report) {
  require behind.event is not :closed and ahead.event is :rekeyed | :draining
  require ahead.generation == behind.generation + 1 or ahead.generation == behind.generation
  claim ends_agree(behind, ahead) and ends_agree(ahead, behind)
}

// ## The spec's words, kept apart from the code that they check

spec fn is_up(end: Report?) -> Bool { end is some(report) and report.event is not :closed }

spec fn has_key(end: Report?, generation: Int) -> Bool {
  report = end else return false
  is_rekeying = report.event is :rekeyed | :draining
  is_up(end)
    and (generation == report.generation or (is_rekeying and generation == report.generation - 1))
}

spec fn share_a_key(a: Report?, b: Report?) -> Bool {
  any generation: Int { has_key(a, generation) and has_key(b, generation) }
}

spec fn at_most_one_apart(a: Report?, b: Report?) -> Bool {
  a is some(x) and b is some(y) and -1 <= x.generation - y.generation <= 1
}
