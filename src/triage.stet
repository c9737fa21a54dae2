// Checks the groups against the list of known crashes.

import ./groups { Group }
import ./known { Entry, Known, Status }
import ./tally { Spread, Tally }

// In the report's order.
pub table Verdict | needs_attention: Bool {
  back            | true
  new             | true
  worse           | true
  unsure          | false
  known           | false
}

// `status` is none for a group that isn't listed.
fn verdict_for(status: Status?, is_complete: Bool, count: Int) -> Verdict {
  match status {
    none => if is_complete { :new } else { :unsure }
    some(:fixed) => :back
    some(:open) => :known
    some(:at_most(times)) => if count > times { :worse } else { :known }
  }
}

pub data Judged { group: read Group, verdict: Verdict, entry: read Entry?, spread: Spread }

fn judge(group: Group, take spread: Spread, known: Known) -> Judged {
  entry: read Entry? = known.get(group.fingerprint)
  verdict = verdict_for(entry?.status, group.is_complete, group.count())
  Judged { group, verdict, entry, spread }
}

pub data NotSeen { fingerprint: u64, entry: read Entry }

// Both lists are in the report's order.
pub data Triage { judged: List<Judged>, not_seen: List<NotSeen> }

// Groups that tie keep the order that they have in `ranked`.
pub fn check(ranked: [Group], sources: Tally, known: Known) -> Triage {
  // Every group appears once, as it was.
  claim is_permutation(result.judged.map(judged => judged.group), ranked)

  // A group only passes as known by an entry for its own fingerprint, which allows for its count.
  claim every judged in result.judged {
    if judged.verdict == :known {
      known.get(judged.group.fingerprint) is some(entry)
        and (entry.status is :open
          or (entry.status is :at_most(times) and judged.group.total() <= times))
    }
  }

  // A whole crash that isn't listed, or any that was fixed or is over its number, needs attention.
  claim every judged in result.judged {
    judged.verdict.needs_attention
      == if known.get(judged.group.fingerprint) is some(entry) {
        entry.status is :fixed or (entry.status is :at_most(times) and judged.group.total() > times)
      } else {
        judged.group.is_complete
      }
  }

  // Each count that's shown for a source is the one for that group.
  claim every judged in result.judged {
    every share in judged.spread.busiest {
      share.count == sources.count(judged.group.key(), share.source)
    }
  }

  var spreads = sources.spreads(), judged = List<Judged>()
  for group in ranked {
    spread = spreads.swap_remove(group.key()) else panic("every trace has a source")
    judged.push(judge(group, spread, known))
  }

  judged.sort_by(one => (Int(one.verdict), -one.spread.source_count))
  Triage { judged, not_seen: not_seen(ranked, known) }
}

fn not_seen(ranked: [Group], known: Known) -> List<NotSeen> {
  seen = Set.of(ranked.map(group => group.fingerprint))
  var missing = List<NotSeen>()
  for fingerprint, entry in known {
    if entry.status != :fixed and not seen.has(fingerprint) {
      missing.push(NotSeen { fingerprint, entry })
    }
  }

  missing
}

pub fn Triage.needs_attention(self) -> Bool {
  claim result == any one in @judged { one.verdict is :back | :new | :worse }

  @judged.any(one => one.verdict.needs_attention)
}
