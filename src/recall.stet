// Looks a release's idle patterns up among those that were idle in the accepted release.
import ./audit { Release }
import ./changes { Baseline }
import ./coverage { Entry }
import ./document { Document }
import ./idle_patterns { is_idle }

// Whether the accepted release had the pattern, idle. `stanza` is the accepted one to compare with.
pub type History = on_same_terms | on_other_terms(stanza: Size) | never_idle

pub data Recalled { entry: Entry, history: History }

// What a pattern is known by in either release. `twin` is the first accepted stanza that has its
// terms.
data Identity { pattern: Text, twin: Size }

// `identity` is none if no accepted stanza had the pattern's terms.
data Identified { entry: Entry, identity: Identity? }

// The accepted release had the pattern, idle, and on the same terms.
pub spec fn was_idle(entry: Entry, document: Document, accepted: Release) -> Bool {
  opaque

  any earlier in accepted.document.coverage.entries {
    earlier.pattern.text == entry.pattern.text
      and is_idle(earlier, accepted)
      and accepted.document.stanzas.get(earlier.stanza) is some(before)
      and document.stanzas.get(entry.stanza) is some(now)
      and before.agrees_with(now)
  }
}

// `idle` is from `document`, and `accepted_idle` from the accepted release. The order is kept.
pub fn histories(
  idle: [Entry],
  document: Document,
  accepted_idle: [Entry],
  accepted: Baseline,
) -> List<Recalled> {
  proved require every entry in accepted_idle {
    accepted.release.document.coverage.entries.has(entry) and is_idle(entry, accepted.release)
  }

  claim every entry in idle {
    any recalled in result { recalled.entry == entry }
  }

  claim every recalled in result {
    if recalled.history is :on_same_terms { was_idle(recalled.entry, document, accepted.release) }
  }

  before = identify(accepted_idle, accepted.release.document, accepted)
  now = identify(idle, document, accepted)
  seen = identities(before)
  var predecessors = Predecessors(before, now), all = List<Recalled>()
  prove every found in now {
    if found.identity is some(known) and seen.has(known) {
      was_idle(found.entry, document, accepted.release)
    }
  }

  for Identified { entry, identity } in now {
    invariant every recalled in all {
      if recalled.history is :on_same_terms { was_idle(recalled.entry, document, accepted.release) }
    }

    history: History = if identity is some(known) and seen.has(known) {
      :on_same_terms
    } else if predecessors.next(entry.pattern.text) is some(stanza) {
      :on_other_terms(stanza)
    } else {
      :never_idle
    }

    all.push(Recalled { entry, history })
  }

  all
}

fn identify(entries: [Entry], document: Document, accepted: Baseline) -> List<Identified> {
  claim every entry in entries {
    any found in result { found.entry == entry }
  }

  claim every found in result { entries.has(found.entry) }
  claim every found in result {
    if found.identity is some(identity) {
      identity.pattern == found.entry.pattern.text
        and accepted.release.document.stanzas.get(identity.twin) is some(known)
        and document.stanzas.get(found.entry.stanza) is some(terms)
        and known.agrees_with(terms)
    }
  }

  twins = accepted.twins(document.stanzas)
  entries.map(entry => Identified {
    entry,
    identity: twins[entry.stanza].map(twin => Identity { pattern: entry.pattern.text, twin }),
  })
}

fn identities(patterns: [Identified]) -> Set<Identity> {
  claim every identity: Identity {
    if result.has(identity) {
      any found in patterns { found.identity == identity }
    }
  }

  Set.of(patterns.filter_map(found => found.identity))
}

// The accepted stanzas that had each idle pattern. If there were several, those whose terms are
// gone are paired off in order with those whose terms are new, and any more are compared with the
// first.
type Predecessors { first: Map<Text, Size> = Map(), gone: Map<Text, Deque<Size>> = Map() }

fn Predecessors.new(before: [Identified], now: [Identified]) -> Predecessors {
  kept = identities(now)
  var found = Predecessors {}
  for Identified { entry, identity } in before {
    _ = found.first.get_or_insert(entry.pattern.text, entry.stanza)
    is_kept = identity is some(known) and kept.has(known)
    if not is_kept {
      found.gone.get_or_insert(entry.pattern.text, Deque()).push_back(entry.stanza)
    }
  }

  found
}

fn Predecessors.next(edit self, pattern: Text) -> Size? {
  @gone.get(pattern)?.pop_front() else @first.get(pattern)
}
