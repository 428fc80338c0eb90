// Pairs each text that a stanza has gained with the earlier one that it's best shown against.
import ./license_keys { LicenseKey }
import ./terms { Terms, Wording }
import ./wording_rules { has_words }

// One or more texts under the same license.
pub type Passage = List<Frozen<Wording>>

// Either side may be empty, but not both.
pub data Edit {
  removed: Passage,
  added: Passage,
  is_new: Bool = false,  // it came with a change of license, and replaces nothing
}

// A stanza's own text is kept apart from those that it shares, so that an edit of a shared one is
// the same edit for every stanza.
data Slot { license_key: LicenseKey, is_own: Bool }

// The files had a text with these words before, or one of the edits adds it.
spec fn is_seen(words: Text, before: Terms?, all: [Edit]) -> Bool {
  (before is some(terms) and has_words(terms.wordings, words))
    or any change in all { has_words(change.added, words) }
}

// `before` is none if the files had no terms to compare with.
pub fn edits(before: Terms?, now: Terms) -> List<Edit> {
  // Whatever else changed, no text that's new is left out.
  claim every found in now.wordings { is_seen(found.fingerprint.words, before, result) }

  earlier = before?.wordings else []
  earlier_words = Set.of(earlier.map(found => found.fingerprint.words[..]))
  is_relicensed = before?.license_key != now.license_key
  lost = before.map(terms => passages_not_in(now.wordings, terms)) else Map()
  gained = passages_not_in(earlier, now)
  spare = lost.filter((slot, _) => not gained.has(slot))

  var all = List<Edit>(), replaced = Set<Slot>()
  for slot, added in gained {
    invariant every done, passage in gained {
      _rest.has(done) or every found in passage { is_seen(found.fingerprint.words, before, all) }
    }

    came_with_license = is_relicensed and not has_text_for(earlier, slot.license_key)
    if came_with_license and added.all(found => earlier_words.has(found.fingerprint.words)) {
      continue
    }

    if lost.get(slot) is some(removed) {
      all.push(Edit { removed, added })
    } else if most_alike(spare, added) is some(other) {
      all.push(Edit { removed: spare[other], added })
      replaced.add(other)
    } else {
      all.push(Edit { removed: [], added, is_new: came_with_license })
    }
  }

  for slot, removed in spare {
    invariant every found in now.wordings { is_seen(found.fingerprint.words, before, all) }

    went_with_license = is_relicensed and not has_text_for(now.wordings, slot.license_key)
    if not went_with_license and not replaced.has(slot) { all.push(Edit { removed, added: [] }) }
  }

  all
}

fn passages_not_in(others: [Frozen<Wording>], terms: Terms) -> Map<Slot, Passage> {
  claim every found in terms.wordings {
    has_words(others, found.fingerprint.words)
      or any _, passage in result { has_words(passage, found.fingerprint.words) }
  }

  theirs = Set.of(others.map(found => found.fingerprint.sort_key()))
  rest = terms.wordings.filter(found => not theirs.has(found.fingerprint.sort_key()))
  passages = rest.group_by(found => slot_of(found.value, terms))
  prove every found in rest {
    passages.get(slot_of(found.value, terms)) is some(passage)
      and has_words(passage, found.fingerprint.words)
  }

  passages
}

fn slot_of(wording: Wording, terms: Terms) -> Slot {
  Slot { license_key: wording.license_key, is_own: wording.text == terms.text }
}

fn has_text_for(wordings: [Frozen<Wording>], license_key: LicenseKey) -> Bool {
  wordings.any(found => found.license_key == license_key)
}

// An unrelated text is nothing to compare with: the two would be shown as one jumble, and again for
// each stanza that had a text of its own. Nor is the same text, which would show no change.
fn most_alike(lost: Map<Slot, Passage>, added: Passage) -> Slot? {
  ours = opening_words(added)
  var best: Slot? = none, most_shared = 0
  for slot, removed in lost {
    theirs = opening_words(removed)
    shared = ours.intersection(theirs).size
    is_alike = 2 * shared >= min(ours.size, theirs.size)
    if is_alike and shared > most_shared and words_in(removed) != words_in(added) {
      best = slot
      most_shared = shared
    }
  }

  best
}

// This is enough to tell licenses apart, and takes no longer for a long one.
const opening_bytes = 500

fn opening_words(passage: Passage) -> Set<Str> {
  Set.of(passage[0].fingerprint.words.first_bytes(opening_bytes).words().list())
}

pub fn words_in(passage: Passage) -> Text {
  passage.map(found => found.fingerprint.words[..]).join(" ")
}

pub fn Edit.wording(self) -> read Wording { (@added.first() else @removed[0]).value }
