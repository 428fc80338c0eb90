// How a file's terms compare with those in the last accepted release.
import ./audit { Release }
import ./license_keys { LicenseKey }
import ./terms { Digest, Terms }

// Where a file stood in the accepted release. A stanza is an index into that release's document.
pub type Past = absent | present(stanza: Size?)

pub type Change =
  | unchanged
  | changed(before: Size?)  // its stanza in the accepted release, if it had one
  | added                   // a new file that brings no new terms
  | added_on_new_terms

pub fn Change.needs_review(self) -> Bool { self is :changed(_) | :added_on_new_terms }

// The accepted release, indexed for comparison.
pub type Baseline {
  pub readonly release: Release,
  paths: Set<Text>,

  // The stanzas that governed a file. Nobody has accepted the terms of any other.
  in_use: Map<Digest, List<Size>>,

  // The first of them for each license, and for each license with its wordings.
  first_by_license: Map<LicenseKey, Size>,
  first_by_wording: Map<(LicenseKey, List<u64>), Size>,
}
  claim every path: Text { @paths.has(path) == @release.paths.has(path) }
  claim every _, stanzas in @in_use {
    every index in stanzas {
      any path in @release.paths { @release.document.governor(path) == index }
    }
  }
  claim every path in @release.paths {
    if @release.document.governor(path) is some(index)
        and @release.document.stanzas.get(index) is some(terms) {
      any digest, stanzas in @in_use { digest.is_of(terms) and stanzas.has(index) }
    }
  }

pub fn Baseline.new(take release: Release) -> Baseline {
  claim identical(result.release, old release)

  governors = Set.of(release.paths.filter_map(path => release.document.governor(path))).keys()
  prove every index in governors {
    any path in release.paths { release.document.governor(path) == index }
  }

  var in_use = Map<Digest, List<Size>>()
  var first_by_license = Map<LicenseKey, Size>()
  var first_by_wording = Map<(LicenseKey, List<u64>), Size>()
  for done, index in governors {
    invariant every _, stanzas in in_use {
      every known in stanzas { governors.has(known) }
    }

    invariant every known in governors[..done] {
      known < release.document.stanzas.size and any digest, stanzas in in_use {
        digest.is_of(release.document.stanzas[known]) and stanzas.has(known)
      }
    }

    digest = release.document.stanzas[index].digest()
    in_use.get_or_insert(digest, []).push(index)
    _ = first_by_license.get_or_insert(digest.license_key, index)
    _ = first_by_wording.get_or_insert((digest.license_key, digest.checksums), index)
  }

  Baseline { paths: Set.of(release.paths), in_use, first_by_license, first_by_wording, release }
}

pub fn Baseline.terms(self, stanza: Size) -> read Terms { @release.document.stanzas[stanza] }

pub fn Baseline.past(self, path: Text) -> Past {
  claim never panics
  claim terminates
  claim result
    == if @release.paths.has(path) {
      Past.present(@release.document.governor(path))
    } else {
      Past.absent
    }

  if @paths.has(path) { :present(@release.document.governor(path)) } else { :absent }
}

// `now` is none for an uncovered file.
pub fn Baseline.change(self, past: Past, now: Terms?) -> Change {
  // A covered file that was there before is flagged, unless it had the same terms then.
  claim if past is :present(stanza) and now is some(terms) {
    match stanza {
      none => result.needs_review()
      some(before) => before < @release.document.stanzas.size
        and result.needs_review() == not @release.document.stanzas[before].agrees_with(terms)
    }
  }

  // A new one is flagged, unless some accepted file had its terms.
  claim if past is :absent and now is some(terms) {
    result.needs_review() == not any path in @release.paths { @release.gave(path, terms) }
  }

  match (past, now) {
    (:present(none), none) => :unchanged
    (:present(some(before)), some(terms)) if @terms(before).is_same(terms) => :unchanged
    (:present(before), _) => :changed(before)
    (:absent, none) => :added
    (:absent, some(terms)) if @has_terms(terms) => :added
    (:absent, some(_)) => :added_on_new_terms
  }
}

fn Baseline.has_terms(self, terms: Terms) -> Bool {
  claim result == any path in @release.paths { @release.gave(path, terms) }

  @in_use.get(terms.digest()) is some(alike) and alike.any(known => @terms(known).is_same(terms))
}

// The accepted stanza that new terms are best explained against: one with the same license, and if
// possible the same wording.
pub fn Baseline.nearest_stanza(self, terms: Terms) -> Size? {
  Digest { license_key, checksums, .. } = terms.digest()
  @first_by_wording.get((license_key, checksums)) else @first_by_license.get(terms.license_key)
}

// For each of the stanzas, the first accepted one that has the same terms, in use or not.
pub fn Baseline.twins(self, stanzas: [Terms]) -> List<Size?> {
  claim result.size == stanzas.size
  claim every at, terms in stanzas {
    if result[at] is some(twin) {
      @release.document.stanzas.get(twin) is some(known) and known.agrees_with(terms)
    }
  }

  var by_digest = Map<Digest, List<Size>>()
  for at, known in @release.document.stanzas {
    by_digest.get_or_insert(known.digest(), []).push(at)
  }

  stanzas.map(terms => by_digest.get(terms.digest())?.first_where(at => @terms(at).is_same(terms)))
}

pub fn Baseline.new_paths(self, release: Release) -> List<Text> {
  claim every path in release.paths { result.has(path) == not @release.paths.has(path) }

  release.paths.filter(path => not @paths.has(path))
}

pub fn Baseline.removed_paths(self, release: Release) -> List<Text> {
  kept = Set.of(release.paths)
  @release.paths.filter(path => not kept.has(path))
}
