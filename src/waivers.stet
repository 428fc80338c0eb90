// Finds the latest waiver for a file or the header, and says whether it still holds.
import time { Date }
import ./terms { Terms }
import ./waiver_file { Waiver }

pub type Waivers {
  pub readonly all: List<Waiver>,  // from the oldest to the latest
  pub readonly today: Date,
  latest_by_path: Map<Text, Size>,
}

// `waiver` is a position in `all`. An audit holds no more of a waiver than this, so its name,
// reason and date can't reach the notice.
pub data Standing { waiver: Size, is_expired: Bool, has_changed_terms: Bool }

pub fn Standing.holds(self) -> Bool { not @is_expired and not @has_changed_terms }

pub fn Waivers.new(take all: List<Waiver>, today: Date) -> Waivers {
  var latest_by_path = Map<Text, Size>()
  for at, waiver in all {
    :files(files) = waiver.grant.scope else continue
    for path in files.paths { latest_by_path[path] = at }
  }

  Waivers { all, today, latest_by_path }
}

pub fn Waivers.latest(self, path: Text) -> Size? { @latest_by_path.get(path) }

pub fn Waivers.latest_for_header(self) -> Size? {
  @all.find_last_where(waiver => waiver.grant.scope is :header)
}

// `now` is none for an uncovered file.
pub fn Waivers.standing(self, waiver: Size, now: Terms?) -> Standing {
  given = @all[waiver]
  Standing {
    waiver,
    is_expired: @today > given.grant.until,
    has_changed_terms: not (now is some(terms) and given.terms.is_same(terms)),
  }
}
