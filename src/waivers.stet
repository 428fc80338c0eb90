// Finds the latest waiver for a file or the header, and says whether it still holds.
import time { Date }
import ./terms { Terms }
import ./waiver_file { Waiver }

pub type Waivers {
  pub readonly all: List<Waiver>,  // from the oldest to the latest
  pub readonly today: Date,
  latest_by_path: Map<Text, Size>,
}
  claim every path: Text { @latest_by_path.get(path) == latest_in(@all, path) }

// The position of the last waiver that names this very path.
pub spec fn latest_in(waivers: [Waiver], path: Text) -> Size? {
  waivers.find_last_where(waiver => waiver.grant.scope is :files(files) and files.paths.has(path))
}

// Only the latest waiver for a path counts, and it has to hold for the file's present terms.
pub spec fn Waivers.waive_file(self, path: Text, now: Terms) -> Bool {
  latest_in(@all, path) is some(at) and @hold(at, now)
}

pub spec fn Waivers.waive_header(self, now: Terms) -> Bool {
  @all.find_last_where(waiver => waiver.grant.scope is :header) is some(at) and @hold(at, now)
}

pub spec fn Waivers.hold(self, at: Size, now: Terms) -> Bool {
  @all.get(at) is some(waiver)
    and now.license is :stated(_)
    and waiver.terms.agrees_with(now)
    and @today <= waiver.grant.until
}

// `waiver` is a position in `all`. An audit holds no more of a waiver than this, so its name,
// reason and date can't reach the notice.
pub data Standing { waiver: Size, is_expired: Bool, has_changed_terms: Bool }

pub fn Standing.holds(self) -> Bool { not @is_expired and not @has_changed_terms }

pub fn Waivers.new(take all: List<Waiver>, today: Date) -> Waivers {
  claim identical(result.all, old all) and result.today == today

  var latest_by_path = Map<Text, Size>()
  for at, waiver in all {
    invariant every path: Text { latest_by_path.get(path) == latest_in(all[..at], path) }

    :files(files) = waiver.grant.scope else continue
    for done, path in files.paths {
      invariant every known: Text {
        latest_by_path.get(known)
          == if files.paths[..done].has(known) { at } else { latest_in(all[..at], known) }
      }

      latest_by_path[path] = at
    }
  }

  Waivers { all, today, latest_by_path }
}

pub fn Waivers.latest(self, path: Text) -> Size? {
  claim never panics
  claim terminates
  claim result == latest_in(@all, path)

  @latest_by_path.get(path)
}

pub fn Waivers.latest_for_header(self) -> Size? {
  @all.find_last_where(waiver => waiver.grant.scope is :header)
}

// `now` is none for an uncovered file.
pub fn Waivers.standing(self, waiver: Size, now: Terms?) -> Standing {
  claim result.holds() == (now is some(terms) and @hold(waiver, terms))

  given = @all[waiver]
  Standing {
    waiver,
    is_expired: @today > given.grant.until,
    has_changed_terms: not (now is some(terms)
      and terms.license is :stated(_)
      and given.terms.is_same(terms)),
  }
}
