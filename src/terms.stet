// What one stanza says about the files that it covers.
import xxh
import ./license_field { LicenseField }
import ./license_keys { LicenseKey }
import ./licenses { Expression, Name }
import ./policy { Policy }
import ./stanzas { Stanza }

pub type License = unstated | unreadable | stated(Expression)

pub spec fn License.is_allowed(self, policy: Policy) -> Bool {
  self is :stated(expression) and policy.allows(expression)
}

pub spec fn License.names(self) -> [Name] {
  if self is :stated(expression) { expression.all_names() } else { [] }
}

pub type Terms {
  pub readonly line: Int,
  pub readonly license: License,
  pub readonly license_title: Text,  // as the vendor wrote it
  pub readonly license_key: LicenseKey,
  pub readonly text: Text,            // the lines below the title
  pub readonly text_key: LicenseKey,  // the license that they're for, even if it's in doubt
  pub readonly copyright: Text,
  pub readonly holders: Text,  // the copyright without its years
  pub readonly other_fields: Text,
  pub readonly is_license_text: Bool,  // it has a License field, and nothing else but notes on that
  pub wordings: List<Frozen<Wording>> = [],  // from the whole document, sorted by fingerprint
  pub unworded: List<Name> = [],  // the licenses that it names, and that have no text anywhere
}
  claim every policy: Policy {
    @license_key.is_allowed(policy) == @license.is_allowed(policy)
  }

// The text of a license.
pub type Wording {
  pub readonly title: Text,
  pub readonly license_key: LicenseKey,
  pub readonly text: Text,
  pub readonly fingerprint: Fingerprint,
}
  // No change to a text is hidden by its fingerprint, other than one of spacing.
  claim @fingerprint.words == words_of(@text)

  // And its checksum never sets two texts apart that have the same words.
  claim @fingerprint.checksum == xxh.xxh64(@fingerprint.words)

// The checksum is of the words. It comes first, so that two long texts are told apart at once.
pub data Fingerprint { checksum: u64, license: Text, words: Text }

// Borrows the texts, which may be long.
pub fn Fingerprint.sort_key(self) -> (Str, Str) { (@license, @words) }

pub spec fn words_of(text: [u8]) -> [u8] { text.word_list().join(" ") }

pub fn Wording.new(source: Terms, text: Str) -> Wording {
  claim result.text == text

  words = collapse_spaces(text)
  Wording {
    title: source.license_title,
    license_key: source.text_key,
    text,
    fingerprint: Fingerprint { checksum: xxh.xxh64(words), license: "{source.text_key}", words },
  }
}

pub fn Terms.label(self) -> Str {
  if @license_title.is_empty() { "(no license named)" } else { @license_title }
}

pub fn Terms.is_empty(self) -> Bool {
  @license is :unstated and @copyright.is_empty() and @other_fields.is_empty()
}

// The ways in which two stanzas can give a file different terms.
pub data Differences { license: Bool, wording: Bool, holders: Bool, other_fields: Bool }

pub fn Terms.differences(self, other: Terms) -> Differences {
  Differences {
    license: @license_key != other.license_key,
    wording: not @has_wording_of(other),
    holders: @holders != other.holders,
    other_fields: collapse_spaces(@other_fields) != collapse_spaces(other.other_fields),
  }
}

// The same license, wordings, holders and notes.
pub spec fn Terms.agrees_with(self, other: Terms) -> Bool {
  @license_key == other.license_key
    and @wordings.size == other.wordings.size
    and (every i in 0..@wordings.size { @wordings[i].fingerprint == other.wordings[i].fingerprint })
    and @holders == other.holders
    and words_of(@other_fields) == words_of(other.other_fields)
}

pub fn Terms.is_same(self, other: Terms) -> Bool {
  claim result == @agrees_with(other)

  // Whatever else is the same, a new license or a new wording is never passed over.
  claim if result {
    @license_key == other.license_key
      and @wordings.size == other.wordings.size
      and every i in 0..@wordings.size { @wordings[i].fingerprint == other.wordings[i].fingerprint }
  }

  // No list, the bank's or a later one, would allow one of the two licenses and not the other.
  claim if result {
    every policy: Policy {
      @license.is_allowed(policy) == other.license.is_allowed(policy)
    }
  }

  @differences(other)
    == Differences { license: false, wording: false, holders: false, other_fields: false }
}

// A short key to look terms up by. Those that agree have the same one.
pub data Digest { license_key: LicenseKey, checksums: List<u64>, holders: Text, notes: Text }

pub spec fn Digest.is_of(self, terms: Terms) -> Bool {
  @license_key == terms.license_key
    and @checksums.size == terms.wordings.size
    and (every i in 0..@checksums.size { @checksums[i] == terms.wordings[i].fingerprint.checksum })
    and @holders == terms.holders
    and @notes == words_of(terms.other_fields)
}

pub fn Terms.digest(self) -> Digest {
  claim result.is_of(self)
  claim every digest: Digest {
    every other: Terms {
      if digest.is_of(other) and other.agrees_with(self) { digest == result }
    }
  }

  Digest {
    license_key: @license_key,
    checksums: @wordings.map(wording => wording.fingerprint.checksum),
    holders: @holders,
    notes: collapse_spaces(@other_fields),
  }
}

fn Terms.has_wording_of(self, other: Terms) -> Bool {
  if @wordings.size != other.wordings.size { return false }
  for i, wording in @wordings {
    if wording.fingerprint != other.wordings[i].fingerprint { return false }
  }

  true
}

pub fn Terms.names(self) -> List<Name> {
  claim result == @license.names()

  if @license is :stated(expression) { expression.names() } else { [] }
}

pub fn Terms.read(stanza: Stanza) -> Terms {
  needs_approval = stanza.fields.has("files") or is_header(stanza)
  written = stanza.fields.get("license").map(field => license_field.split(field, needs_approval))
    else LicenseField {}
  LicenseField { title: license_title, expression: stated, is_in_doubt, text } = take written
  text_key =
    stated.map(expression => license_keys.key_of(expression)) else LicenseKey.unread(license_title)
  license = if stated is some(expression) and not is_in_doubt {
    License.stated(expression)
  } else if license_title.is_empty() and text.is_empty() {
    License.unstated
  } else {
    License.unreadable
  }

  copyright = stanza.fields.get("copyright").map(field => field.text()) else ""
  Terms {
    line: stanza.line,
    license,
    license_title,
    license_key: if license is :stated(_) { text_key } else { :unread(license_title) },
    text,
    text_key,
    copyright,
    holders: without_years(copyright),
    other_fields: other_fields(stanza),
    is_license_text: is_license_text(stanza),
  }
}

pub fn is_header(stanza: Stanza) -> Bool {
  stanza.is_first and not stanza.fields.has("files") and not is_license_text(stanza)
}

fn is_license_text(stanza: Stanza) -> Bool {
  stanza.fields.has("license") and stanza.fields.all((name, _) => is_about_license(name))
}

// Some vendors add a field such as License-Reference.
fn is_about_license(field_name: Str) -> Bool {
  field_name.cut('-').0 is "license" | "licence" | "comment"
}

fn without_years(copyright: Str) -> Text {
  var spaced = copyright.replace(",", " ").replace("–", "-").replace("—", "-")
  for mark in ["©", "(c)", "(C)"] { spaced = spaced.replace(mark, "{mark} ") }
  words = spaced.words().list()
  var kept = List<Str>()
  for at, word in words {
    if word != "-" and not is_joined_years(words, at) { kept.push(word) }
  }

  kept.join(" ")
}

// As in 2019 and 2019/2021-2022. A slash at either end of a word joins it to the word beside it.
fn is_joined_years(words: [Str], at: Size) -> Bool {
  word = words[at]
  before = if word.starts_with("/") and at > 0 { words[at - 1].trim_prefix("/") } else { "" }
  after = if word.ends_with("/") and words.get(at + 1) is some(next) {
    next.trim_suffix("/")
  } else {
    ""
  }

  "{before}{word}{after}".split('/').all(part => is_years(part))
}

// As in 2026, (2019-2026), 1998-99, 2020-, 2020+ and 2020-present.
fn is_years(word: Str) -> Bool {
  (first, last) = word.trim_prefix("(").trim_end_chars(year_endings).cut('-')
  end = last else return is_year(first)
  is_year(first) and (is_year(end) or end == "present" or end.size <= 2 and is_digits(end))
}

const year_endings = ascii_set(".)+")

fn is_year(word: Str) -> Bool { word.size == 4 and word.to_u64() is some(1900..=2099) }
fn is_digits(word: Str) -> Bool { word.bytes.all(byte => byte.is_digit()) }

const fields_read_elsewhere: [Str] = ["files", "license", "copyright"]

// In the first stanza, these only say where the package came from.
const origin_fields: [Str] = ["format", "source", "upstream-name", "upstream-contact"]

fn other_fields(stanza: Stanza) -> Text {
  names = stanza.fields.keys()
    .filter(name => not fields_read_elsewhere.has(name))
    .filter(name => not (stanza.is_first and origin_fields.has(name)))
    .sorted()
  names.map(name => "{name}: {stanza.fields[name].text()}").join("\n")
}

pub fn collapse_spaces(text: Str) -> Text {
  claim result == words_of(text)

  text.words().list().join(" ")
}
