// The saved waivers of one package, from the oldest to the latest.
import json { Json }
import time { Date }
import ./blanks
import ./document { Document }
import ./terms { Terms }

pub type Filled = Text where not blanks.trim(it).is_empty(), "can't be blank"

// What a reviewer has allowed. It holds through the day `until`.
pub data Grant { by: Filled, reason: Filled, until: Date, scope: Scope }
pub type Scope = header | files(Files)
pub data Files { stanza_line: Int, paths: List<Text> }

// `document` is a position in `documents`.
pub data Entry { grant: Grant, document: Size }

// Like a record, this keeps the vendor's documents whole, so that both sides of a comparison are
// read by the same code.
pub data WaiverFile { waivers: List<Entry>, documents: List<Text> }

pub WaiverFile is Json { is_saved = true }

// A grant, and the terms that it was given on.
pub data Waiver { grant: Grant, terms: Terms }

pub type Problem = damaged | other_package(title: Text)

pub fn WaiverFile.new() -> WaiverFile { WaiverFile { waivers: [], documents: [] } }

pub fn WaiverFile.add(edit self, grant: Grant, copyright: Text) {
  // The new waiver is the latest, and the earlier ones and their documents are kept.
  claim @waivers.last() is some(added)
    and @waivers == old @waivers + [added]
    and added.grant == grant
    and @documents.get(added.document) == copyright
  claim (old @documents).is_prefix_of(@documents)

  @documents.push_unique(copyright)
  document = @documents.find(copyright) else panic("it was just added")
  @waivers.push(Entry { grant, document })
}

pub fn WaiverFile.encode(self) -> Text {
  claim json.decode_saved<WaiverFile>(result) == self

  json.pretty(json.encode(self)) + "\n"
}

// Returns the file, and its waivers in order. `current` is the document that they're wanted for.
pub fn decode(contents: [u8], current: Document) -> (WaiverFile, List<Waiver>) {
  saved = json.decode_saved<WaiverFile>(contents) catch _ { fail Problem.damaged }
  documents = saved.documents.map(text => document.parse(text)) catch _ { fail Problem.damaged }
  if documents.first_where(earlier => earlier.is_other_package(current)) is some(other) {
    fail Problem.other_package(other.package_title())
  }

  waivers = saved.waivers.map(entry => entry.waiver(documents) else fail Problem.damaged)
  (saved, waivers)
}

// Returns none for an entry that no version of `waive` can have written.
fn Entry.waiver(self, documents: [Document]) -> Waiver? {
  source = try documents.get(@document)
  terms = match @grant.scope {
    :header => source.header
    :files(files) => source.stanzas[try source.stanza_at(files.stanza_line)]
  }

  // Earlier versions took "and/or" for a part of a name, and so could read "A and/or later".
  was_readable = terms.license is :stated(_) or terms.license_title.lower_ascii().contains("and/or")
  if was_readable { Waiver { grant: @grant, terms } } else { none }
}
