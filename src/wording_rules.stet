// Which of a document's texts apply to a stanza, as NOTES.md has it. Only claims use this module.
import ./license_keys { LicenseKey }
import ./terms { Terms, Wording, words_of }

pub spec fn has_words(wordings: [Frozen<Wording>], words: [u8]) -> Bool {
  any wording in wordings { wording.fingerprint.words == words }
}

// A stand-alone License stanza's other fields are a part of its text.
pub spec fn full_text(definition: Terms) -> [u8] {
  parts = [definition.text, definition.copyright, definition.other_fields]
  parts.filter(part => part.size > 0).join("\n\n")
}

pub spec fn defines(definition: Terms, key: [u8]) -> Bool {
  full_text(definition).size > 0 and any name in definition.license.names() { name.key == key }
}

pub spec fn is_defined(key: [u8], definitions: [Terms]) -> Bool {
  any definition in definitions { defines(definition, key) }
}

pub spec fn is_defined_as(key: [u8], words: [u8], definitions: [Terms]) -> Bool {
  any definition in definitions {
    defines(definition, key) and words == words_of(full_text(definition))
  }
}

// The words of the first text that one of these stanzas gives under the key.
pub spec fn first_inline(key: LicenseKey, stanzas: [Terms]) -> [u8]? {
  last = stanzas.last() else return none
  if first_inline(key, stanzas[..stanzas.size - 1]) is some(earlier) { return earlier }
  if last.license_key == key and last.text.size > 0 { words_of(last.text) } else { none }
}
