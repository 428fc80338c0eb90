// Which of a document's texts apply to a stanza, as NOTES.md has it. Only claims use this module.
import ./document { Document }
import ./license_keys { LicenseKey }
import ./licenses { Name }
import ./terms { Terms, Wording, words_of }

pub spec fn is_all_worded(document: Document) -> Bool {
  is_worded(document.header, document)
    and every terms in document.stanzas { is_worded(terms, document) }
}

// Stanzas that count as the same have the same texts, word for word, wherever their documents give
// them. So none was added, removed or edited.
pub proof fn no_change_of_wording_is_missed(
  before: Terms,
  accepted: Document,
  now: Terms,
  release: Document,
) {
  require is_worded(before, accepted), is_worded(now, release)

  claim if before.is_same(now) {
    every words: Text {
      applies(words, before, accepted) == applies(words, now, release)
    }
  }
}

// The stanza's wordings are all of the texts that apply to it, and no others.
pub spec fn is_worded(terms: Terms, document: Document) -> Bool {
  every words: Text {
    has_words(terms.wordings, words) == applies(words, terms, document)
  }
}

// Whether the document has a text with these words that applies to the stanza.
pub spec fn applies(words: [u8], terms: Terms, document: Document) -> Bool {
  (terms.text.size > 0 and words == words_of(terms.text))
    or any name in terms.license.names() { applies_by_name(words, name, terms, document) }
}

pub spec fn applies_by_name(words: [u8], name: Name, terms: Terms, document: Document) -> Bool {
  (any key in name_parts(name) { is_defined_as(key, words, document.definitions) })
    or (terms.text.size == 0
      and not is_defined(name.key, document.definitions)
      and is_borrowed(words, name, terms, document))
}

pub spec fn is_borrowed(words: [u8], name: Name, terms: Terms, document: Document) -> Bool {
  (any key in name_parts(name) {
    not is_defined(key, document.definitions) and lent(:named(key), document) == words
  }) or (lent(:named(name.key), document) is none and lent(terms.license_key, document) == words)
}

pub spec fn lent(key: LicenseKey, document: Document) -> [u8]? {
  first_inline(key, document.stanzas + [document.header])
}

pub spec fn name_parts(name: Name) -> [Text] {
  (base, some(exception)) = name.key.cut_text(" with ") else return [name.key]
  [name.key, base, exception, exception.trim_suffix(" exception")]
}

pub spec fn has_words(wordings: [Frozen<Wording>], words: [u8]) -> Bool {
  any wording in wordings { wording.fingerprint.words == words }
}

// A stand-alone License stanza's other fields are a part of its text.
pub spec fn full_text(definition: Terms) -> [u8] {
  parts = [definition.text, definition.copyright, definition.other_fields]
  parts.filter(part => part.size > 0).join("\n\n")
}

pub spec fn defines(definition: Terms, key: [u8]) -> Bool {
  full_text(definition).size > 0 and any name in definition.license.names() { name.key == key }
}

pub spec fn is_defined(key: [u8], definitions: [Terms]) -> Bool {
  any definition in definitions { defines(definition, key) }
}

pub spec fn is_defined_as(key: [u8], words: [u8], definitions: [Terms]) -> Bool {
  any definition in definitions {
    defines(definition, key) and words == words_of(full_text(definition))
  }
}

// The words of the first text that one of these stanzas gives under the key.
pub spec fn first_inline(key: LicenseKey, stanzas: [Terms]) -> [u8]? {
  last = stanzas.last() else return none
  if first_inline(key, stanzas[..stanzas.size - 1]) is some(earlier) { return earlier }
  if last.text_key == key and last.text.size > 0 { words_of(last.text) } else { none }
}

pub spec fn have_same_texts(ours: [Terms], theirs: [Terms]) -> Bool {
  ours.size == theirs.size and every i in 0..ours.size {
    ours[i].text_key == theirs[i].text_key and ours[i].text == theirs[i].text
  }
}

// Filling in the stanzas' wordings doesn't change which texts apply.
pub proof fn same_texts_apply(ours: Document, theirs: Document) {
  require have_same_texts(ours.stanzas + [ours.header], theirs.stanzas + [theirs.header])
  require identical(ours.definitions, theirs.definitions)

  claim every terms: Terms { is_worded(terms, ours) == is_worded(terms, theirs) }

  prove every key: LicenseKey { lent(key, ours) == lent(key, theirs) }
}
