// Finds the wording of the licenses that a stanza names, wherever the document gives it.
import ./document { Document }
import ./license_keys { LicenseKey }
import ./licenses { Name }
import ./terms { Terms, Wording }

pub type Glossary {
  // From the stand-alone License stanzas, by the key of each name in their titles.
  defined: Map<Text, List<Frozen<Wording>>> = Map(),

  // The first text that another stanza gives inline, by its license key. Many vendors spell a
  // license out once, in a Files stanza, and only name it after that.
  inline_texts: Map<LicenseKey, Frozen<Wording>> = Map(),
}

pub fn Glossary.new(document: Document) -> Glossary {
  var glossary = Glossary {}
  for definition in document.definitions {
    // Its other fields count as wording, since they could qualify the license.
    parts = [definition.text, definition.copyright, definition.other_fields]
    text = parts.filter(part => not part.is_empty()).join("\n\n")
    if text.is_empty() { continue }
    defined = wording(definition, text)
    for name in definition.names() { glossary.defined.get_or_insert(name.key, []).push(defined) }
  }

  for stanza in document.stanzas { glossary.remember_inline(stanza) }
  glossary.remember_inline(document.header)
  glossary
}

fn Glossary.remember_inline(edit self, terms: Terms) {
  key = terms.license_key
  if not terms.text.is_empty() and not @inline_texts.has(key) {
    @inline_texts[key] = wording(terms, terms.text)
  }
}

fn wording(terms: Terms, text: Str) -> Frozen<Wording> { Frozen.of(Wording.new(terms, text)) }

// The keys that a name's wording may be under. "GPL-2 with Font exception" also takes in "GPL-2",
// and "Font exception" or "Font".
pub fn related_keys(name: Name) -> List<Text> {
  (base, some(exception)) = name.key.cut_text(" with ") else return [name.key]
  [name.key, base, exception, exception.trim_suffix(" exception")]
}

pub fn Glossary.add_wordings(self, edit terms: Terms) {
  var found = List<Frozen<Wording>>()
  if not terms.text.is_empty() { found.push(wording(terms, terms.text)) }

  for name in terms.names() {
    for key in related_keys(name) {
      if @defined.get(key) is some(definitions) { found.extend(definitions) }
    }

    if not terms.text.is_empty() or @defined.has(name.key) { continue }
    for key in related_keys(name) {
      if not @defined.has(key) and @inline_texts.get(:named(key)) is some(borrowed) {
        found.push(borrowed)
      }
    }

    if @inline_texts.has(:named(name.key)) { continue }
    if @inline_texts.get(terms.license_key) is some(borrowed) {
      found.push(borrowed)
    } else if not related_keys(name).any(key => @defined.has(key)) {
      terms.unworded.push_unique(name)
    }
  }

  found.sort_by(each_found => each_found.fingerprint.sort_key())
  found.dedup_by(each_found => each_found.fingerprint.sort_key())
  terms.wordings = found
}
