// Finds the wording of the licenses that a stanza names, wherever the document gives it.
import ./document { Document }
import ./license_keys { LicenseKey }
import ./licenses { Name }
import ./terms { Terms, Wording, words_of }
import ./wording_rules {
  applies_by_name, defines, first_inline, full_text, has_words, is_defined, is_defined_as,
  is_worded, name_parts,
}

pub type Glossary {
  // From the stand-alone License stanzas, by the key of each name in their titles.
  defined: Map<Text, List<Frozen<Wording>>> = Map(),

  // The first text that another stanza gives inline, by its license key. Many vendors spell a
  // license out once, in a Files stanza, and only name it after that.
  inline_texts: Map<LicenseKey, Frozen<Wording>> = Map(),
}

// The glossary holds all of the document's texts, and no others.
pub spec fn Glossary.is_of(self, document: Document) -> Bool {
  @has_definitions(document.definitions) and @has_inline_texts(document.stanzas + [document.header])
}

spec fn Glossary.has_definitions(self, definitions: [Terms]) -> Bool {
  (every key: Text { @defined.has(key) == is_defined(key, definitions) }) and every key: Text {
    every words: Text {
      @defines_as(key, words) == is_defined_as(key, words, definitions)
    }
  }
}

spec fn Glossary.defines_as(self, key: Text, words: Text) -> Bool {
  @defined.get(key) is some(wordings) and has_words(wordings, words)
}

spec fn Glossary.lends(self, key: LicenseKey, words: Text) -> Bool {
  @inline_texts.get(key) is some(wording) and wording.fingerprint.words == words
}

spec fn Glossary.has_inline_texts(self, stanzas: [Terms]) -> Bool {
  every key: LicenseKey {
    match first_inline(key, stanzas) {
      some(words) => @inline_texts.get(key) is some(wording) and wording.fingerprint.words == words
      none => not @inline_texts.has(key)
    }
  }
}

pub fn Glossary.new(document: Document) -> Glossary {
  claim result.is_of(document)

  var glossary = Glossary {}
  for done, definition in document.definitions {
    invariant glossary.has_definitions(document.definitions[..done])
    invariant glossary.inline_texts.is_empty()

    glossary.define(definition)
  }

  for done, stanza in document.stanzas {
    invariant glossary.has_definitions(document.definitions)
    invariant glossary.has_inline_texts(document.stanzas[..done])

    glossary.remember_inline(stanza)
  }

  glossary.remember_inline(document.header)
  glossary
}

fn Glossary.define(edit self, definition: Terms) {
  claim every key: Text {
    @defined.has(key) == ((old @defined).has(key) or defines(definition, key))
  }

  claim every key: Text {
    every words: Text {
      @defines_as(key, words)
        == ((old self).defines_as(key, words)
          or (defines(definition, key) and words == words_of(full_text(definition))))
    }
  }

  // Its other fields count as wording, since they could qualify the license.
  parts = [definition.text, definition.copyright, definition.other_fields]
  text = parts.filter(part => not part.is_empty()).join("\n\n")
  prove text == full_text(definition)
  if text.is_empty() { return }
  defined = wording(definition, text)
  names = definition.names()
  for done, name in names {
    invariant every key: Text {
      @defined.has(key)
        == ((old @defined).has(key) or any seen in names[..done] { seen.key == key })
    }

    invariant every key: Text {
      every words: Text {
        @defines_as(key, words)
          == ((old self).defines_as(key, words)
            or (words == words_of(text) and any seen in names[..done] { seen.key == key }))
      }
    }

    // Some documents repeat a text after every stanza that uses it.
    edit known = @defined.get_or_insert(name.key, [])
    if not known.any(other => other.fingerprint == defined.fingerprint) { known.push(defined) }
  }
}

fn Glossary.remember_inline(edit self, terms: Terms) {
  key = terms.text_key
  if not terms.text.is_empty() and not @inline_texts.has(key) {
    @inline_texts[key] = wording(terms, terms.text)
  }
}

fn wording(terms: Terms, text: Str) -> Frozen<Wording> { Frozen.of(Wording.new(terms, text)) }

// The keys that a name's wording may be under. "GPL-2 with Font exception" also takes in "GPL-2",
// and "Font exception" or "Font".
pub fn related_keys(name: Name) -> List<Text> {
  claim result == name_parts(name)

  (base, some(exception)) = name.key.cut_text(" with ") else return [name.key]
  [name.key, base, exception, exception.trim_suffix(" exception")]
}

pub fn Glossary.add_wordings(self, edit terms: Terms) {
  claim every document: Document {
    if @is_of(document) { is_worded(terms, document) }
  }

  var found = List<Frozen<Wording>>()
  if not terms.text.is_empty() { found.push(wording(terms, terms.text)) }

  names = terms.names()
  for done, name in names {
    invariant every document: Document {
      if @is_of(document) {
        every words: Text {
          has_words(found, words)
            == ((terms.text.size > 0 and words == words_of(terms.text))
              or any seen in names[..done] { applies_by_name(words, seen, terms, document) })
        }
      }
    }

    found.append(@wordings_by_name(name, terms))
  }

  terms.wordings = in_order(found)
  terms.unworded = Set.of(names.filter(name => @lacks_text(name, terms))).keys()
}

fn Glossary.wordings_by_name(self, name: Name, terms: Terms) -> List<Frozen<Wording>> {
  claim every document: Document {
    if @is_of(document) {
      every words: Text {
        has_words(result, words) == applies_by_name(words, name, terms, document)
      }
    }
  }

  may_borrow = terms.text.is_empty() and not @defined.has(name.key)
  var found = List<Frozen<Wording>>()
  keys = related_keys(name)
  for done, key in keys {
    invariant every words: Text {
      has_words(found, words)
        == ((any seen in keys[..done] { @defines_as(seen, words) })
          or (may_borrow and any seen in keys[..done] {
            not @defined.has(seen) and @lends(:named(seen), words)
          }))
    }

    if @defined.get(key) is some(definitions) {
      found.extend(definitions)
    } else if may_borrow and @inline_texts.get(:named(key)) is some(borrowed) {
      found.push(borrowed)
    }
  }

  if may_borrow
      and not @inline_texts.has(:named(name.key))
      and @inline_texts.get(terms.license_key) is some(borrowed) {
    found.push(borrowed)
  }

  found
}

fn Glossary.lacks_text(self, name: Name, terms: Terms) -> Bool {
  if not terms.text.is_empty()
      or @inline_texts.has(:named(name.key))
      or @inline_texts.has(terms.license_key) {
    return false
  }

  // The first two keys are for the license itself. An exception's text can't stand in for that.
  keys = related_keys(name)
  has_base = keys.first_items(2).any(key => @defined.has(key) or @inline_texts.has(:named(key)))
  not has_base or not keys.any(key => @defined.has(key))
}

// Sorts the wordings, and drops the repeats.
fn in_order(take wordings: List<Frozen<Wording>>) -> List<Frozen<Wording>> {
  claim every words: Text { has_words(result, words) == has_words(old wordings, words) }

  wordings.sort_by(found => found.fingerprint.sort_key())
  wordings.dedup_by(found => found.fingerprint.sort_key())
  wordings
}
