// Splits a License field into its title, which names the licenses, and the wording below that.
import ./blanks
import ./licenses { Expression }
import ./stanzas { Field }
import ./terms { collapse_spaces }

pub data LicenseField {
  title: Text = "",
  expression: Expression? = none,  // none if the title is empty or can't be read
  is_in_doubt: Bool = false,       // its choice runs into the wording, so it mustn't be approved
  text: Text = "",
}

// `needs_approval` is true for a Files stanza and the header, where a choice can approve something.
pub fn split(field: Field, needs_approval: Bool) -> LicenseField {
  text_start = folded_title_lines(field)
  folded = field.more_lines[..text_start].join(" ")
  title = collapse_spaces(blanks.to_spaces("{field.first_line} {folded}"))

  // "Or MIT" may be the start of the wording, if "if you pay us" is right under it.
  runs_into_wording = field.more_lines.get(text_start) is some(line) and not line.is_empty()
  LicenseField {
    expression: if has_choice_in_prose(folded) { none } else { licenses.parse(title) },
    is_in_doubt: needs_approval and runs_into_wording and licenses.offers_choice(folded),
    title,
    text: field.more_lines[text_start..].join("\n").trim_chars("\n"),
  }
}

// The format ends the title at the first line break. But if a vendor folds "and Proprietary" onto
// the next line, it mustn't pass for wording. Returns how many folded lines belong to the title.
fn folded_title_lines(field: Field) -> Size {
  claim result <= field.more_lines.size

  // What's left as wording never begins with a word that would have added a license or a condition.
  claim if field.more_lines.get(result) is some(line) and title_words(line).first() is some(word) {
    word is not "and" | "or" | "with" | "and/or" | ","
  }

  var title = title_words(field.first_line)
  for count, line in field.more_lines {
    words = title_words(line)
    goes_on = (title.last() is some(end) and is_joining_word(end))
      or (words.first() is some(start) and is_joining_word(start))
      or (is_in_exception(title) and ends_exception(words))
    if not goes_on { return count }
    title.append(words)
  }

  field.more_lines.size
}

// As in "GPL-2+ with OpenSSL".
fn is_in_exception(title: [Text]) -> Bool {
  title.last_where(word => is_separator(word)) == "with"
    and not title[title.size - 1].ends_with("exception")
}

// As in "exception, and Closed", but not "As a special exception, you may".
fn ends_exception(line: [Text]) -> Bool {
  end = line.find_where(word => is_separator(word)) else line.size
  next = line[end..].first_where(word => word != ",")
  line[..end].last() == "exception" and (next is none or next is some(word) and is_separator(word))
}

// A text that begins "With a subscription you may use GPL-3 or MIT" is joined to the title too, but
// its "or" offers no choice. Only the name of an exception has several plain words in a row.
fn has_choice_in_prose(folded: Str) -> Bool {
  words = title_words(folded)
  last_choice = words.find_last_where(word => word == "or") else return false
  runs = words[..last_choice].split_where(word => is_separator(word))
  runs.any(run => run.size > 1 and run.last() != "exception")
}

// Finds words as the reader of expressions does, so ",And(" begins with a comma.
fn title_words(line: Str) -> List<Text> {
  licenses.spaced_out(line).words().map(word => word.lower_ascii())
}

fn is_joining_word(word: Str) -> Bool { word is "and" | "or" | "with" | "and/or" | "," }
fn is_separator(word: Str) -> Bool { is_joining_word(word) or word is "(" | ")" }
