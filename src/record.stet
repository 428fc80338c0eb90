// The saved record of the last accepted release.
import json { Json }
import ./audit { Release }
import ./document
import ./file_list

// Keeps the vendor's two inputs whole, so that both sides of a comparison are read by the same
// code. The list is kept with tar's escapes read, and with --strip-top, without its top folder.
pub data Record { file_list: Text, copyright: Text }

pub Record is Json { is_saved = true }

pub fn Record.encode(self) -> Text {
  claim json.decode_saved<Record>(result) == self

  json.pretty(json.encode(self)) + "\n"
}

// Returns none if the bytes aren't a record, or are a damaged one.
pub fn decode_release(saved: [u8]) -> Release? {
  record = json.decode_saved<Record>(saved) catch _ { return none }

  // An old record may hold a Windows list or escapes. It has to open, with its paths as they were.
  paths = file_list.parse_from_record(record.file_list) catch _ { return none }
  Release(paths, document.parse(record.copyright) catch _ { return none })
}

test "a record gives back the release" {
  copyright = "Files: *\nCopyright: \"Zoë\" \\ Co\nLicense: MIT\n\tText"
  release =
    decode_release(Record { file_list: "b\na", copyright }.encode()) else panic("it's valid")
  expect release.paths == ["a", "b"]
  expect release.document.stanzas[0].copyright == "\"Zoë\" \\ Co"
}

expect decode_release(each("", "\{}", "MIT", `{"file_list":"a","copyright":" x"}`)) is none
