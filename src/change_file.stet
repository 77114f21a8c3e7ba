// A change list as a file, with one JSON object on each line.
import json
import ./changes { Change }

pub data Damaged { line: Int, reason: json.Error }

pub fn encode(changes: [Change]) -> Text {
  changes.map(change => json.encode(change) + "\n").join("")
}

pub fn decode(file: [u8]) -> List<Change> {
  var changes = List<Change>(), line = 0
  for bytes in file.split('\n') {
    line += 1
    if bytes.trim().is_empty() { continue }
    changes.push(json.decode_strict<Change>(bytes) catch reason { fail Damaged { line, reason } })
  }

  changes
}
