// What a field's name suggests about its chances of being the key.
import ./document { local_name }
import ./fields { Field, Kind }

// From the least promising to the most. A name such as `row` suggests a position, but only its
// values make a field a row number.
pub type Hint = position | nothing | title | reference | identifier

const separators = ascii_set("_-.")
const id_endings: List<Text> = ["Id", "ID", "_id", "-id"]

fn hint_in(word: Str) -> Hint? {
  match word.trim_chars(separators) {
    "id" | "uuid" | "guid" | "key" | "code" | "sku" | "isbn" => Hint.identifier
    "name" | "title" => Hint.title
    "row" | "index" | "pos" | "position" | "order" | "rank" | "seq" | "sequence" => Hint.position
    else => none
  }
}

// The word may come after the record's own name, as in book_id.
pub fn hint_for(kind: Kind, field: Field) -> Hint {
  name = field.short_name()
  word = name.lower_ascii()
  hint = hint_in(word) else hint_in(word.trim_prefix(local_name(kind.name).lower_ascii()))
  hint else if id_endings.any(ending => name.ends_with(ending)) { :reference } else { :nothing }
}
