// Weighs the fields that could be a kind's key, and chooses one.
import ./document { Document, Id }
import ./fields { Field, Kind, can_be_key, fields_of, has_no_clash, is_table_of }
import ./hints { Hint, hint_for }
import ./labels { Label }
import ./named_fields { are_columns, by_name, column_namers, is_value_attribute }
import ./row_numbers { counting_fields }
import ./survey { KindView, Survey }
import ./trial { Matches, Trial }

// What would come of pairing records by a field: how many pairs there'd be, and how many of their
// `compared` other values would agree.
pub data Candidate {
  field: Field,
  hint: Hint,
  name_comes_back: Bool,  // The field is @name, @key or @k, and one of its names comes back.
  is_named_like_an_id: Bool,
  is_row_number: Bool,
  values: Int,  // As in Matches.
  pairs: Int,
  compared: Int,
  agreement: Int,
}

// A field that's named as an identifier loses only to one with over twice its agreement.
fn Candidate.score(self) -> (Int, Int) {
  (@agreement * if @hint is :identifier { 2 } else { 1 }, @pairs)
}

// A record is only followed to another section if both have the same key, so that settles a tie.
fn Candidate.rank(self, namesakes: Namesakes) -> ((Int, Int), Support, Bool, Int, Bool) {
  support = namesakes.support.get(@field) else Support {}
  (@score(), support, namesakes.keys.has(@field), Int(@hint), @field is :attribute(_))
}

// A key that finds this many records in both documents is no accident, whatever it's named.
const enough_records = 10

pub fn Candidate.is_certain(self) -> Bool { @is_named_like_an_id or @values >= enough_records }

// What's known of all the kinds whose records have one name. `keys` has those chosen so far.
pub data Namesakes {
  counting: Set<Field> = Set(),  // The fields that count the records, in all of those kinds.
  support: Map<Field, Support> = Map(),
  keys: List<Field> = [],
}

// How many of those kinds a field could be the key of, and in how many no other scores better.
pub data Support { serves: Int = 0, leads: Int = 0 }

Support is Ordered

fn Namesakes.add_support(edit self, candidates: [Candidate]) {
  best = candidates.map(candidate => candidate.score()).max()
  for candidate in candidates {
    edit support = @support.get_or_insert(candidate.field, Support {})
    support.serves += 1
    if candidate.score() == best { support.leads += 1 }
  }
}

// Each section has its say before any has its key, so that their order doesn't matter.
pub fn namesakes_in(
  survey: Survey,
  old_labels: [Label?],
  new_labels: [Label?],
) -> Map<Text, Namesakes> {
  var by_record_name = Map.of_pairs(
    counting_fields(survey.was.by_kind, survey.now.by_kind)
      .map((name, fields) => (name, Namesakes { counting: fields }))
  )
  originals = survey.was.by_kind.keys().filter(kind => survey.original(kind) == kind)
  for name, sections in originals.group_by(kind => kind.name) {
    if sections.size < 2 or not sections.any(kind => survey.repeats(kind)) { continue }
    edit namesakes = by_record_name.get_or_insert(name, Namesakes {})
    for kind in sections {
      was = survey.view(survey.was, kind, old_labels).or_stand_in()
      now = survey.view(survey.now, kind, new_labels).or_stand_in()
      fields = Set.of(all_fields(was, now))
      namesakes.add_support(candidates_among(fields, kind, was, now, namesakes.counting))
    }
  }

  by_record_name
}

// A kind that never repeats may only borrow the key of a namesake, so that a record is still known
// when it's alone under a new parent.
pub fn choose(kind: Kind, was: KindView, now: KindView, namesakes: Namesakes) -> Candidate? {
  claim if result is some(key) {
    has_no_clash(was.table.column(key.field)) and has_no_clash(now.table.column(key.field))
  }

  // Rule 8.
  claim if is_table_of(was.table, was.tree, kind, was.layout)
      and is_table_of(now.table, now.tree, kind, now.layout)
      and are_columns(
        kind, was.tree, was.table, now.tree, now.table, was.layout.covers, now.layout.covers,
      )
      and result is some(key) {
    not is_value_attribute(key.field)
  }

  (left, right) = (was.or_stand_in(), now.or_stand_in())
  var fields = Set.of(namesakes.keys)
  if was.layout.named_by.get(kind) is some(by) {
    fields = Set.of([Field.attribute(by)])  // Its parent's key may depend on that.
  } else if left.table.has_siblings or right.table.has_siblings {
    fields.extend(all_fields(left, right))
  }

  // Rule 8 holds of the kind's own records too, whatever a stand-in's are like.
  if fields.any(field => is_value_attribute(field)) and not column_namers(was, now).is_empty() {
    fields.retain(field => not is_value_attribute(field))
  }

  candidates = candidates_among(fields, kind, left, right, namesakes.counting)
  try candidates.max_by(candidate => candidate.rank(namesakes))
}

fn all_fields(was: KindView, now: KindView) -> List<Field> {
  was.table.columns.keys() + now.table.columns.keys()
}

// Weighs those of the fields that could be the key.
fn candidates_among(
  fields: Set<Field>,
  kind: Kind,
  was: KindView,
  now: KindView,
  counting: Set<Field>,
) -> List<Candidate> {
  claim every candidate in result {
    fields.has(candidate.field)
      and has_no_clash(was.table.column(candidate.field))
      and has_no_clash(now.table.column(candidate.field))
  }

  if fields.is_empty() { return [] }
  namers = column_namers(was, now)
  var trial = Trial(was, now), candidates = List<Candidate>(), in_common = Map<(Id, Id), Int>()
  for field in fields {
    if not can_be_key(field, was.table, now.table) { continue }

    // In columns such as <field name="qty" value="5"/>, @value may well pair more of them than
    // @name does, but it would turn each edit into a removal and an addition.
    if is_value_attribute(field) and not namers.is_empty() { continue }
    matches = trial.matches(field)
    candidates.push(
      weigh(kind, field, namers, counting.has(field), was, now, matches, edit in_common)
    )
  }

  without_misleading(candidates, was.table.records.size)
}

// A field that gives a record's place in its list pairs whichever records have the same place. That
// misleads in two ways, and the score alone guards against neither.
fn without_misleading(take candidates: List<Candidate>, old_records: Size) -> List<Candidate> {
  // After a reordering its pairs disagree, but it may be the only candidate, and then it's worse
  // than no key. This goes by its name, such as `rank`, whether or not it's a row number.
  candidates.retain(it => it.hint is not :position or 2 * it.agreement >= it.compared)

  // Where new rows took the places of deleted ones, a row number has more pairs than the real key,
  // and so may agree on more values.
  if candidates.any(it => it.is_named_like_an_id and 2 * it.pairs > old_records) {
    candidates.retain(it => not it.is_row_number)
  }

  candidates
}

// Most fields pair the same records, so `in_common` remembers each pair's count.
fn weigh(
  kind: Kind,
  field: Field,
  namers: [Text],
  counts_records: Bool,
  was: KindView,
  now: KindView,
  matches: Matches,
  edit in_common: Map<(Id, Id), Int>,
) -> Candidate {
  var compared = 0, agreement = 0
  for (old_id, new_id) in matches.pairs {
    compared += value_count(now.tree, new_id) - 1
    agreement += in_common.get_or_insert_by(
      (old_id, new_id),
      () => values_in_common(was, old_id, now, new_id),
    ) - 1
  }

  // However the columns' names are spelled, they rank as @name does, except against each other.
  name_comes_back = field is :attribute(name) and namers.has(name)
  hint = hint_for(kind, if name_comes_back and namers.size == 1 { by_name } else { field })
  is_named_like_an_id = hint is :identifier | :reference and not name_comes_back
  Candidate {
    field,
    hint,
    name_comes_back,
    is_named_like_an_id,
    is_row_number: counts_records and not is_named_like_an_id,
    values: matches.values,
    pairs: matches.pairs.size,
    compared,
    agreement,
  }
}

fn value_count(tree: Document, id: Id) -> Int {
  content = tree.content(id)
  content.attributes.size + tree.children(id).size + if content.text.is_empty() { 0 } else { 1 }
}

fn values_in_common(was: KindView, old_id: Id, now: KindView, new_id: Id) -> Int {
  values = Set.of(fields_of(was.tree, old_id, was.layout))
  text = was.tree.content(old_id).text
  has_same_text = not text.is_empty() and text == now.tree.content(new_id).text
  fields_of(now.tree, new_id, now.layout).count(value => value.1 is not none and values.has(value))
    + if has_same_text { 1 } else { 0 }
}
