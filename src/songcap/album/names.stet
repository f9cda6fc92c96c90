// Refuses a name that's listed twice, or that's spelled in two ways.
part of album

import unicode

fn refuse_clashing_names(entry: AlbumEntry) {
  publishers = entry.writers.map(writer => writer.publisher)
  writers = entry.writers.map(writer => writer.name)
  tracks = entry.tracks.map(track => track.title)
  editions = entry.editions.map(edition => edition.name)

  refuse_repeats("the writer", writers)
  refuse_repeats("the track", tracks)
  refuse_repeats("the edition", editions)

  refuse_lookalikes("the publisher", publishers)
  refuse_lookalikes("the writer", writers)
  refuse_lookalikes("the track", tracks)
  refuse_lookalikes("the edition", editions)

  // A publisher is the one name that isn't checked against a list, so a slip in its capitals would
  // go unnoticed.
  if two_spellings(publishers, without_case) is some((first, other)) {
    fail AlbumProblem.other_capitals(first, other)
  }
}

fn refuse_repeats(what: Str, names: [Text]) {
  claim succeeds == names.all_distinct(name => name)

  var seen = Set<Text>()
  for name in names {
    if not seen.add(name) { fail AlbumProblem.repeated(what, name) }
  }
}

// Names are matched exactly, so one that's spelled in two ways would be taken for two. A publisher
// would then have two statements, and the clerk couldn't see why.
fn refuse_lookalikes(what: Str, names: [Text]) {
  if two_spellings(names, appearance) is some((first, _)) {
    fail AlbumProblem.lookalike(what, first)
  }
}

// Returns the first two names that differ but have the same key, in their order.
fn two_spellings(names: [Text], key: fn(Str) -> Text) -> (Text, Text)? {
  var spellings = Map<Text, Text>()
  for name in names {
    first = spellings.get_or_insert(key(name), name)
    if first != name { return (first, name) }
  }

  none
}

// What a reader sees of a name: no spaces or invisible characters, and each accent encoded one way.
fn appearance(name: Str) -> Text {
  var visible = ""
  for char in name.chars {
    if entries.is_visible(char) { visible.push_char(char) }
  }

  unicode.nfc(visible)
}

// Returns the same text for names whose appearances differ only in upper or lower case. In Turkish,
// the capital of i is İ, and I is the capital of ı. A name may mix languages, so all four count as
// one letter.
fn without_case(name: Str) -> Text {
  // With its accents taken apart, İ is an i and then this mark.
  dot_above = '\u{307}'

  var key = "", is_on_i = false
  for char in unicode.nfd(unicode.name_key(appearance(name))).replace("ı", "i").chars {
    if unicode.category(char) is not :nonspacing_mark { is_on_i = char == 'i' }
    if not (is_on_i and char == dot_above) { key.push_char(char) }
  }

  key
}
