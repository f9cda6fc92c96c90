table Gap  | text: Str {
  closed   | ""
  space    | " "
  doubled  | "  "
  no_break | "\u{a0}"
  thin     | "\u{2009}"
}

table Unseen      | text: Str {
  nothing         | ""
  zero_width      | "\u{200b}"
  soft_hyphen     | "\u{ad}"
  byte_order_mark | "\u{feff}"
}

type Accent = plain | one_character | two_characters
type Capitals = initials | upper | lower | vowel_too

// A way to type "Léon Oak", or "Leon Oak", which is another name. There may be a gap after any
// letter but the last.
data Spelling { accent: Accent, capitals: Capitals, gaps: [Gap; 6], unseen: [Unseen; 3] }

fn Spelling.name(self) -> Name {
  [first, middle, last] = @unseen
  vowel = match @accent {
    :plain => "e{middle.text}"
    :one_character => "\u{e9}{middle.text}"
    :two_characters => "e{middle.text}\u{301}"
  }

  letters: List<Text> = match @capitals {
    :initials => ["L", vowel, "o", "n", "O", "a", "k"]
    :upper => ["L", unicode.upper(vowel), "O", "N", "O", "A", "K"]
    :lower => ["l", vowel, "o", "n", "o", "a", "k"]
    :vowel_too => ["L", unicode.upper(vowel), "o", "n", "O", "a", "k"]
  }

  var words = copy letters[0]
  for at, gap in @gaps { words.add("{gap.text}{letters[at + 1]}") }
  "{first.text}{words}{last.text}"
}

type Named = publisher | writer | track | edition

// Adds an entry with this name. `id` names the writer that a publisher needs, or a track's edition.
fn Named.add_to(self, edit entry: AlbumEntry, name: Name, id: Name) {
  match self {
    :publisher => entry.writers.push(Writer { name: id, publisher: name, controlled: false })
    :writer => entry.writers.push(Writer { ..entry.writers[0], name })
    :track => {
      entry.tracks.push(Track { ..entry.tracks[0], title: name })
      entry.editions.push(EditionEntry { name: id, tracks: [name] })
    }
    :edition => entry.editions.push(EditionEntry { ..entry.editions[0], name })
  }
}

test "names are only told apart by their letters, and publishers never by their capitals" (
  kind: Named,
  one: Spelling,
  other: Spelling,
) {
  answer = refusal(entry => {
    kind.add_to(edit entry, one.name(), "One")
    kind.add_to(edit entry, other.name(), "Other")
  })

  are_two_names = (one.accent is :plain) != (other.accent is :plain)
    or (kind is not :publisher and one.capitals != other.capitals)
  share_a_publisher = kind is :publisher and one.name() == other.name()
  expect (answer == "accepted") == (are_two_names or share_a_publisher)
}

fn refusal_of_publishers(one: Name, other: Name) -> Text {
  refusal(entry => {
    entry.writers[0].publisher = one
    entry.writers[2].publisher = other
  })
}

test "a publisher's capitals may follow another language's rules" {
  (one, other) = each(
    ("Straße", "STRASSE"),
    ("Ήχος", "ΉΧΟΣ"),
    ("Мелодия", "мелодия"),
    ("Işık Müzik", "IŞIK MÜZİK"),
    ("Iris", "IRIS"),
  )
  expect refusal_of_publishers(one, other)
    == "the publisher \"{one}\" is also spelled \"{other}\", with other capitals"
}

// Ways to type a letter, and which letter each one counts as.
table Letter     | text: Str  | counts_as: Str {
  small          | "i"        | "i"
  capital        | "I"        | "i"
  dotless        | "ı"        | "i"
  dotted         | "İ"        | "i"
  dotted_in_two  | "I\u{307}" | "i"
  dotted_lowered | "i\u{307}" | "i"
  acute          | "í"        | "í"
  capital_acute  | "Í"        | "í"
  dotless_acute  | "ı\u{301}" | "í"
  hooked         | "į"        | "į"
  dotted_hooked  | "İ\u{328}" | "į"
  z              | "z"        | "z"
  dotted_z       | "Ż"        | "ż"
}

test "two publishers are told apart just by their letters, of which i, ı, I and İ are one" {
  names = Letter.all.flat_map(first => Letter.all.map(second => (first, second)))
  var misjudged = List<(Text, Text)>()
  for (a, b) in names {
    for (c, d) in names.filter(each => each != (a, b)) {
      (one, other) = ("{a.text}{b.text}", "{c.text}{d.text}")
      are_two = a.counts_as != c.counts_as or b.counts_as != d.counts_as
      if (refusal_of_publishers(one, other) == "accepted") != are_two {
        misjudged.push((one, other))
      }
    }
  }

  expect misjudged == []
}

test "no publisher is accepted beside its own capitals or small letters, in any script" {
  for code in u32(0)..0x20000 {
    char = Char.of(code) else continue
    if not unicode.is_upper(char) and not unicode.is_lower(char) { continue }

    name = "Iıiİ{char}"
    for other in [unicode.upper(name), unicode.lower(name)] {
      expect refusal_of_publishers(name, other)
        == "the publisher \"{name}\" is also spelled \"{other}\", with other capitals"
    }
  }
}
