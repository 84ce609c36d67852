// Checks the names in the tables and in a study. Names are compared exactly, so a misspelled one
// could cut a chain of links or skip a form. Each has to be declared before it's used.
import unicode

// The things that have names.
pub table Kind  | noun: Str {
  field         | "field"
  combination   | "combination"
  activity_kind | "kind of activity"
  population    | "population"
  feature       | "feature"
  category      | "category"
  form          | "form"
  team          | "team"
  code          | "code"
  group         | "group"
  file          | "file"
  activity      | "activity"
}

pub type NameError =
  | blank(Kind)
  | look_alike(Kind, first: Text, second: Text)
  | unknown(Kind, name: Text, used_by: Text)

pub NameError is Shown {
  fn text(self) -> Text {
    match self {
      :blank(kind) => "the name of one {kind.noun} is blank"
      :look_alike(kind, first, second) =>
        "\"{first}\" and \"{second}\" look like the same {kind.noun}, so spell it one way"
      :unknown(kind, name, used_by) => "{used_by}: \"{name}\" isn't a declared {kind.noun}"
    }
  }
}

const dotless_i = '\u{131}'
const dot_above = '\u{307}'
const blank_braille = '\u{2800}'

// Two names of one kind look alike if they have the same look. A second spelling of a team or a
// code would cut a chain of links, so their looks leave out more than those of other names do.
pub fn look_of(kind: Kind, name: Str) -> Text {
  plain = with_one_letter_i(folded(name))
  if kind is :team | :code { letters_and_digits(plain) } else { plain }
}

// Leaves out case, invisible characters and the kind and amount of space, any of which pasted text
// can change unnoticed. Each accent becomes a character of its own, which follows its base.
fn folded(name: Str) -> Text {
  var visible = ""
  for c in name.chars {
    if not is_invisible(c) { visible.push_char(c) }
  }

  unicode.nfd(unicode.name_key(unicode.words(visible).join(" ")))
}

// Turkish pairs the cases of i differently, so it's the same letter with or without its dot.
fn with_one_letter_i(take name: Text) -> Text {
  if name.is_ascii() { return name }

  var kept = "", is_on_i = false
  for c in name.chars {
    letter = if c == dotless_i { 'i' } else { c }
    is_on_i = letter == 'i' or (is_on_i and is_accent(letter))
    if not (is_on_i and letter == dot_above) { kept.push_char(letter) }
  }

  kept
}

// An accent stays only if it's on a letter.
fn letters_and_digits(name: Str) -> Text {
  var kept = "", is_on_letter = false
  for c in name.chars {
    is_on_letter = unicode.is_letter(c) or (is_on_letter and is_accent(c))
    if is_on_letter or unicode.is_digit(c) { kept.push_char(c) }
  }

  kept
}

fn is_invisible(c: Char) -> Bool {
  unicode.is_default_ignorable(c)
    or c == blank_braille
    or (unicode.category(c) is :control and not c.is_space())
}

fn is_accent(c: Char) -> Bool {
  unicode.category(c) is :nonspacing_mark | :spacing_mark | :enclosing_mark
}

// No name is blank, and no two look alike.
pub spec fn are_distinct(kind: Kind, names: [Text]) -> Bool {
  opaque

  every at, name in names {
    not look_of(kind, name).is_empty()
      and every earlier in names[..at] { look_of(kind, earlier) != look_of(kind, name) }
  }
}

pub fn check_declared(kind: Kind, names: [Text]) {
  claim succeeds == are_distinct(kind, names)

  var spellings = Map<Text, Text>()
  for at, name in names {
    invariant every look: Text {
      spellings.has(look) == any earlier in names[..at] { look_of(kind, earlier) == look }
    }

    look = look_of(kind, name)
    if look.is_empty() { fail NameError.blank(kind) }
    if spellings.put(look, name) is some(first) { fail NameError.look_alike(kind, first, name) }
  }
}

pub fn check_used(kind: Kind, used: Set<Text>, used_by: Str, is_declared: fn(Str) -> Bool) {
  claim succeeds == every name in used { is_declared(name) }

  for name in used {
    if not is_declared(name) { fail NameError.unknown(kind, name, used_by) }
  }
}

// Says which thing a message is about, as in `file "answers"`.
internal fn Kind.label(self, name: Str) -> Text { "{@noun} \"{name}\"" }
