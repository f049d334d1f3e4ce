// The names of people and departments: what counts as one, and which spellings are the same.
import unicode

fn is_visible(char: Char) -> Bool {
  not char.is_space() and not unicode.is_default_ignorable(char)
}

// Such a name is blank, whether it's in a CSV file or in the rules.
pub fn shows_nothing(name: Str) -> Bool { not name.chars.any(char => is_visible(char)) }

// Unicode calls some marks letters, such as the quote mark U+02BA, but puts them in no script.
fn is_letter_or_digit(char: Char) -> Bool {
  match unicode.category(char) {
    :modifier_letter => unicode.script(char) is not :common
    :decimal_number | :letter_number | :other_number => true
    else => unicode.is_letter(char)
  }
}

// A person or a department. A ditto mark or a dash isn't one.
pub type Name = Text where it.chars.any(char => is_visible(char) and is_letter_or_digit(char))

// Each name's first spelling, by its key.
type Spellings = Map<Text, Name>

// Gives each person or department one spelling, the first that was seen, so that "ann  lee" can't
// escape the overtime and the overlaps of "Ann Lee".
pub type Names {
  people: Spellings,
  departments: Spellings,          // A department isn't the person whose name it has.
  listed_departments: Set<Text>?,  // These are keys, so the list has no say in the spelling.
}

// Without a list of departments, any is allowed.
pub fn Names.new(departments: [Text]? = none) -> Names {
  Names {
    people: Map(),
    departments: Map(),
    listed_departments: departments.map(listed => Set.of(listed.map(name => key_of(name)))),
  }
}

fn single_spaced(name: Str) -> Text { unicode.words(name).join(" ") }

// Two names are the same if their keys are.
pub fn key_of(name: Str) -> Text {
  visible = unicode.split_where(name, char => unicode.is_default_ignorable(char)).join("")
  unicode.name_key(single_spaced(visible))
}

fn first_spelling(edit spellings: Spellings, name: Name) -> Name {
  spaced = Name.of(single_spaced(name)) else panic("spacing keeps every letter and digit")
  spellings.get_or_insert(key_of(name), spaced)
}

pub fn Names.person(edit self, name: Name) -> Name { first_spelling(edit @people, name) }

// It's none if there's a list that doesn't have it.
pub fn Names.department(edit self, name: Name) -> Name? {
  if @listed_departments is some(listed) and not listed.has(key_of(name)) { return none }
  first_spelling(edit @departments, name)
}
