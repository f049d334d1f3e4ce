// The pay rates file.
import ./calendar { Day }
import ./names { Name, Names }
import ./pricing { Rate }
import ./sheet

// Without a department it's for any department, and without `from` it has always been in effect.
data Entry { department: Name?, from: Day?, rate: Rate }

pub type Rates { by_person: Map<Text, List<Entry>> }

fn Entry.applies(self, department: Str, day: Day) -> Bool {
  (@department else department) == department and (@from else day) <= day
}

// A department's own rate beats a general one, and then a later rate beats an earlier one.
fn Entry.rank(self) -> (Bool, Int) { (@department is not none, @from else Int.min_value()) }

spec fn is_in_effect(entry: Entry, department: Str, day: Day) -> Bool {
  (entry.department is none or entry.department == department)
    and not (entry.from is some(from) and day < from)
}

spec fn beats(entry: Entry, other: Entry) -> Bool {
  if (entry.department is none) != (other.department is none) { return other.department is none }
  from = entry.from else return false
  other_from = other.from else return true
  from > other_from
}

// Whether `found` is one of this person's rates that's in effect for the work and that no other
// beats, or rightly says that there's none.
pub spec fn Rates.is_rate_for(self, person: Str, department: Str, day: Day, found: Rate?) -> Bool {
  entries = @by_person.get(person) else return found is none
  rate = found else return not entries.any(entry => is_in_effect(entry, department, day))
  any entry in entries {
    entry.rate == rate and is_in_effect(entry, department, day) and every other in entries {
      not (is_in_effect(other, department, day) and beats(other, entry))
    }
  }
}

// Whether the file has any row for this person, whatever its department and date.
pub fn Rates.has(self, person: Str) -> Bool { @by_person.has(person) }

pub fn Rates.find(self, person: Str, department: Str, day: Day) -> Rate? {
  claim @is_rate_for(person, department, day, result)

  entries = try @by_person.get(person)
  entries.filter(entry => entry.applies(department, day)).max_by(entry => entry.rank())?.rate
}

// A spreadsheet may shorten a number to 1.23E+05, which has lost digits.
fn read_rate(cell: Str) -> Rate? {
  if not cell.bytes.all(byte => byte.is_digit() or byte == '.') { return none }
  Rate.of(try pricing.Amount.read(cell))
}

pub fn parse(text: Str, edit names: Names) -> Rates {
  var by_person = Map<Text, List<Entry>>()
  sheet.each_row(text, ["person", "rate"], ["department", "from"], row => {
    person = row.person(edit names)
    department = row.optional_department(edit names)
    from = row.optional("from").map(cell => sheet.read_day("from", cell))
    cell = row.required("rate")
    rate = read_rate(cell)
      else fail sheet.bad_cell("rate", cell, "isn't a number from 0 to 1000000 with up to 4 places")

    edit entries = by_person.get_or_insert(person, [])
    if entries.any(entry => entry.department == department and entry.from == from) {
      fail sheet.BadRow { reason: "{person} already has a rate with this department and date" }
    }

    entries.push(Entry { department, from, rate })
  })

  Rates { by_person }
}
