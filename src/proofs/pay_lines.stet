// The step from a person's priced time to the kinds of time that each get a pay line.
part of pay_lines

spec fn Selection.in_kinds(
  self,
  person: Str,
  kinds: [MapEntry<(Name, Terms), List<(Stretch, Terms)>>],
) -> Int {
  kinds.sum(kind => @in_priced(person, kind.value))
}

proof fn kinds_add_up(
  selection: Selection,
  person: Str,
  priced: [(Stretch, Terms)],
  by_kind: Map<(Name, Terms), List<(Stretch, Terms)>>,
) {
  require every (stretch, terms) in priced { by_kind.has((stretch.shift.department, terms)) }
  require every kind, alike in by_kind {
    identical(alike, priced.filter(((stretch, terms)) => (stretch.shift.department, terms) == kind))
  }

  claim selection.in_kinds(person, by_kind.entry_list()) == selection.in_priced(person, priced)

  sum_by_groups(
    priced,
    ((stretch, terms)) => (stretch.shift.department, terms),
    by_kind,
    ((stretch, terms)) => if selection.has(person, stretch.shift.department, terms) {
      stretch.minutes
    } else {
      0
    },
  )
}

proof fn picks_all_or_none(
  selection: Selection,
  person: Str,
  department: Str,
  terms: Terms,
  alike: [(Stretch, Terms)],
) {
  require every (stretch, own) in alike { stretch.shift.department == department and own == terms }

  claim selection.in_priced(person, alike)
    == if selection.has(person, department, terms) {
      alike.sum(((stretch, _)) => stretch.minutes)
    } else {
      0
    }
}
