// Reads the heirs' names, shares and limits.
part of inventory

// Whether these are the heirs that were entered, each with their own limits and their exact share.
spec fn are_heirs_of(heirs: [Heir], entries: [HeirEntry]) -> Bool {
  heirs.size == entries.size and every at, entry in entries {
    heirs[at].name == entry.name
      and heirs[at].cash_limit == entry.cash_limit.units
      and heirs[at].yearly_limit == entry.yearly_limit.units
      and heirs[at].wait_limit == entry.wait_limit.units
      and heirs[at].parts * entry.share.denominator
        == entry.share.numerator * heirs.sum(heir => heir.parts)
  }
}

fn read_heirs(entries: [HeirEntry]) -> List<Heir> {
  claim if succeeds { are_heirs_of(result, entries) }

  names = entries.map(entry => Text(entry.name))
  if first_repeat(names) is some(at) { fail Problem.repeated_heir(names[at]) }
  parts = shares.to_parts(entries.map(entry => entry.share)) catch e {
    match e {
      :not_whole(sum, out_of) => fail Problem.shares_not_whole(sum, out_of)
      :too_fine => fail Problem.shares_too_fine
    }
  }

  heirs = List.filled_by(entries.size, at => Heir {
    name: entries[at].name,
    parts: parts[at],
    cash_limit: entries[at].cash_limit.units,
    yearly_limit: entries[at].yearly_limit.units,
    wait_limit: entries[at].wait_limit.units,
  })

  heirs
}

// Without terms these limits would go unused, and a lot that the heir could keep might be sold.
fn check_no_instalments(heirs: [Heir]) {
  claim succeeds == every heir in heirs { heir.yearly_limit == 0 and heir.wait_limit == 0 }

  for heir in heirs {
    if heir.yearly_limit > 0 { fail Problem.no_terms(heir.name, "yearly_limit") }
    if heir.wait_limit > 0 { fail Problem.no_terms(heir.name, "wait_limit") }
  }
}
