// Facts about lists, for the proofs that no incident is counted twice or left out.
import ../share/incident { Incident }
import ./state { State }

// A list that has just the wanted incidents, and no id twice, adds up to the same as they do.
pub proof fn has_each_once(rows: [(Text, Incident)], db: State, is_wanted: fn(Incident) -> Bool) {
  require rows.all_distinct(row => row.0)
  require every row in rows {
    identical(db.incidents.row(row.0), some(row.1)) and is_wanted(row.1)
  }

  require every id: Text {
    if db.incidents.row(id) is some(saved) and is_wanted(saved) {
      any row in rows { row.0 == id }
    }
  }

  spec wanted = db.incidents.entries().filter(row => is_wanted(row.1))
  claim is_permutation(rows, wanted)

  prove every row in rows {
    any entry in db.incidents.entries() { entry.0 == row.0 }
  }

  prove every row in rows {
    any entry in db.incidents.entries() { identical(row, entry) }
  }

  same_rows(rows, wanted)
}

proof fn same_rows<V: Exact>(found: [(Text, V)], wanted: [(Text, V)]) {
  require found.all_distinct(row => row.0) and wanted.all_distinct(row => row.0)
  require every row in found {
    any other in wanted { identical(row, other) }
  }

  require every row in wanted {
    any other in found { identical(row, other) }
  }

  claim is_permutation(found, wanted)
}

pub proof fn splits_in_two<T: Exact>(
  items: [T],
  is_either: fn(T) -> Bool,
  is_one: fn(T) -> Bool,
  is_other: fn(T) -> Bool,
) {
  require every item in items {
    is_either(item) == (is_one(item) or is_other(item)) and not (is_one(item) and is_other(item))
  }

  claim is_permutation(items.filter(is_one) + items.filter(is_other), items.filter(is_either))

  if items.size > 0 {
    splits_in_two(items[..items.size - 1], is_either, is_one, is_other)
  }
}
