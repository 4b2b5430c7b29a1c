// The lists that `duplicates` and `hierarchy` print, and what each tells its reader about rows.
import ./catalog { Catalog }
import ./mapping { contains }

// Both names are in the catalog, and the first query gives every row that the second does.
pub spec fn covers(catalog: Catalog, broad: Text, narrow: Text) -> Bool {
  any _, above in catalog.entries {
    above.name == broad and any _, below in catalog.entries {
      below.name == narrow and contains(above.written.query.select, below.written.query.select)
    }
  }
}

pub spec fn all_cover(catalog: Catalog, broad: [Text], narrow: [Text]) -> Bool {
  every first in broad {
    every second in narrow { covers(catalog, first, second) }
  }
}

// The queries on a line give the same rows, and any two that are filed together share a line.
pub spec fn are_duplicates(lines: [List<Text>], catalog: Catalog) -> Bool {
  (every names in lines { all_cover(catalog, names, names) })
    and every _, first in catalog.entries {
      every _, second in catalog.entries {
        if first.name != second.name and first.place.group == second.place.group {
          any names in lines { names.has(first.name) and names.has(second.name) }
        }
      }
    }
}

pub fn duplicates(catalog: Catalog) -> List<List<Text>> {
  claim if catalog.is_true() { are_duplicates(result, catalog) }

  catalog.members().values().filter(names => names.size > 1)
}
