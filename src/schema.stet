// The tables that queries are written against.
import unicode
import ./value { Kind }

// `is_required` means NOT NULL.
pub data Column { name: Text, kind: Kind, is_required: Bool = false }
pub data Table { name: Text, columns: List<Column> }

// As in SQL, two names are the same if they differ only in case.
pub fn name_key(name: Str) -> Text { unicode.fold_simple(name) }

expect name_key("Größe") == name_key("GRÖßE")
