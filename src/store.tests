import system { FakeDisk }
import ./catalog { Addition }
import ./samples { add_sql }

fn add_office(edit catalog: Catalog) {
  sql = """
    CREATE TABLE t (a INT, b TEXT);
    CREATE VIEW every_a AS SELECT a FROM t;
    CREATE VIEW some_a AS SELECT x.a FROM t x, t y WHERE x.b = y.b AND y.b = 'k';
    """

  _ = add_sql(edit catalog, sql)
}

with Fs, Disk, FileInfo, FileControl = FakeDisk.new()

test "a catalog reads back" {
  expect load("office") fails StoreError.missing
  expect update("office", false, add_office) fails StoreError.missing
  update("office", true, add_office)

  var expected = Catalog()
  add_office(edit expected)
  expect encode(load("office")) == encode(expected) and load("office").entries.size == 2
}

test "any changed bit or lost ending is noticed" {
  var catalog = Catalog()
  add_office(edit catalog)
  var contents = encode(catalog)
  for at in 0..contents.size {
    expect decode(contents[..at]) fails StoreError.damaged
    contents[at] ^= 1 << (at % 8)
    expect decode(contents) fails StoreError.damaged
    contents[at] ^= 1 << (at % 8)
  }
}

test "a damaged catalog isn't written over" {
  io.make_folders("office")
  io.save("office/catalog", header)
  expect update("office", true, add_office) fails StoreError.damaged
  expect io.read("office/catalog") == header.bytes
}

// An earlier version of the program wrote this, from example/office.sql.
const earlier_catalog: [u8] = embed "golden/office.catalog"
const earlier_sql: Str = embed "../example/office.sql"

test "a catalog that an earlier version saved still passes the check" {
  catalog = decode(earlier_catalog)
  expect catalog.entries.size == 5

  var again = Catalog()
  _ = add_sql(edit again, earlier_sql)
  expect encode(catalog) == encode(again)
}

test "an earlier version's queries are already there, in any spelling" {
  var catalog = decode(earlier_catalog)
  additions = add_sql(edit catalog, earlier_sql.replace("Customers", "[CUSTOMERS]"))
  expect additions == List.filled(7, Addition.already_there)
}
