// What the tests of several modules share.
import ./tables { Table }

const table_bytes: [u8] = embed "../examples/table.txt"

pub fn table_text() -> Text { table_bytes.utf8() else panic("the example table is text") }

pub fn example_table() -> Table {
  tables.parse(table_text()) catch _ { panic("the example table is valid") }
}
