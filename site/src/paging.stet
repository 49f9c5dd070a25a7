// The footer of a table that's usually short enough to need none.
import fields
import extra/data_table

const usual_page_size = data_table.Query {}.page_size

// A long list has it even on one page, so that "Rows per page" can be changed back.
pub view Footer<T: fields.Fields + Owned + Copy>(table: data_table.table<T>) {
  if table.page_count > 1 or table.records.size > usual_page_size {
    <data_table.Footer table={table}/>
  }
}
