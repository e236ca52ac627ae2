// A table with a row for each traveler, as the book and the journal's ledger have.
import fields
import extra/data_table

// A column of whole numbers is drawn as figures. `profile` draws the one that says who a row is.
pub view TravelerTable<T: fields.Fields + Owned + Copy>(
  table: data_table.table<T>,
  label: Str,
  profile: view(T),
  cards: Bool = true,
) {
  <data_table.Table class="traveler-table" table={table} label={label} cards={cards}>
    view cell(row, field) {
      if fields.values(row).first_where(part => part.name == field)?.value is some(:int(figure)) {
        <span class="figure" class.nought={figure == 0}>{figure}</span>
      } else {
        profile(row)
      }
    }
  </data_table.Table>
}
