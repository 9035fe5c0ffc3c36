// The columns of a plot's file. The page writes them in this order, and reads them in any.

pub type Role = required | optional | limit

// The habitat column has to be there, or a misspelled heading would leave those trees unprotected.
pub table Column    | role: Role {
  tag               | :required
  species           | :required
  x                 | :required
  y                 | :required
  dbh               | :required
  quality           | :required
  habitat           | :required
  height            | :optional
  crown_radius      | :optional
  mark              | :optional
  mark_order        | :optional
  min_density       | :limit
  max_gap_feet      | :limit
  buffer_feet       | :limit
  min_canopy_inches | :limit
}

// A row with one of these for its species is a point of the boundary or of a stream, and not a
// tree.
pub type Landmark = corner | stream

pub fn columns_with(role: Role) -> List<Column> { Column.all.filter(it => it.role == role) }
