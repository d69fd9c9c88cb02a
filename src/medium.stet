// The optical properties of a coating material or of the lens's glass.

pub type Positive = F64 where 0.0 < it <= F64.max_value(), "must be above 0"

pub type Extinction = F64
  where 0.0 <= it <= F64.max_value(), "must be 0 or more, since a negative k would create light"

// The complex refractive index n + ik. A medium with k above 0 absorbs light.
pub data Index { n: F64, k: F64 }

// One row of an index table. A row with no wavelength holds for every color.
pub data IndexRow { nm: Positive? = none, n: Positive, k: Extinction = 0.0 }

pub type IndexTable = List<IndexRow>
  where is_index_table(it), "must be one row with no nm, or rows in order of rising nm"

fn is_index_table(rows: [IndexRow]) -> Bool {
  if rows is [only] and only.nm is none { return true }

  var previous = 0.0
  for row in rows {
    nm = row.nm else return false
    if nm <= previous { return false }
    previous = nm
  }

  not rows.is_empty()
}

// Interpolates between the two nearest rows. Returns none outside the table, since a guess there
// could pass a design that fails.
pub fn index_at(rows: IndexTable, wavelength_nm: F64) -> Index? {
  at = try rows.find_where(row => row.nm is not some(nm) or nm >= wavelength_nm)
  above = rows[at]
  above_nm = above.nm else wavelength_nm
  if above_nm == wavelength_nm { return Index { n: above.n, k: above.k } }

  below = try rows.get(at - 1)
  below_nm = try below.nm
  share = (wavelength_nm - below_nm) / (above_nm - below_nm)
  Index { n: below.n + share * (above.n - below.n), k: below.k + share * (above.k - below.k) }
}

// For a table and a wavelength of one brief, which brief.parse has checked against each other.
pub fn covered_index(rows: IndexTable, wavelength_nm: F64) -> Index {
  index_at(rows, wavelength_nm) else panic("a brief's tables cover its wavelengths")
}
