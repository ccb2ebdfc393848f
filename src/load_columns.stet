// Finds the columns in the heading of a file of loads.
import ./sheet { find_column, has_one_column, is_headed, split_cells }

// A day's file mixes farmers and crops, so it needs a column for each.
pub table Scope | usual_names: [Str] {
  one_ticket    | ["load", "loaded", "empty", "moisture", "dockage"]
  whole_day     | ["load", "loaded", "empty", "moisture", "dockage", "farmer", "crop"]
}

// The cells of a file's first heading, and where each column is among them.
pub type Columns {
  pub readonly headings: List<Text>,
  pub readonly name: Size,
  pub readonly loaded: Size,
  pub readonly empty: Size,
  pub readonly moisture: Size,
  pub readonly dockage: Size,
  pub readonly farmer: Size?,
  pub readonly crops: List<Size>,     // Sheets that were merged may each bring one.
  pub readonly caseless: List<Size>,  // A repeat may spell these cells in another case.
}
  claim every at in [@name, @loaded, @empty, @moisture, @dockage] { at < @headings.size }
  claim if @farmer is some(at) { at < @headings.size }
  claim every at in @crops { at < @headings.size }
  claim every at in @caseless { at < @headings.size }

fn find_crop_columns(headings: [Text]) -> List<Size> {
  claim every at: Size {
    result.has(at) == (at < headings.size and headings[at].equals_no_case_ascii("crop"))
  }

  claim result.size == headings.count(heading => heading.equals_no_case_ascii("crop"))

  var found = List<Size>()
  for at, heading in headings {
    if heading.equals_no_case_ascii("crop") { found.push(at) }
  }

  found
}

pub fn read_columns(line: Str, scope: Scope) -> Columns {
  claim succeeds
    == (split_cells(line) returns cells
      and every wanted in ["load", "loaded", "empty", "moisture", "dockage"] {
        has_one_column(cells, wanted)
      }
      and (scope is :one_ticket
        or (has_one_column(cells, "farmer") and has_one_column(cells, "crop"))))

  // No reading is taken from another's column.
  claim if succeeds {
    cells = split_cells(line)
    result.headings == cells
      and is_headed(cells, result.name, "load")
      and is_headed(cells, result.loaded, "loaded")
      and is_headed(cells, result.empty, "empty")
      and is_headed(cells, result.moisture, "moisture")
      and is_headed(cells, result.dockage, "dockage")
  }

  claim if succeeds { result.crops == find_crop_columns(split_cells(line)) }

  // Only a day's file has farmers. It has one column of crops, and case is ignored in just those
  // two.
  claim if succeeds and scope is :one_ticket { result.farmer is none and result.caseless == [] }
  claim if succeeds and scope is :whole_day {
    cells = split_cells(line)
    result.farmer is some(farmer_at)
      and result.crops is [crop_at]
      and is_headed(cells, farmer_at, "farmer")
      and is_headed(cells, crop_at, "crop")
      and result.caseless == [farmer_at, crop_at]
  }

  headings = split_cells(line)
  var columns = Columns {
    headings,
    name: find_column(headings, "load"),
    loaded: find_column(headings, "loaded"),
    empty: find_column(headings, "empty"),
    moisture: find_column(headings, "moisture"),
    dockage: find_column(headings, "dockage"),
    farmer: none,
    crops: find_crop_columns(headings),
    caseless: [],
  }

  if scope is :whole_day {
    farmer = find_column(headings, "farmer")
    columns.farmer = farmer
    columns.caseless = [farmer, find_column(headings, "crop")]
  }

  columns
}
