// Finds the columns in the heading of a file of loads.
import ./sheet { find_column, has_one_column, is_headed, split_cells }

// A day's file mixes farmers and crops, so it needs a column for each.
pub table Scope | usual_names: [Str] {
  one_ticket    | ["load", "loaded", "empty", "moisture", "dockage"]
  whole_day     | ["load", "loaded", "empty", "moisture", "dockage", "farmer", "crop"]
}

// The cells of a file's first heading, and where each column is among them.
pub type Columns {
  pub readonly headings: List<Text>,
  pub readonly name: Size,
  pub readonly loaded: Size,
  pub readonly empty: Size,
  pub readonly moisture: Size,
  pub readonly dockage: Size,
  pub readonly account: AccountColumns?,
  pub readonly crops: List<Size>,
}
  claim every at in [@name, @loaded, @empty, @moisture, @dockage] { at < @headings.size }
  claim if @account is some(at) { at.farmer < @headings.size and at.crop < @headings.size }
  claim every at in @crops { at < @headings.size }

pub data AccountColumns { farmer: Size, crop: Size }

fn find_crop_columns(headings: [Text]) -> List<Size> {
  claim every at: Size {
    result.has(at) == (at < headings.size and headings[at].equals_no_case_ascii("crop"))
  }

  var found = List<Size>()
  for at, heading in headings {
    if heading.equals_no_case_ascii("crop") { found.push(at) }
  }

  found
}

pub fn read_columns(line: Str, scope: Scope) -> Columns {
  claim succeeds
    == (split_cells(line) returns cells
      and every wanted in ["load", "loaded", "empty", "moisture", "dockage"] {
        has_one_column(cells, wanted)
      }
      and (scope is :one_ticket
        or (has_one_column(cells, "farmer") and has_one_column(cells, "crop"))))

  // No reading is taken from another's column.
  claim if succeeds {
    cells = split_cells(line)
    result.headings == cells
      and is_headed(cells, result.name, "load")
      and is_headed(cells, result.loaded, "loaded")
      and is_headed(cells, result.empty, "empty")
      and is_headed(cells, result.moisture, "moisture")
      and is_headed(cells, result.dockage, "dockage")
  }

  claim if succeeds { (result.account is none) == (scope is :one_ticket) }
  claim if succeeds and result.account is some(at) {
    cells = split_cells(line)
    is_headed(cells, at.farmer, "farmer") and is_headed(cells, at.crop, "crop")
  }

  claim if succeeds and scope is :one_ticket {
    result.crops == find_crop_columns(split_cells(line))
  }

  headings = split_cells(line)
  Columns {
    headings,
    name: find_column(headings, "load"),
    loaded: find_column(headings, "loaded"),
    empty: find_column(headings, "empty"),
    moisture: find_column(headings, "moisture"),
    dockage: find_column(headings, "dockage"),
    account: match scope {
      :one_ticket => none
      :whole_day => AccountColumns {
        farmer: find_column(headings, "farmer"),
        crop: find_column(headings, "crop"),
      }
    },
    crops: if scope is :one_ticket { find_crop_columns(headings) } else { [] },
  }
}
