import ./grain { Load }
import ./load_row { Readings, wet_readings }
import ./samples { heading, wet_load }
import ./sheet { BadFile }

test "stray quotes don't swallow the loads between them" {
  rows = read("{heading}\",2,1,15,1\nB,80000,26000,18.5,2\n\",2,1,15,1\n")
  unclosed = Readings.impossible(:malformed, "a quote isn't closed")
  expect rows.map(row => row.readings) == [unclosed, wet_readings("B,80000,26000,18.5,2"), unclosed]
}

test "each line of a quoted note is read by itself" {
  rows = read("note,{heading}\"wet\n,B,80000,26000,18.5,2\nin places\",A,2,1,15,1\n")
  expect rows.map(row => row.readings) == [
    :impossible(:malformed, "a quote isn't closed"),
    wet_readings(",B,80000,26000,18.5,2"),
    :impossible(:malformed, "an unquoted cell contains a quote"),
  ]
}

test "a file needs text, and each heading once" {
  expect read([0xff]) fails BadFile { reason: "the file isn't UTF-8 text" }
  expect read(" \n") fails BadFile { reason: "the file is empty" }
  expect read("load,loaded,empty,moisture\n") fails BadFile {
    reason: "line 1: there's no column headed dockage",
  }

  expect read("\nEmpty,{heading}") fails BadFile {
    reason: "line 2: more than one column is headed empty",
  }

  expect read(heading).is_empty()
}

test "only a day's file needs one column each for the farmer and the crop" {
  (columns, reason) = each(
    ("crop", "there's no column headed farmer"),
    ("farmer", "there's no column headed crop"),
    ("farmer,crop,Farmer", "more than one column is headed farmer"),
    ("farmer,crop,Crop", "more than one column is headed crop"),
  )
  expect read("{columns},{heading}", :whole_day) fails BadFile { reason: "line 1: {reason}" }
  expect read("{columns},{heading}").is_empty()
}

// The rest writes files as different programs would, and joins them end to end.
type Column = load | loaded | empty | moisture | dockage | note

// Without any swaps, the columns are in the order above.
type Layout { swaps: List<(Column, Column)>, has_note: Bool }
type Style { is_quoted: Bool, is_upper: Bool, has_mark: Bool, has_crlf: Bool, ends_line: Bool }
type Export { style: Style, loads: List<Load> }

fn Layout.columns(self) -> List<Column> {
  var columns = List.filled_by(6, at => Column.all[at])
  for (a, b) in @swaps { columns.swap(Int(a), Int(b)) }
  columns.filter(column => @has_note or column != :note)
}

// A load's name and its note are words that a heading has too.
fn cell_of(load: Load, column: Column) -> Text {
  match column {
    :load => "load"
    :loaded => "{load.loaded}"
    :empty => "{load.empty}"
    :moisture => "{load.moisture}"
    :dockage => "{load.dockage}"
    :note => "\"empty, moisture, dockage, \"\"loaded\"\"\""
  }
}

fn Style.line(self, cells: [Text]) -> Text {
  cells.map(cell => if @is_quoted and not cell.has('"') { "\"{cell}\"" } else { cell }).join(",")
}

fn Export.text(self, layout: Layout) -> Text {
  columns = layout.columns()
  names = @style.line(columns.map(column => Text(column.name)))
  var lines: List<Text> = [if @style.is_upper { names.upper_ascii() } else { names }]
  for load in @loads {
    lines.push(@style.line(columns.map(column => cell_of(load, column))))
  }

  if @style.ends_line { lines.push("") }

  mark = if @style.has_mark { "\u{feff}" } else { "" }
  mark + lines.join(if @style.has_crlf { "\r\n" } else { "\n" })
}

fn loads_in(file: Str) -> List<Load> {
  read(file).filter_map(row => if row.readings is :possible(load, _) { load } else { none })
}

test "a file gives its own loads, however it's laid out" (file: Export, layout: Layout) {
  expect loads_in(file.text(layout)) == file.loads
}

test "files with the same columns can be joined" (files: [Export; 3], layout: Layout) {
  joined = files.map(file => file.text(layout)).join("\n")
  expect loads_in(joined) == files.flat_map(file => file.loads)
}

// Layouts that are nearly alike are the risk, since one's lines look like loads to the other.
test "joining files never changes a load's readings" (files: [Export; 2], layout: Layout) {
  [first, second] = files
  written = first.loads + second.loads
  for a in Column.all {
    for b in Column.all {
      swapped = Layout { ..layout, swaps: layout.swaps + [(a, b)] }
      found = loads_in(first.text(layout) + second.text(swapped)) catch BadFile { .. } { [] }
      for load in found { expect written.has(load) }
    }
  }
}
