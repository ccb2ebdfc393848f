import ./samples { heading, wet_load }

fn readings_of(line: Str) -> Readings { read("{heading}{line}")[0].readings }

test "a load's readings are read back as they were written" (load: Load) {
  expect readings_of("A,{load.loaded},{load.empty},{load.moisture},{load.dockage}")
    == :possible(load)
}

test "a spreadsheet's file is read, whatever its columns' order" {
  file = "\u{feff}\r\nDockage, Farm ,EMPTY,Loaded,Moisture, Load\r\n,,,,,\r\n"
    + "2%,Hill,\"26,000\", 80000 ,18.50%,\"Ng, 7\"\r\n"
  cells: List<Text> = ["2%", "Hill", "26,000", "80000", "18.50%", "Ng, 7"]
  expect read(file) == [Row { line: 4, name: "Ng, 7", cells, readings: :possible(wet_load) }]
}

test "a weight has to be whole pounds that a truck could weigh" {
  cell = each("", "0", "-5", "1000001", "99999999999999999999", "800.5", "800,5", "8O000", "1e5")
  reason = "\"{cell}\" isn't whole pounds from 1 to 1,000,000"
  expect readings_of("A,\"{cell}\",1,15,1") == :impossible("loaded weight {reason}")
  expect readings_of("A,9000,\"{cell}\",15,1") == :impossible("empty weight {reason}")
}

test "a whole weight may be written with a point and zeros" {
  expect readings_of("A,80000.0,\"26,000.00\",18.5,2") == :possible(wet_load)
}

type Places = Int where 0 <= it <= 6

fn loaded_weight_of(cell: Str) -> Int? {
  if readings_of("A,\"{cell}\",1,15,1") is :possible(load) { load.loaded } else { none }
}

test "a weight is read by its value, however many places it has" (load: Load, places: Places) {
  digits = each("{load.loaded}", load.loaded.with_commas())
  zeros = "0".repeat(places)
  expect loaded_weight_of("{digits}.{zeros}5") is none

  // In much of the world, 26.000 is twenty-six thousand.
  is_ambiguous = load.loaded < 1000 and places == 3
  expect loaded_weight_of("{digits}.{zeros}") == if is_ambiguous { none } else { load.loaded }
}

test "a point between thousands is never read as a decimal point" (thousands: u16, rest: u16) {
  pounds = 1000 * (1 + Int(thousands) % 1000) + each(0, Int(rest) % 1000)
  expect loaded_weight_of(pounds.with_commas().replace(",", ".")) is none
}

test "a percentage has to be in its range, and is never rounded" {
  cell = each("", "%", "-0.1", "100.0001", "15.00001", "15,5", "wet", "NaN")
  expect readings_of("A,2,1,\"{cell}\",1")
    == :impossible("moisture \"{cell}\" isn't a percentage from 1 to 60, with up to 4 decimals")
  expect readings_of("A,2,1,15,\"{cell}\"")
    == :impossible("dockage \"{cell}\" isn't a percentage from 0 to 100, with up to 4 decimals")
}

test "readings at the limits are possible" {
  expect readings_of("A,1000000,1,60,0")
    == :possible(Load { loaded: 1_000_000, empty: 1, moisture: 60, dockage: 0 })
  expect readings_of("A,2,1,1,100")
    == :possible(Load { loaded: 2, empty: 1, moisture: 1, dockage: 100 })
}

test "a truck has to be heavier loaded than empty" {
  expect readings_of("A,26000,80000,15,1")
    == :impossible("loaded weight 26,000 isn't above empty weight 80,000")
  expect readings_of("A,500,500,15,1")
    == :impossible("loaded weight 500 isn't above empty weight 500")
}

test "a line needs a name, and a cell for each heading" {
  expect readings_of(",80000,26000,15,1") == :impossible("the load has no name")
  expect readings_of("A") == :impossible("the line has 1 cell, and the heading has 5")
  expect readings_of("A,80,000,26,000,15,1")
    == :impossible("the line has 7 cells, and the heading has 5")
}

test "a line that ends before its name is refused" {
  readings = Readings.impossible("the line has 4 cells, and the heading has 5")
  expect read("loaded,empty,moisture,dockage,load\n80000,26000,18.5,2\n")
    == [Row { line: 2, name: "", cells: ["80000", "26000", "18.5", "2"], readings }]
}

test "stray quotes don't swallow the loads between them" {
  rows = read("{heading}\",2,1,15,1\nB,80000,26000,18.5,2\n\",2,1,15,1\n")
  unclosed = Readings.impossible("a quote isn't closed")
  expect rows.map(row => row.readings) == [unclosed, :possible(wet_load), unclosed]
}

test "each line of a quoted note is read by itself" {
  rows = read("note,{heading}\"wet\n,B,80000,26000,18.5,2\nin places\",A,2,1,15,1\n")
  expect rows.map(row => row.readings) == [
    :impossible("a quote isn't closed"),
    :possible(wet_load),
    :impossible("an unquoted cell contains a quote"),
  ]
}

test "a file needs text, and each heading once" {
  expect read([0xff]) fails BadFile { reason: "the file isn't UTF-8 text" }
  expect read(" \n") fails BadFile { reason: "the file is empty" }
  expect read("load,loaded,empty,moisture\n") fails BadFile {
    reason: "line 1: there's no column headed dockage",
  }

  expect read("\nEmpty,{heading}") fails BadFile {
    reason: "line 2: more than one column is headed empty",
  }

  expect read(heading).is_empty()
}

test "a later heading gives no ticket unless its columns are the same" {
  later = each(
    "load,loaded,empty,dockage,moisture",
    "load,loaded,empty,moisture,protein",
    "load,gross,tare,dockage,moisture",
    "load,loaded,empty,moisture,dockage,note",
    "A,2,1,15,1load,loaded,empty,dockage,moisture",
  )
  expect read("{heading}\n{later}\nB,2,1,15,1\n") fails BadFile {
    reason: "line 3: this heading's columns aren't the same as the first heading's",
  }
}

test "a later heading that can't be split gives no ticket, whatever its order" {
  (later, fault) = each(
    (`"load", "loaded", "empty", "moisture", "dockage"`, "an unquoted cell contains a quote"),
    (`A,2,1,15,1"load","loaded","empty","dockage","moisture"`, "an unquoted cell contains a quote"),
    (`"load,loaded,empty,moisture,dockage`, "a quote isn't closed"),
  )
  expect read("{heading}\n{later}\nB,2,1,15,1\n") fails BadFile {
    reason: "line 3: this heading can't be split: {fault}",
  }
}

test "a repeated heading, or a bad line with a column's name in it, is only refused" {
  line = each(
    heading.trim(),
    "A,empty,empty,15,1",
    `A,2,1,,,"moisture, dockage"`,
    `A,2,1,,,"80000 loaded, half-empty, unloaded, moisture, dockage"`,
  )
  rows = read("{heading}{line}\nB,80000,26000,18.5,2\n")
  expect rows.size == 2 and rows[0].readings is :impossible(_)
  expect rows[1].readings == :possible(wet_load)
}

test "a load with unreal moisture is only refused, even if its note is like a heading" {
  moisture = each("0", "0.185", "100")
  rows = read("note,{heading}\"empty, moisture, dockage\",A,80000,26000,{moisture},2\n")
  reason = "moisture \"{moisture}\" isn't a percentage from 1 to 60, with up to 4 decimals"
  expect rows.map(row => row.readings) == [:impossible(reason)]
}

const crop_first_heading = "Crop,FARMER,{heading}"

test "a day's row has its farmer and crop, if it has a cell for each heading" {
  lines = """
    Corn," Ridge, Inc ",A,80000,26000,18.5,2
    ,,B,80000,26000,wet,2
    corn,Hill,C,80000,26000,18.5
    corn,Hill,D,80000,26000,18.5,2,
    corn,Hill,"E,80000,26000,18.5,2
    """
  expect read(crop_first_heading + lines, :whole_day).map(row => row.account) == [
    Account { farmer: "Ridge, Inc", crop: "Corn" },
    Account { farmer: "", crop: "" },
    none,
    none,
    none,
  ]
}

test "only a day's file needs one column each for the farmer and the crop" {
  (columns, reason) = each(
    ("crop", "there's no column headed farmer"),
    ("farmer", "there's no column headed crop"),
    ("farmer,crop,Farmer", "more than one column is headed farmer"),
    ("farmer,crop,Crop", "more than one column is headed crop"),
  )
  expect read("{columns},{heading}", :whole_day) fails BadFile { reason: "line 1: {reason}" }
  expect read("{columns},{heading}").is_empty()
}

test "a later heading that moves the farmer or the crop stops any file" {
  scope = each(Scope.all)
  expect read("{crop_first_heading}farmer,crop,{heading}", scope) fails BadFile {
    reason: "line 2: this heading's columns aren't the same as the first heading's",
  }

  expect read(crop_first_heading.repeat(2), scope).size == 1
}

test "farmer and crop are among the usual names only in a day's file" {
  file = "{crop_first_heading}farmer,crop,truck,gross,tare,moisture,chaff\n"
  expect read(file, :whole_day) fails BadFile {
    reason: "line 2: this heading's columns aren't the same as the first heading's",
  }

  expect read(file).size == 1
}

// The rest writes files as different programs would, and joins them end to end.
type Column = load | loaded | empty | moisture | dockage | note

// Without any swaps, the columns are in the order above.
type Layout { swaps: List<(Column, Column)>, has_note: Bool }
type Style { is_quoted: Bool, is_upper: Bool, has_mark: Bool, has_crlf: Bool, ends_line: Bool }
type Export { style: Style, loads: List<Load> }

fn Layout.columns(self) -> List<Column> {
  var columns = List.filled_by(6, at => Column.all[at])
  for (a, b) in @swaps { columns.swap(Int(a), Int(b)) }
  columns.filter(column => @has_note or column != :note)
}

// A load's name and its note are words that a heading has too.
fn cell_of(load: Load, column: Column) -> Text {
  match column {
    :load => "load"
    :loaded => "{load.loaded}"
    :empty => "{load.empty}"
    :moisture => "{load.moisture}"
    :dockage => "{load.dockage}"
    :note => "\"empty, moisture, dockage, \"\"loaded\"\"\""
  }
}

fn Style.line(self, cells: [Text]) -> Text {
  cells.map(cell => if @is_quoted and not cell.has('"') { "\"{cell}\"" } else { cell }).join(",")
}

fn Export.text(self, layout: Layout) -> Text {
  columns = layout.columns()
  names = @style.line(columns.map(column => Text(column.name)))
  var lines: List<Text> = [if @style.is_upper { names.upper_ascii() } else { names }]
  for load in @loads {
    lines.push(@style.line(columns.map(column => cell_of(load, column))))
  }

  if @style.ends_line { lines.push("") }

  mark = if @style.has_mark { "\u{feff}" } else { "" }
  mark + lines.join(if @style.has_crlf { "\r\n" } else { "\n" })
}

fn loads_in(file: Str) -> List<Load> {
  read(file).filter_map(row => if row.readings is :possible(load) { load } else { none })
}

test "a file gives its own loads, however it's laid out" (file: Export, layout: Layout) {
  expect loads_in(file.text(layout)) == file.loads
}

test "files with the same columns can be joined" (files: [Export; 3], layout: Layout) {
  joined = files.map(file => file.text(layout)).join("\n")
  expect loads_in(joined) == files.flat_map(file => file.loads)
}

// Layouts that are nearly alike are the risk, since one's lines look like loads to the other.
test "joining files never changes a load's readings" (files: [Export; 2], layout: Layout) {
  [first, second] = files
  written = first.loads + second.loads
  for a in Column.all {
    for b in Column.all {
      swapped = Layout { ..layout, swaps: layout.swaps + [(a, b)] }
      found = loads_in(first.text(layout) + second.text(swapped)) catch BadFile { .. } { [] }
      for load in found { expect written.has(load) }
    }
  }
}

// What a program may put on either side of a name, whether or not the result is good CSV.
table Padding  | text: Str {
  space        | " "
  tab          | "\t"
  no_break     | "\u{a0}"
  wide_space   | "\u{3000}"
  mark         | "\u{feff}"
  quote        | "\""
  single_quote | "'"
  open_curly   | "\u{201c}"
  close_curly  | "\u{201d}"
  open_single  | "\u{2018}"
  close_single | "\u{2019}"
}

type Padded { before: List<Padding>, after: List<Padding> }

fn Padded.around(self, name: Str) -> Text {
  @before.map(padding => padding.text).join("")
    + name
    + @after.map(padding => padding.text).join("")
}

// Each way to keep just three of these names, and change the others.
fn with_three_kept(first_heading: Str) -> List<List<Text>> {
  names = first_heading.trim().split(',').list()
  List
    .filled_by(1 << names.size, kept => List.filled_by(names.size, at => {
      if ((kept >> at) & 1) == 1 { Text(names[at]) } else { "other" }
    }))
    .filter(later => later.count(name => name != "other") == 3)
}

fn expect_to_stop_at(line: Int, file: Str, scope: Scope = :one_ticket) {
  outcome: Text = ("{read(file, scope).size} rows") catch e { e.reason }
  expect outcome.starts_with("line {line}: this heading")
}

test "nothing around its names hides a later heading" (paddings: [Padded; 7]) {
  (first, scope) =
    each((Text(heading), Scope.one_ticket), (Text(crop_first_heading), Scope.whole_day))
  for names in with_three_kept(first) {
    later = List.filled_by(names.size, at => paddings[at].around(names[at])).join(",")
    expect_to_stop_at(2, "{first}{later}\n", scope)
  }
}

test "nor does the load that it's stuck to, if the file above had no line ending" {
  above = each("A,2,1,15,1", "A,2,1,15,1%", `"A","2","1","15","1"`)
  mark = each("", "\u{feff}")
  quote = each("", "\"")
  for names in with_three_kept(heading) {
    later = names.map(name => "{quote}{name}{quote}").join(",")
    expect_to_stop_at(2, "{heading}{above}{mark}{later}\n")
  }
}

// Spellings are of the same heading if they have the same `word`.
table Ignored | text: Str           | word: Int {
  date        | "date"              | 1
  date_upper  | "DATE"              | 1
  date_quoted | "\" Date\t\""       | 1
  date_marked | "\"\u{feff} date\"" | 1
  time        | "time"              | 2
  time_spaced | " time\u{a0}"       | 2
  time_in     | "time in"           | 3
  timein      | "timein"            | 4
  accent      | "\u{e9}t\u{e9}"     | 5
  accent_caps | "\u{c9}T\u{c9}"     | 6
  unnamed     | ""                  | 7
}

fn heading_with(before: Ignored, after: [Ignored]) -> Text {
  "{before.text},{heading.trim()}{after.map(cell => ",{cell.text}").join("")}\n"
}

test "files can be joined just when their headings match in every cell" (shared: List<Ignored>) {
  mark = each("", "\u{feff}")
  for a in Ignored.all {
    first = heading_with(a, shared + [a]) + mark
    expect_to_stop_at(2, first + heading_with(a, shared))
    for b in Ignored.all {
      for later in [heading_with(b, shared + [a]), heading_with(a, shared + [b])] {
        if a.word == b.word {
          expect read(first + later).map(row => row.readings is :impossible(_)) == [true]
        } else {
          expect_to_stop_at(2, first + later)
        }
      }
    }
  }
}
