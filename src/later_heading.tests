import ./load_row { wet_readings }
import ./loads
import ./samples { heading, wet_load }
import ./sheet { BadFile }

test "a later heading gives no ticket unless its columns are the same" {
  later = each(
    "load,loaded,empty,dockage,moisture",
    "load,loaded,empty,moisture,protein",
    "load,gross,tare,dockage,moisture",
    "load,loaded,empty,moisture,dockage,note",
    "A,2,1,15,1load,loaded,empty,dockage,moisture",
  )
  expect loads.read("{heading}\n{later}\nB,2,1,15,1\n") fails BadFile {
    reason: "line 3: this heading's columns aren't the same as the first heading's",
  }
}

test "a later heading that can't be split gives no ticket, whatever its order" {
  (later, fault) = each(
    (`"load", "loaded", "empty", "moisture", "dockage"`, "an unquoted cell contains a quote"),
    (`A,2,1,15,1"load","loaded","empty","dockage","moisture"`, "an unquoted cell contains a quote"),
    (`"load,loaded,empty,moisture,dockage`, "a quote isn't closed"),
  )
  expect loads.read("{heading}\n{later}\nB,2,1,15,1\n") fails BadFile {
    reason: "line 3: this heading can't be split: {fault}",
  }
}

test "a repeated heading, or a bad line with a column's name in it, is only refused" {
  line = each(
    heading.trim(),
    "A,empty,empty,15,1",
    `A,2,1,,,"moisture, dockage"`,
    `A,2,1,,,"80000 loaded, half-empty, unloaded, moisture, dockage"`,
  )
  rows = loads.read("{heading}{line}\nB,80000,26000,18.5,2\n")
  expect rows.size == 2 and rows[0].readings is :impossible(_, _)
  expect rows[1].readings == wet_readings("B,80000,26000,18.5,2")
}

test "a load with unreal moisture is only refused, even if its note is like a heading" {
  moisture = each("0", "0.185", "100")
  rows = loads.read("note,{heading}\"empty, moisture, dockage\",A,80000,26000,{moisture},2\n")
  reason = "moisture \"{moisture}\" isn't a percentage from 1 to 60, with up to 4 decimals"
  expect rows.map(row => row.readings) == [:impossible(:unreal_moisture, reason)]
}

const crop_first_heading = "Crop,FARMER,{heading}"

test "a later heading that moves the farmer or the crop stops any file" {
  scope = each(Scope.all)
  expect loads.read("{crop_first_heading}farmer,crop,{heading}", scope) fails BadFile {
    reason: "line 2: this heading's columns aren't the same as the first heading's",
  }

  expect loads.read(crop_first_heading.repeat(2), scope).size == 1
}

test "farmer and crop are among the usual names only in a day's file" {
  file = "{crop_first_heading}farmer,crop,truck,gross,tare,moisture,chaff\n"
  expect loads.read(file, :whole_day) fails BadFile {
    reason: "line 2: this heading's columns aren't the same as the first heading's",
  }

  expect loads.read(file).size == 1
}

// What a program may put on either side of a name, whether or not the result is good CSV.
table Padding  | text: Str {
  space        | " "
  tab          | "\t"
  no_break     | "\u{a0}"
  wide_space   | "\u{3000}"
  mark         | "\u{feff}"
  quote        | "\""
  single_quote | "'"
  open_curly   | "\u{201c}"
  close_curly  | "\u{201d}"
  open_single  | "\u{2018}"
  close_single | "\u{2019}"
}

type Padded { before: List<Padding>, after: List<Padding> }

fn Padded.around(self, name: Str) -> Text {
  @before.map(padding => padding.text).join("")
    + name
    + @after.map(padding => padding.text).join("")
}

// Each way to keep just three of these names, and change the others.
fn with_three_kept(first_heading: Str) -> List<List<Text>> {
  names = first_heading.trim().split(',').list()
  List
    .filled_by(1 << names.size, kept => List.filled_by(names.size, at => {
      if ((kept >> at) & 1) == 1 { Text(names[at]) } else { "other" }
    }))
    .filter(later => later.count(name => name != "other") == 3)
}

fn expect_to_stop_at(line: Int, file: Str, scope: Scope = :one_ticket) {
  outcome: Text = ("{loads.read(file, scope).size} rows") catch e { e.reason }
  expect outcome.starts_with("line {line}: this heading")
}

test "nothing around its names hides a later heading" (paddings: [Padded; 7]) {
  (first, scope) =
    each((Text(heading), Scope.one_ticket), (Text(crop_first_heading), Scope.whole_day))
  for names in with_three_kept(first) {
    later = List.filled_by(names.size, at => paddings[at].around(names[at])).join(",")
    expect_to_stop_at(2, "{first}{later}\n", scope)
  }
}

test "nor does the load that it's stuck to, if the file above had no line ending" {
  above = each("A,2,1,15,1", "A,2,1,15,1%", `"A","2","1","15","1"`)
  mark = each("", "\u{feff}")
  quote = each("", "\"")
  for names in with_three_kept(heading) {
    later = names.map(name => "{quote}{name}{quote}").join(",")
    expect_to_stop_at(2, "{heading}{above}{mark}{later}\n")
  }
}

// Spellings are of the same heading if they have the same `word`.
table Ignored | text: Str           | word: Int {
  date        | "date"              | 1
  date_upper  | "DATE"              | 1
  date_quoted | "\" Date\t\""       | 1
  date_marked | "\"\u{feff} date\"" | 1
  time        | "time"              | 2
  time_spaced | " time\u{a0}"       | 2
  time_in     | "time in"           | 3
  timein      | "timein"            | 4
  accent      | "\u{e9}t\u{e9}"     | 5
  accent_caps | "\u{c9}T\u{c9}"     | 6
  unnamed     | ""                  | 7
}

fn heading_with(before: Ignored, after: [Ignored]) -> Text {
  "{before.text},{heading.trim()}{after.map(cell => ",{cell.text}").join("")}\n"
}

test "files can be joined just when their headings match in every cell" (shared: List<Ignored>) {
  mark = each("", "\u{feff}")
  for a in Ignored.all {
    first = heading_with(a, shared + [a]) + mark
    expect_to_stop_at(2, first + heading_with(a, shared))
    for b in Ignored.all {
      for later in [heading_with(b, shared + [a]), heading_with(a, shared + [b])] {
        if a.word == b.word {
          expect loads.read(first + later).map(row => row.readings is :impossible(_, _)) == [true]
        } else {
          expect_to_stop_at(2, first + later)
        }
      }
    }
  }
}
