import ./loads
import ./samples { heading, wet_load }

fn readings_of(line: Str) -> Readings { loads.read("{heading}{line}")[0].readings }

// What a line with no quotes has to be read as, if it holds wet_load.
pub fn wet_readings(line: Str) -> Readings {
  :possible(wet_load, RepeatKey { cells: Frozen.of(line.split(',').map(cell => Text(cell))) })
}

fn load_of(line: Str) -> Load? {
  if readings_of(line) is :possible(load, _) { load } else { none }
}

test "a load's readings are read back as they were written" (load: Load) {
  expect load_of("A,{load.loaded},{load.empty},{load.moisture},{load.dockage}") == load
}

test "a spreadsheet's file is read, whatever its columns' order" {
  file = "\u{feff}\r\nDockage, Farm ,EMPTY,Loaded,Moisture, Load\r\n,,,,,\r\n"
    + "2%,Hill,\"26,000\", 80000 ,18.50%,\"Ng, 7\"\r\n"
  cells: List<Text> = ["2%", "Hill", "26,000", "80000", "18.50%", "Ng, 7"]
  expect loads.read(file) == [
    Row {
      line: 4,
      name: "Ng, 7",
      readings: :possible(wet_load, RepeatKey { cells: Frozen.of(cells) }),
    },
  ]
}

test "a weight has to be whole pounds that a truck could weigh" {
  cell = each("", "0", "-5", "1000001", "99999999999999999999", "800.5", "800,5", "8O000", "1e5")
  reason = "\"{cell}\" isn't whole pounds from 1 to 1,000,000"
  expect readings_of("A,\"{cell}\",1,15,1") == :impossible(:bad_cell, "loaded weight {reason}")
  expect readings_of("A,9000,\"{cell}\",15,1") == :impossible(:bad_cell, "empty weight {reason}")
}

test "a whole weight may be written with a point and zeros" {
  expect load_of("A,80000.0,\"26,000.00\",18.5,2") == wet_load
}

type Places = Int where 0 <= it <= 6

fn loaded_weight_of(cell: Str) -> Int? {
  if readings_of("A,\"{cell}\",1,15,1") is :possible(load, _) { load.loaded } else { none }
}

test "a weight is read by its value, however many places it has" (load: Load, places: Places) {
  digits = each("{load.loaded}", load.loaded.with_commas())
  zeros = "0".repeat(places)
  expect loaded_weight_of("{digits}.{zeros}5") is none

  // In much of the world, 26.000 is twenty-six thousand.
  is_ambiguous = load.loaded < 1000 and places == 3
  expect loaded_weight_of("{digits}.{zeros}") == if is_ambiguous { none } else { load.loaded }
}

test "a point between thousands is never read as a decimal point" (thousands: u16, rest: u16) {
  pounds = 1000 * (1 + Int(thousands) % 1000) + each(0, Int(rest) % 1000)
  expect loaded_weight_of(pounds.with_commas().replace(",", ".")) is none
}

test "a percentage has to be in its range, and is never rounded" {
  cell = each("", "%", "-0.1", "100.0001", "15.00001", "15,5", "wet", "NaN")
  expect readings_of("A,2,1,\"{cell}\",1") == :impossible(
    :bad_cell,
    "moisture \"{cell}\" isn't a percentage from 1 to 60, with up to 4 decimals",
  )
  expect readings_of("A,2,1,15,\"{cell}\"") == :impossible(
    :bad_cell,
    "dockage \"{cell}\" isn't a percentage from 0 to 100, with up to 4 decimals",
  )
}

test "unreal moisture is a fault of its own only if the dockage is good" {
  reason = "moisture \"0.185\" isn't a percentage from 1 to 60, with up to 4 decimals"
  expect readings_of("A,2,1,0.185,2") == :impossible(:unreal_moisture, reason)
  expect readings_of("A,2,1,0.185,101") == :impossible(:bad_cell, reason)
}

test "readings at the limits are possible" {
  expect load_of("A,1000000,1,60,0")
    == Load { loaded: 1_000_000, empty: 1, moisture: 60, dockage: 0 }
  expect load_of("A,2,1,1,100") == Load { loaded: 2, empty: 1, moisture: 1, dockage: 100 }
}

test "a truck has to be heavier loaded than empty" {
  expect readings_of("A,26000,80000,15,1")
    == :impossible(:bad_cell, "loaded weight 26,000 isn't above empty weight 80,000")
  expect readings_of("A,500,500,15,1")
    == :impossible(:bad_cell, "loaded weight 500 isn't above empty weight 500")
}

test "a line needs a name, and a cell for each heading" {
  expect readings_of(",80000,26000,15,1") == :impossible(:bad_cell, "the load has no name")
  expect readings_of("A") == :impossible(:malformed, "the line has 1 cell, and the heading has 5")
  expect readings_of("A,80,000,26,000,15,1")
    == :impossible(:malformed, "the line has 7 cells, and the heading has 5")
}

test "a line that ends before its name is refused" {
  readings = Readings.impossible(:malformed, "the line has 4 cells, and the heading has 5")
  expect loads.read("loaded,empty,moisture,dockage,load\n80000,26000,18.5,2\n")
    == [Row { line: 2, name: "", readings }]
}

test "a day's row has its farmer and crop, if it has a cell for each heading" {
  lines = """
    Corn," Ridge, Inc ",A,80000,26000,18.5,2
    ,,B,80000,26000,wet,2
    corn,Hill,C,80000,26000,18.5
    corn,Hill,D,80000,26000,18.5,2,
    corn,Hill,"E,80000,26000,18.5,2
    """
  rows = loads.read("Crop,FARMER,{heading}{lines}", :whole_day)
  expect rows.map(row => row.farmer) == ["Ridge, Inc", "", "", "", ""]
  expect rows.map(row => row.crops) == [["Corn"], [""], [], [], []]
  expect rows.map(row => row.readings is :impossible(:malformed, _))
    == [false, false, true, true, true]
}
