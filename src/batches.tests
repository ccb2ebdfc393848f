import ./loads

const terms_file = """
  crop,standard,shrink,handling,pounds-per-bushel,order,price,drying
  Wheat,13.5,1.2,0.25,60,"dockage,handling,moisture",6,0
  corn,15,1.4,0.5,56,"dockage,moisture,handling",4.25,0.04
  """

// Each line begins with a farmer and a crop, and the first is line 2.
fn rows_of(lines: Str) -> List<Row> {
  loads.read("farmer,crop,load,loaded,empty,moisture,dockage\n{lines}", :whole_day)
}

fn outline(lines: Str) -> List<Text> {
  split(rows_of(lines), crops.read(terms_file)).map(batch => {
    numbers = batch.rows.map(row => "{row.line}").join(" ")
    "{batch.farmer.name}, {batch.crop.name}: {numbers}"
  })
}

test "farmers follow their first line on a ticket, and crops follow the terms" {
  lines = """
    ANN,oats,A,2,1,15,0
    Zed,CORN,B,2,1,15,0
    Ann,corn,C,2,1,wet,0
    ZED,wheat,D,2,1,15,0
    ann,wheat,E,2,1,15,0
    zed,Corn,F,2,1,15,0
    """
  expect outline(lines) == ["Zed, Wheat: 5", "Zed, corn: 3 7", "Ann, Wheat: 6", "Ann, corn: 4"]
}

test "only the case of A to Z is ignored" {
  lines = "Éa b,corn,A,2,1,15,0\néa b,corn,B,2,1,15,0\nÉA B,corn,C,2,1,15,0\nÉa  b,corn,D,2,1,15,0"
  expect outline(lines) == ["Éa b, corn: 2 4", "éa b, corn: 3", "Éa  b, corn: 5"]
}

test "a line with no ticket gets the first reason that applies, ahead of its other faults" {
  (line, reason) = each(
    (",oats,\"A,1,2,wet,0", NoTicket.malformed("a quote isn't closed")),
    (",oats,A,1,2,wet", NoTicket.malformed("the line has 6 cells, and the heading has 7")),
    (",oats,,1,2,wet,0", NoTicket.no_farmer),
    ("GRAND total,oats,,1,2,wet,0", NoTicket.row_of_totals),
    ("Total Ag,Oats,total,1,2,wet,0", NoTicket.no_terms("Oats")),
    ("Ann,,A,2,1,15,0", NoTicket.no_terms("")),
  )
  expect why_no_ticket(rows_of(line)[0], crops.read(terms_file)) == reason
  expect outline(line).is_empty()
}
