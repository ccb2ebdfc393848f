import ./loads
import ./refusal { messages }
import ./samples { corn, heading, priced, steep }

fn ticket_for(lines: Str, terms: Terms = corn, under: Str = heading) -> Ticket {
  write(loads.read(under + lines), terms)
}

test "a ticket shows the terms, and the working for each load" {
  ticket = ticket_for("101,80000,26000,18.5,2\n102,61240,24180,13.9,0.8\n")
  expect ticket.refusals.is_empty()
  expect ticket.text == """
    GRAIN TICKET
    Standard moisture 15%, shrink 1.4% a point
    Handling loss 0.5%, 56 lb a bushel
    Order of deductions: dockage, moisture, handling
    Rounded to the nearest pound and 0.01 bushel, with halves going up

    Load 101 (line 2)
      Moisture 18.5%, dockage 2%
      Loaded                80,000 lb
      Empty                 26,000 lb
      Delivered             54,000 lb
      Dockage                1,080 lb   2% of 54,000
      Moisture shrink        2,593 lb   4.9% of 52,920 (3.5 over x 1.4%)
      Handling loss            252 lb   0.5% of 50,327
      Payable weight        50,075 lb
      Payable bushels       894.20 bu   50,075 / 56

    Load 102 (line 3)
      Moisture 13.9%, dockage 0.8%
      Loaded                61,240 lb
      Empty                 24,180 lb
      Delivered             37,060 lb
      Dockage                  296 lb   0.8% of 37,060
      Moisture shrink            0 lb   not above the standard
      Handling loss            184 lb   0.5% of 36,764
      Payable weight        36,580 lb
      Payable bushels       653.21 bu   36,580 / 56

    Total of 2 loads
      Delivered             91,060 lb
      Dockage                1,376 lb
      Moisture shrink        2,593 lb
      Handling loss            436 lb
      Payable weight        86,655 lb
      Payable bushels     1,547.41 bu   the sum of the loads' bushels

    """
}

test "a refused load keeps its place, and has no figures" {
  ticket = ticket_for("A,80000,26000,56,2\n,2,1,15,0\nC,80000,26000,18.5,2\n", steep)
  expect ticket.text.contains("""
    Load A (line 2)
      REFUSED: at 56% moisture, shrink would be more than the load

    Line 3
      REFUSED: the load has no name

    Load C (line 4)
    """)
  expect messages(ticket.refusals) == [
    "Load A (line 2): at 56% moisture, shrink would be more than the load",
    "Line 3: the load has no name",
  ]
}

test "moisture that no grain has is refused, and its limits are paid" {
  lines = """
    101,80000,26000,0.185,2
    102,80000,26000,0.9999,2
    103,80000,26000,1,0.02
    104,80000,26000,60%,2
    105,80000,26000,60.0001,2
    106,80000,26000,100,2
    107,80000,26000,18.5,101
    """
  ticket = ticket_for(lines, Terms { ..corn, shrink_per_point: 1 })
  not_moisture = "isn't a percentage from 1 to 60, with up to 4 decimals"
  expect messages(ticket.refusals) == [
    "Load 101 (line 2): moisture \"0.185\" {not_moisture}",
    "Load 102 (line 3): moisture \"0.9999\" {not_moisture}",
    "Load 105 (line 6): moisture \"60.0001\" {not_moisture}",
    "Load 106 (line 7): moisture \"100\" {not_moisture}",
    "Load 107 (line 8): dockage \"101\" isn't a percentage from 0 to 100, with up to 4 decimals",
  ]
  expect ticket.totals.loads == 2 and ticket.totals.bushels == 1476.41
}

test "a spreadsheet's row of totals isn't paid" {
  ticket = ticket_for("""
    101,80000,26000,18.5,2
    102,70000,26000,16,1
    Total,150000,52000,17.25,1.5
    Total,150000,52000,17.25,1.5
    SUBTOTAL,150000,52000,34.5,3
    Grand Total,150000,52000,17.25,1.5
    totals,150000,52000,17.25,1.5
    Total,150000,52000,,
    """)
  expect ticket.totals.loads == 2 and ticket.totals.bushels == 1657.33
  expect messages(ticket.refusals) == [
    "Load Total (line 4): this is a row of totals, not a load",
    "Load Total (line 5): this is a row of totals, not a load",
    "Load SUBTOTAL (line 6): this is a row of totals, not a load",
    "Load Grand Total (line 7): this is a row of totals, not a load",
    "Load totals (line 8): this is a row of totals, not a load",
    "Load Total (line 9): moisture \"\" isn't a percentage from 1 to 60, with up to 4 decimals",
  ]
}

test "a load that's entered twice is paid once" {
  ticket = ticket_for("101,80000,26000,18.5,2\n".repeat(2))
  expect ticket.totals.loads == 1 and ticket.totals.bushels == 894.20
  expect messages(ticket.refusals) == ["Load 101 (line 3): this line repeats line 2"]
}

test "a repeat names the paid line, however far above, and whatever its quotes and spaces" {
  ticket = ticket_for("""
    101,80000,26000,18.5,2
    102,61240,24180,13.9,0.8

    "101", 80000 ,26000,18.5,2\r
    102,61240,24180,13.9,0.8
    101,80000,26000,18.5,2
    """)
  expect ticket.totals.loads == 2 and ticket.totals.bushels == 1547.41
  expect messages(ticket.refusals) == [
    "Load 101 (line 5): this line repeats line 2",
    "Load 102 (line 6): this line repeats line 3",
    "Load 101 (line 7): this line repeats line 2",
  ]
}

test "lines that differ in any cell are all paid" {
  rows = loads.read("""
    load,loaded,empty,moisture,dockage,time
    7,80000,26000,18.5,2,08:10
    7,80000,26000,18.5,2,09:45
    7,80000,26000,18.5,2.0,09:45
    Total Ag 7,70000,26000,16,1,10:00
    """)
  ticket = write(rows, corn)
  expect ticket.refusals.is_empty()
  expect ticket.totals.loads == 4 and ticket.totals.bushels == 3445.73
}

test "a refused line that's repeated is refused for its own fault again" {
  ticket =
    ticket_for("101,26000,80000,18.5,2\n".repeat(2) + "102,80000,26000,56,2\n".repeat(2), steep)
  expect messages(ticket.refusals) == [
    "Load 101 (line 2): loaded weight 26,000 isn't above empty weight 80,000",
    "Load 101 (line 3): loaded weight 26,000 isn't above empty weight 80,000",
    "Load 102 (line 4): at 56% moisture, shrink would be more than the load",
    "Load 102 (line 5): at 56% moisture, shrink would be more than the load",
  ]
}

test "the total says how many refused loads it leaves out" {
  expect ticket_for("A,80000,26000,56,2\nB,80000,26000,18.5,2\n", steep).text
    .contains("Total of 1 load, leaving out 1 REFUSED\n  Delivered             54,000 lb\n")
  expect ticket_for("").text.contains("Total of 0 loads\n")
}

test "the total adds the printed bushels, and doesn't round again" {
  // Each pound is 0.02 bushels, though three together would be 0.05.
  expect ticket_for("A,2,1,15,0\nB,2,1,15,0\nC,2,1,15,0\n").text.contains(" 0.06 bu   the sum")
}

test "a cell can't send control codes to the terminal" {
  ticket = ticket_for("A\u{1b}[2J,2,1,15,0\nB,\u{1b}[2J,1,15,0\n")
  expect ticket.text.count("\u{fffd}[2J") == 2
  expect not ticket.text.contains("\u{1b}")
}

test "a ticket names its step, and shows both figures for moisture that was changed" {
  lines = """
    101,80000,26000,18.2,2
    102,80000,26000,18.5,2
    103,61240,24180,15.0001,0.8
    104,61240,24180,13.9,0.8
    """
  ticket = ticket_for(lines, Terms { ..corn, moisture_step: 0.5 })
  expect ticket.text.contains("going up\nMoisture is rounded up to a multiple of 0.5%\n\nLoad 101")
  expect ticket.text.lines().filter(line => line.starts_with("  Moisture")) == [
    "  Moisture 18.2% (taken as 18.5%), dockage 2%",
    "  Moisture shrink        2,593 lb   4.9% of 52,920 (3.5 over x 1.4%)",
    "  Moisture 18.5%, dockage 2%",
    "  Moisture shrink        2,593 lb   4.9% of 52,920 (3.5 over x 1.4%)",
    "  Moisture 15.0001% (taken as 15.5%), dockage 0.8%",
    "  Moisture shrink          257 lb   0.7% of 36,764 (0.5 over x 1.4%)",
    "  Moisture 13.9% (taken as 14%), dockage 0.8%",
    "  Moisture shrink            0 lb   not above the standard",
    "  Moisture shrink        5,443 lb",
  ]
  expect ticket.totals.loads == 4 and ticket.totals.bushels == 3090.25
}

test "too much shrink goes by the rounded moisture, and the limits by the reading" {
  terms = Terms {
    ..corn,
    standard: 15.5,
    shrink_per_point: 2.3,
    handling: 0,
    order: [:moisture, :dockage, :handling],
    moisture_step: 1,
  }

  ticket = ticket_for("1,76000,26000,17.2,1\n2,76000,26000,58.5,1\n3,76000,26000,0.185,1", terms)
  expect ticket.text.contains("  Moisture 17.2% (taken as 18%), dockage 1%\n")
  expect ticket.text.contains(" 2,875 lb   5.75% of 50,000 (2.5 over x 2.3%)\n")
  expect ticket.totals.loads == 1 and ticket.totals.bushels == 833.11
  expect messages(ticket.refusals) == [
    "Load 2 (line 3): at 59% moisture, shrink would be more than the load",
    "Load 3 (line 4): moisture \"0.185\" isn't a percentage from 1 to 60, with up to 4 decimals",
  ]
}

fn amount_lines(ticket: Ticket) -> List<Text> {
  ticket.text.lines().filter(line => line.starts_with("  Amount due")).map(line => Text(line))
}

test "a ticket names its account and its price, with no control codes" {
  account = Account { farmer: "Hill\u{c}Farm", crop: "\u{1b}corn" }
  expect write([], priced(100, 0.055), account).text.starts_with("""
    GRAIN TICKET
    Farmer Hill\u{fffd}Farm, crop \u{fffd}corn
    Price $100.00 a bushel, drying $0.055 a point
    Standard moisture 15%
    """)
}

test "an amount's working shows drying only above the standard" {
  lines = """
    101,80000,26000,18.5,2
    102,90000,26000,15,0
    103,80000,26000,15.0001,2
    104,80000,26000,57.5,2
    105,80000,26000,57.5001,2
    """
  expect amount_lines(ticket_for(lines, priced(4.25, 0.1))) == [
    "  Amount due         $3,487.38      894.20 x $3.90 ($4.25 less 3.5 over x $0.10)",
    "  Amount due         $4,832.85      1,137.14 x $4.25",
    "  Amount due         $3,996.14      940.27 x $4.24999 ($4.25 less 0.0001 over x $0.10)",
    "  Amount due             $0.00      380.82 x $0.00 ($4.25 less 42.5 over x $0.10)",
    "  Amount due             $0.00      380.82 x $0.00 "
      + "($4.25 less 42.5001 over x $0.10, but not below 0)",
    "  Amount due        $12,316.37      the sum of the loads' amounts",
  ]
}

test "the total adds the printed amounts, and doesn't round again" {
  // Each load is worth half a cent, and is paid a whole one.
  ticket = ticket_for("A,2,1,15,0\nB,2,1,15,0\nC,2,1,15,0\n", priced(0.25, 0))
  expect ticket.text.contains(" $0.03      the sum")
}

// The rest enters lines that are the same or nearly so, and writes their cells in different ways.
table Entry   | cells: [Str; 7] {
  plain       | ["ab", "80000", "26000", "18.5", "2", "x", "y z"]
  other_name  | ["AB", "80000", "26000", "18.5", "2", "x", "y z"]
  commas      | ["ab", "80,000", "26000", "18.5", "2", "x", "y z"]
  other_empty | ["ab", "80000", "26001", "18.5", "2", "x", "y z"]
  percent     | ["ab", "80000", "26000", "18.5%", "2", "x", "y z"]
  point_zero  | ["ab", "80000", "26000", "18.5", "2.0", "x", "y z"]
  two_spaces  | ["ab", "80000", "26000", "18.5", "2", "x", "y  z"]
  moved_note  | ["ab", "80000", "26000", "18.5", "2", "", "xy z"]
  comma_left  | ["ab", "80000", "26000", "18.5", "2", "x,y", "z"]
  comma_right | ["ab", "80000", "26000", "18.5", "2", "x", "y,z"]
}

type Style { is_quoted: Bool, has_spaces: Bool }
type Entered { entry: Entry, styles: [Style; 7] }

fn Style.written(self, cell: Str) -> Text {
  spaced = if @has_spaces { " {cell}\t" } else { Text(cell) }
  if @is_quoted or cell.has(',') { "\"{spaced}\"" } else { spaced }
}

fn Entered.text(self) -> Text {
  List.filled_by(7, at => @styles[at].written(@entry.cells[at])).join(",")
}

const noted_heading = "load,loaded,empty,moisture,dockage,farm,note\n"

fn text_of(lines: [Entered]) -> Text { lines.map(line => line.text()).join("\n") }

test "each different line is paid once, and its repeats point to it" (lines: List<Entered>) {
  var repeats = List<Text>()
  for at, line in lines {
    first = lines[..at].find_where(above => above.entry == line.entry) else continue
    repeats.push("Load {line.entry.cells[0]} (line {at + 2}): this line repeats line {first + 2}")
  }

  ticket = ticket_for(text_of(lines), under: noted_heading)
  expect messages(ticket.refusals) == repeats
  expect ticket.totals.loads == Entry.all.count(entry => lines.any(line => line.entry == entry))
}

test "repeating a line anywhere never changes the totals" (
  lines: List<Entered>,
  styles: [Style; 7],
) {
  totals = ticket_for(text_of(lines), under: noted_heading).totals
  for line in lines.first_items(3) {
    for place in 0..=lines.size {
      var longer = copy lines
      longer.insert(place, Entered { ..line, styles })
      expect ticket_for(text_of(longer), under: noted_heading).totals == totals
    }
  }
}
