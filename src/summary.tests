import ./loads
import ./samples { heading }

const terms_file = """
  crop,standard,shrink,handling,pounds-per-bushel,order,price,drying
  wheat,15,0,0,60,"dockage,moisture,handling",6,0
  oats,15,0,0,32,"dockage,moisture,handling",2,0
  corn,15,0,0,50,"dockage,moisture,handling",4,0
  """

test "the summary has the crops with a ticket in the terms' order, then the farmers" {
  known = crops.read(terms_file)
  rows = loads.read("{heading}A,50000,20000,15,0\nB,1,2,15,0")
  var summary = Summary()
  for (farmer, crop, lines) in [("Zed", "corn", 2), ("A\u{c}", "wheat", 1), ("A\u{c}", "corn", 1)] {
    summary.add(Account { farmer, crop }, ticket.write(rows[..lines], known.by_name[crop].terms))
  }

  expect summary.page(known, on_no_ticket: 4) == """
    DAY SUMMARY

    Crop wheat, 1 load
      Payable bushels       500.00 bu
      Amount due         $3,000.00

    Crop corn, 2 loads, leaving out 1 REFUSED
      Payable bushels     1,200.00 bu
      Amount due         $4,800.00

    Farmer Zed, 1 load, leaving out 1 REFUSED
      Amount due         $2,400.00

    Farmer A\u{fffd}, 2 loads
      Amount due         $5,400.00

    Total of 3 loads, leaving out 5 REFUSED
      Amount due         $7,800.00

    """
}
