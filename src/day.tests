// The long cases are the owner's.

import ./loads
import ./refusal { messages }
import ./samples { day_heading, three_crops }

fn day_for(file: Str, terms_file: Str = three_crops) -> Day {
  write(loads.read(file, :whole_day), crops.read(terms_file))
}

test "one load gives a ticket and a summary" {
  file = """
    load,farmer,crop,loaded,empty,moisture,dockage
    101,Hill Farm,corn,80000,26000,18.5,2
    """
  day = day_for(file)
  expect day.refusals.is_empty()
  expect day.text == """
    GRAIN TICKET
    Farmer Hill Farm, crop corn
    Price $4.25 a bushel, drying $0.04 a point
    Standard moisture 15%, shrink 1.4% a point
    Handling loss 0.5%, 56 lb a bushel
    Order of deductions: dockage, moisture, handling
    Rounded to the nearest pound and 0.01 bushel, with halves going up

    Load 101 (line 2)
      Moisture 18.5%, dockage 2%
      Loaded                80,000 lb
      Empty                 26,000 lb
      Delivered             54,000 lb
      Dockage                1,080 lb   2% of 54,000
      Moisture shrink        2,593 lb   4.9% of 52,920 (3.5 over x 1.4%)
      Handling loss            252 lb   0.5% of 50,327
      Payable weight        50,075 lb
      Payable bushels       894.20 bu   50,075 / 56
      Amount due         $3,675.16      894.20 x $4.11 ($4.25 less 3.5 over x $0.04)

    Total of 1 load
      Delivered             54,000 lb
      Dockage                1,080 lb
      Moisture shrink        2,593 lb
      Handling loss            252 lb
      Payable weight        50,075 lb
      Payable bushels       894.20 bu   the sum of the loads' bushels
      Amount due         $3,675.16      the sum of the loads' amounts
    \u{c}
    DAY SUMMARY

    Crop corn, 1 load
      Payable bushels       894.20 bu
      Amount due         $3,675.16

    Farmer Hill Farm, 1 load
      Amount due         $3,675.16

    Total of 1 load
      Amount due         $3,675.16

    """
}

test "each farmer gets a ticket for each crop, on that crop's terms" {
  file = """
    load,farmer,crop,loaded,empty,moisture,dockage
    101,Hill Farm,Soybeans,80000,26000,15,1
    102,Creek Farm,corn,61240,24180,13.9,0.8
    103,HILL FARM,CORN,80000,26000,18.5,2

    104,creek farm,corn,78500,25900,15.25,1.5
    """
  day = day_for(file)
  expect day.refusals.is_empty()
  expect day.text == """
    GRAIN TICKET
    Farmer Hill Farm, crop corn
    Price $4.25 a bushel, drying $0.04 a point
    Standard moisture 15%, shrink 1.4% a point
    Handling loss 0.5%, 56 lb a bushel
    Order of deductions: dockage, moisture, handling
    Rounded to the nearest pound and 0.01 bushel, with halves going up

    Load 103 (line 4)
      Moisture 18.5%, dockage 2%
      Loaded                80,000 lb
      Empty                 26,000 lb
      Delivered             54,000 lb
      Dockage                1,080 lb   2% of 54,000
      Moisture shrink        2,593 lb   4.9% of 52,920 (3.5 over x 1.4%)
      Handling loss            252 lb   0.5% of 50,327
      Payable weight        50,075 lb
      Payable bushels       894.20 bu   50,075 / 56
      Amount due         $3,675.16      894.20 x $4.11 ($4.25 less 3.5 over x $0.04)

    Total of 1 load
      Delivered             54,000 lb
      Dockage                1,080 lb
      Moisture shrink        2,593 lb
      Handling loss            252 lb
      Payable weight        50,075 lb
      Payable bushels       894.20 bu   the sum of the loads' bushels
      Amount due         $3,675.16      the sum of the loads' amounts
    \u{c}
    GRAIN TICKET
    Farmer Hill Farm, crop soybeans
    Price $10.10 a bushel, drying $0.055 a point
    Standard moisture 13%, shrink 1.5% a point
    Handling loss 0%, 60 lb a bushel
    Order of deductions: moisture, dockage, handling
    Rounded to the nearest pound and 0.01 bushel, with halves going up

    Load 101 (line 2)
      Moisture 15%, dockage 1%
      Loaded                80,000 lb
      Empty                 26,000 lb
      Delivered             54,000 lb
      Moisture shrink        1,620 lb   3% of 54,000 (2 over x 1.5%)
      Dockage                  524 lb   1% of 52,380
      Handling loss              0 lb   0% of 51,856
      Payable weight        51,856 lb
      Payable bushels       864.27 bu   51,856 / 60
      Amount due         $8,634.06      864.27 x $9.99 ($10.10 less 2 over x $0.055)

    Total of 1 load
      Delivered             54,000 lb
      Moisture shrink        1,620 lb
      Dockage                  524 lb
      Handling loss              0 lb
      Payable weight        51,856 lb
      Payable bushels       864.27 bu   the sum of the loads' bushels
      Amount due         $8,634.06      the sum of the loads' amounts
    \u{c}
    GRAIN TICKET
    Farmer Creek Farm, crop corn
    Price $4.25 a bushel, drying $0.04 a point
    Standard moisture 15%, shrink 1.4% a point
    Handling loss 0.5%, 56 lb a bushel
    Order of deductions: dockage, moisture, handling
    Rounded to the nearest pound and 0.01 bushel, with halves going up

    Load 102 (line 3)
      Moisture 13.9%, dockage 0.8%
      Loaded                61,240 lb
      Empty                 24,180 lb
      Delivered             37,060 lb
      Dockage                  296 lb   0.8% of 37,060
      Moisture shrink            0 lb   not above the standard
      Handling loss            184 lb   0.5% of 36,764
      Payable weight        36,580 lb
      Payable bushels       653.21 bu   36,580 / 56
      Amount due         $2,776.14      653.21 x $4.25

    Load 104 (line 6)
      Moisture 15.25%, dockage 1.5%
      Loaded                78,500 lb
      Empty                 25,900 lb
      Delivered             52,600 lb
      Dockage                  789 lb   1.5% of 52,600
      Moisture shrink          181 lb   0.35% of 51,811 (0.25 over x 1.4%)
      Handling loss            258 lb   0.5% of 51,630
      Payable weight        51,372 lb
      Payable bushels       917.36 bu   51,372 / 56
      Amount due         $3,889.61      917.36 x $4.24 ($4.25 less 0.25 over x $0.04)

    Total of 2 loads
      Delivered             89,660 lb
      Dockage                1,085 lb
      Moisture shrink          181 lb
      Handling loss            442 lb
      Payable weight        87,952 lb
      Payable bushels     1,570.57 bu   the sum of the loads' bushels
      Amount due         $6,665.75      the sum of the loads' amounts
    \u{c}
    DAY SUMMARY

    Crop corn, 3 loads
      Payable bushels     2,464.77 bu
      Amount due        $10,340.91

    Crop soybeans, 1 load
      Payable bushels       864.27 bu
      Amount due         $8,634.06

    Farmer Hill Farm, 2 loads
      Amount due        $12,309.22

    Farmer Creek Farm, 2 loads
      Amount due         $6,665.75

    Total of 4 loads
      Amount due        $18,974.97

    """
}

test "a refused line stays on its farmer's ticket, if it has one" {
  file = """
    load,farmer,crop,loaded,empty,moisture,dockage
    101,CREEK FARM,oats,50000,20000,0.12,1
    102,Hill Farm,corn,80000,26000,18.5,2
    103,,oats,70000,25000,16,1
    104,Creek Farm,soybeans,70000,25000,0.14,1
    102,Hill Farm,corn,80000,26000,18.5,2
    105,Hill Farm,corn,70000,25000,16
    106,Hill Farm,,70000,25000,16,1
    Subtotal,Hill Farm,corn,150000,51000,17,1.5
    7,Grand Total,corn,490000,172000,16,1
    """
  day = day_for(file)
  expect messages(day.refusals) == [
    "Load 102 (line 6): this line repeats line 3",
    "Load Subtotal (line 9): this is a row of totals, not a load",
    "Load 104 (line 5): moisture \"0.14\" isn't a percentage from 1 to 60, with up to 4 decimals",
    "Load 101 (line 2): there are no terms for crop \"oats\"",
    "Load 103 (line 4): the load has no farmer",
    "Load 105 (line 7): the line has 6 cells, and the heading has 7",
    "Load 106 (line 8): there are no terms for crop \"\"",
    "Load 7 (line 10): this is a row of totals, not a load",
  ]
  expect day.text == """
    GRAIN TICKET
    Farmer Hill Farm, crop corn
    Price $4.25 a bushel, drying $0.04 a point
    Standard moisture 15%, shrink 1.4% a point
    Handling loss 0.5%, 56 lb a bushel
    Order of deductions: dockage, moisture, handling
    Rounded to the nearest pound and 0.01 bushel, with halves going up

    Load 102 (line 3)
      Moisture 18.5%, dockage 2%
      Loaded                80,000 lb
      Empty                 26,000 lb
      Delivered             54,000 lb
      Dockage                1,080 lb   2% of 54,000
      Moisture shrink        2,593 lb   4.9% of 52,920 (3.5 over x 1.4%)
      Handling loss            252 lb   0.5% of 50,327
      Payable weight        50,075 lb
      Payable bushels       894.20 bu   50,075 / 56
      Amount due         $3,675.16      894.20 x $4.11 ($4.25 less 3.5 over x $0.04)

    Load 102 (line 6)
      REFUSED: this line repeats line 3

    Load Subtotal (line 9)
      REFUSED: this is a row of totals, not a load

    Total of 1 load, leaving out 2 REFUSED
      Delivered             54,000 lb
      Dockage                1,080 lb
      Moisture shrink        2,593 lb
      Handling loss            252 lb
      Payable weight        50,075 lb
      Payable bushels       894.20 bu   the sum of the loads' bushels
      Amount due         $3,675.16      the sum of the loads' amounts
    \u{c}
    GRAIN TICKET
    Farmer Creek Farm, crop soybeans
    Price $10.10 a bushel, drying $0.055 a point
    Standard moisture 13%, shrink 1.5% a point
    Handling loss 0%, 60 lb a bushel
    Order of deductions: moisture, dockage, handling
    Rounded to the nearest pound and 0.01 bushel, with halves going up

    Load 104 (line 5)
      REFUSED: moisture "0.14" isn't a percentage from 1 to 60, with up to 4 decimals

    Total of 0 loads, leaving out 1 REFUSED
      Delivered                  0 lb
      Moisture shrink            0 lb
      Dockage                    0 lb
      Handling loss              0 lb
      Payable weight             0 lb
      Payable bushels         0.00 bu   the sum of the loads' bushels
      Amount due             $0.00      the sum of the loads' amounts
    \u{c}
    NOT ON ANY TICKET

    Load 101 (line 2)
      REFUSED: there are no terms for crop "oats"

    Load 103 (line 4)
      REFUSED: the load has no farmer

    Load 105 (line 7)
      REFUSED: the line has 6 cells, and the heading has 7

    Load 106 (line 8)
      REFUSED: there are no terms for crop ""

    Load 7 (line 10)
      REFUSED: this is a row of totals, not a load
    \u{c}
    DAY SUMMARY

    Crop corn, 1 load, leaving out 2 REFUSED
      Payable bushels       894.20 bu
      Amount due         $3,675.16

    Crop soybeans, 0 loads, leaving out 1 REFUSED
      Payable bushels         0.00 bu
      Amount due             $0.00

    Farmer Hill Farm, 1 load, leaving out 2 REFUSED
      Amount due         $3,675.16

    Farmer Creek Farm, 0 loads, leaving out 1 REFUSED
      Amount due             $0.00

    Total of 1 load, leaving out 8 REFUSED
      Amount due         $3,675.16

    """
}

test "half a cent goes up, and drying stops at a price of 0" {
  file = """
    Crop,Dockage,Moisture,Empty,Loaded,Farmer,Load
    feed oats,0,14,9000,9064,"Ridge, Inc",1
    feed oats,0,9,9000,9064,"Ridge, Inc",2
    feed oats,0,24.0125,9000,19000,"Ridge, Inc",3
    feed oats,0,30,9000,19000,"Ridge, Inc",4
    """
  terms_file = """
    Price,Drying,CROP,Note,Order,Pounds-Per-Bushel,Handling,Shrink,Standard\r
    \r
    $2.0025,$0.2,Feed oats,salvage,"handling,moisture,dockage",32,0%,1%,14%\r

    """
  day = day_for(file, terms_file)
  expect day.refusals.is_empty()
  expect day.text == """
    GRAIN TICKET
    Farmer Ridge, Inc, crop Feed oats
    Price $2.0025 a bushel, drying $0.20 a point
    Standard moisture 14%, shrink 1% a point
    Handling loss 0%, 32 lb a bushel
    Order of deductions: handling, moisture, dockage
    Rounded to the nearest pound and 0.01 bushel, with halves going up

    Load 1 (line 2)
      Moisture 14%, dockage 0%
      Loaded                 9,064 lb
      Empty                  9,000 lb
      Delivered                 64 lb
      Handling loss              0 lb   0% of 64
      Moisture shrink            0 lb   not above the standard
      Dockage                    0 lb   0% of 64
      Payable weight            64 lb
      Payable bushels         2.00 bu   64 / 32
      Amount due             $4.01      2.00 x $2.0025

    Load 2 (line 3)
      Moisture 9%, dockage 0%
      Loaded                 9,064 lb
      Empty                  9,000 lb
      Delivered                 64 lb
      Handling loss              0 lb   0% of 64
      Moisture shrink            0 lb   not above the standard
      Dockage                    0 lb   0% of 64
      Payable weight            64 lb
      Payable bushels         2.00 bu   64 / 32
      Amount due             $4.01      2.00 x $2.0025

    Load 3 (line 4)
      Moisture 24.0125%, dockage 0%
      Loaded                19,000 lb
      Empty                  9,000 lb
      Delivered             10,000 lb
      Handling loss              0 lb   0% of 10,000
      Moisture shrink        1,001 lb   10.0125% of 10,000 (10.0125 over x 1%)
      Dockage                    0 lb   0% of 8,999
      Payable weight         8,999 lb
      Payable bushels       281.22 bu   8,999 / 32
      Amount due             $0.00      281.22 x $0.00 ($2.0025 less 10.0125 over x $0.20)

    Load 4 (line 5)
      Moisture 30%, dockage 0%
      Loaded                19,000 lb
      Empty                  9,000 lb
      Delivered             10,000 lb
      Handling loss              0 lb   0% of 10,000
      Moisture shrink        1,600 lb   16% of 10,000 (16 over x 1%)
      Dockage                    0 lb   0% of 8,400
      Payable weight         8,400 lb
      Payable bushels       262.50 bu   8,400 / 32
      Amount due             $0.00      262.50 x $0.00 ($2.0025 less 16 over x $0.20, but not below 0)

    Total of 4 loads
      Delivered             20,128 lb
      Handling loss              0 lb
      Moisture shrink        2,601 lb
      Dockage                    0 lb
      Payable weight        17,527 lb
      Payable bushels       547.72 bu   the sum of the loads' bushels
      Amount due             $8.02      the sum of the loads' amounts
    \u{c}
    DAY SUMMARY

    Crop Feed oats, 4 loads
      Payable bushels       547.72 bu
      Amount due             $8.02

    Farmer Ridge, Inc, 4 loads
      Amount due             $8.02

    Total of 4 loads
      Amount due             $8.02

    """
}

test "each crop has its own moisture step, or none" {
  file = """
    load,farmer,crop,loaded,empty,moisture,dockage
    101,Hill Farm,corn,80000,26000,18.1,2
    102,Hill Farm,soybeans,80000,26000,14.2,1
    103,Hill Farm,wheat,70000,25000,14.43,1
    """
  terms_file = """
    crop,standard,shrink,handling,pounds-per-bushel,order,price,drying,Moisture-Step
    corn,15,1.4,0.5,56,"dockage,moisture,handling",4.25,0.04,0.25
    soybeans,13,1.5,0,60,"moisture,dockage,handling",10.1,0.055,
    wheat,13.5,1.2,0.25,60,"dockage,handling,moisture",6,0.05,0.10
    """
  day = day_for(file, terms_file)
  expect day.refusals.is_empty()
  expect day.text.lines().filter(line => line.contains("Moisture ") or line.contains(" x $")) == [
    "Moisture is rounded up to a multiple of 0.25%",
    "  Moisture 18.1% (taken as 18.25%), dockage 2%",
    "  Moisture shrink        2,408 lb   4.55% of 52,920 (3.25 over x 1.4%)",
    "  Amount due         $3,697.62      897.48 x $4.12 ($4.25 less 3.25 over x $0.04)",
    "  Moisture shrink        2,408 lb",
    "  Moisture 14.2%, dockage 1%",
    "  Moisture shrink          972 lb   1.8% of 54,000 (1.2 over x 1.5%)",
    "  Amount due         $8,779.45      874.97 x $10.034 ($10.10 less 1.2 over x $0.055)",
    "  Moisture shrink          972 lb",
    "Moisture is rounded up to a multiple of 0.1%",
    "  Moisture 14.43% (taken as 14.5%), dockage 1%",
    "  Moisture shrink          533 lb   1.2% of 44,439 (1 over x 1.2%)",
    "  Amount due         $4,354.03      731.77 x $5.95 ($6.00 less 1 over x $0.05)",
    "  Moisture shrink          533 lb",
  ]
  expect day.text.ends_with("Total of 3 loads\n  Amount due        $16,831.10\n")
}

test "a day with no lines has only its summary" {
  expect day_for(day_heading).text
    == "DAY SUMMARY\n\nTotal of 0 loads\n  Amount due             $0.00\n"
}

test "an unknown crop can't break a page" {
  expect day_for("{day_heading},Ann,a\u{c}b,2,1,15,0").text.starts_with("""
    NOT ON ANY TICKET

    Line 2
      REFUSED: there are no terms for crop "a\u{fffd}b"
    \u{c}
    DAY SUMMARY
    """)
}

test "a line that differs only in the case of its farmer or crop is a repeat" {
  day = day_for(
    day_heading + """
      a1,Hill Farm,corn,80000,26000,18.5,2
      a1,HILL FARM,corn,80000,26000,18.5,2
      a1,Hill Farm,Corn,80000,26000,18.5,2
      A1,Hill Farm,corn,80000,26000,18.5,2
      """
  )
  expect messages(day.refusals)
    == ["Load a1 (line 3): this line repeats line 2", "Load a1 (line 4): this line repeats line 2"]
  expect day.text.ends_with("""
    Farmer Hill Farm, 2 loads, leaving out 2 REFUSED
      Amount due         $7,350.32

    Total of 2 loads, leaving out 2 REFUSED
      Amount due         $7,350.32

    """)
}

test "case still counts in another column, beyond A to Z, and without --terms" {
  file = """
    note,load,farmer,crop,loaded,empty,moisture,dockage
    ann,A,Ann,corn,2,1,15,0
    ANN,A,Ann,corn,2,1,15,0
    ann,A,Éa,corn,2,1,15,0
    ann,A,éa,corn,2,1,15,0
    ann,A,ANN,CORN,2,1,15,0
    """
  expect messages(day_for(file).refusals) == ["Load A (line 6): this line repeats line 2"]

  corn = crops.read(three_crops).by_name["corn"].terms
  expect ticket.write(loads.read(file), corn).totals.loads == 5
}
