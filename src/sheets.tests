import extra/tui { Frame }
import ./grid
import ./samples { bakery_book, bakery_vouchers, closing_time, evening_book, plan_of }
import ./sheet { Cursor }
import ./slips

fn drawn(sheet: Sheet, cursor: Cursor = Cursor {}, typed: Str = "") -> Text {
  var frame = Frame.new((80, 20))
  grid.draw(edit frame, sheet, cursor, typed)
  frame.text().lines().map(line => line.trim_end()).join("\n").trim_end()
}

test "the count shows each drawer's own result" {
  expect drawn(count_sheet(evening_book())) == """
                         Drawer 1       Drawer 2            All
    Opened with           $500.00        $130.00        $630.00
    $1,000                      ·              ·              ·
    $500                        1              ·              1
    $200                        ·              ·              ·
    $100                        ·              ·              ·
    $50                         1              ·              1
    $20 bill                    1              ·              1
    $20 coin                    ·              ·              ·
    $10                         ·              ·              ·
    $5                          ·             30             30
    $2                          ·             30             30
    $1                          ·             13             13
    50c                         ·              ·              ·
    Counted               $570.00        $223.00        $793.00
    Cash sales            $120.00         $90.00        $210.00
    Vouchers                $0.00          $0.00          $0.00
    Result           short $50.00     over $3.00
    Sales tomorrow  same as today        $120.00
    """
}

test "the count has each drawer's net vouchers, and its result allows for them" {
  expect drawn(count_sheet(bakery_book())).lines()[16..18].join("\n") == """
    Vouchers                $0.00          $0.00          $0.00
    Result          short $500.00   over $160.00
    """
  expect drawn(count_sheet(bakery_book(bakery_vouchers()))).lines()[16..18].join("\n") == """
    Vouchers             -$485.50       +$160.00       -$325.50
    Result           short $14.50          exact
    """
}

test "the vouchers are listed in order, with a mark for each part that's missing" {
  unfinished: List<Voucher> = [Voucher { kind: :passed }, Voucher { kind: :to_safe, bills: 2 }]
  expect drawn(vouchers_sheet(bakery_vouchers() + unfinished)) == """
           Kind  Drawer  To  Bills   Of   Amount  Note
    1  Paid out       1                  $185.50  azúcar
    2   To safe       1          4  $50  $200.00
    3    Passed       1   2              $100.00
    4    Put in       2                   $60.00  cambio
    5    Passed       1   ?                    ?
    6   To safe       1          2    ?
    """
}

test "a note that doesn't fit is cut short, until the cursor is on it" {
  note = "para el depósito de mañana, sí"
  sheet = vouchers_sheet([Voucher { kind: :to_safe, bills: 9_999, bill: :bill_1000, note }])
  expect drawn(sheet) == """
          Kind  Drawer  To  Bills      Of         Amount  Note
    1  To safe       1      9,999  $1,000  $9,999,000.00  para el depósito de mañ…
    """
  expect drawn(sheet, Cursor { column: 6 }, "ñ".repeat(30)) == """
     ◂ Drawer  To  Bills      Of         Amount  Note
    1       1      9,999  $1,000  $9,999,000.00  {"ñ".repeat(30)}_
    """
  expect drawn(sheet, Cursor { column: 6 }).ends_with(note)
}

test "a note's accents and wide characters don't push the next slip aside" {
  note = each("azúcar", "azu\u{301}car", "🥐 y 🥖")
  book = bakery_book([Voucher { amount: 5, note }])
  plan = plan_of(book)
  sheet = slips_sheet(slips.slips(plan, book.vouchers, ""))
  expect sheet.rows.all(row => unicode.display_width(row.cells[0].text) == slip_width)
  expect drawn(sheet).contains(note)
}

test "the change page sets what was counted beside what is needed" {
  expect drawn(change_sheet(plan_of(evening_book()))) == """
                    Drawer 1   Drawer 2
    $1,000          0 /    0   0 /    0
    $500            1 /    0   0 /    0
    $200            0 /    0   0 /    0
    $100            0 /    0   0 /    0
    $50             1 /    0   0 /    0
    $20 bill        1 /    0   0 /    0
    $20 coin        0 /    0   0 /    0
    $10             0 /    0   0 /    0
    $5              0 /   10  30 /   10
    $2              0 /   10  30 /   10
    $1              0 /   10  13 /   10
    50c             0 /    0   0 /    0
    Change needed     $80.00     $80.00
    For sales of     $120.00    $120.00
    """
}

test "a swap is shown from both sides" {
  expect drawn(swaps_sheet(plan_of(evening_book()))) == """
                1 to 2    2 to 1
    $1,000           ·         ·
    $500             ·         ·
    $200             ·         ·
    $100             ·         ·
    $50              1         ·
    $20 bill         1         ·
    $20 coin         ·         ·
    $10              ·         ·
    $5               ·        10
    $2               ·         9
    $1               ·         2
    50c              ·         ·
    Total       $70.00    $70.00
    """
}

test "the drawers and the deposit add up to what was counted, and the shortage hasn't moved" {
  expect drawn(deposit_sheet(plan_of(evening_book()), [])) == """
                  Drawer 1      Drawer 2       Deposit       Counted
    $1,000               ·             ·             ·             ·
    $500                 ·             ·             1             1
    $200                 ·             ·             ·             ·
    $100                 ·             ·             ·             ·
    $50                  ·             ·             1             1
    $20 bill             ·             ·             1             1
    $20 coin             ·             ·             ·             ·
    $10                  ·             ·             ·             ·
    $5                  10            20             ·            30
    $2                   9            21             ·            30
    $1                   2            11             ·            13
    50c                  ·             ·             ·             ·
    Total           $70.00       $153.00       $570.00       $793.00
    Result    short $50.00    over $3.00
    """
}

test "the safe's bills have their own column, and are in the deposit" {
  plan = plan_of(bakery_book())
  rows = drawn(deposit_sheet(plan, bakery_vouchers())).lines()
  expect [0, 5, 6, 13, 14].map(at => rows[at]).join("\n") == """
                  Drawer 1  Drawer 2     Safe  Deposit    Counted
    $50                  ·         ·        4        8          4
    $20 bill            50        10        ·       20         80
    Total        $1,900.00   $380.00  $200.00  $800.00  $2,880.00
    Result    short $14.50     exact
    """
}

test "the order is shown in rolls" {
  expect drawn(rolls_sheet(plan_of(evening_book()), RollSizes {})) == """
              Per roll  Drawer 1  Drawer 2     Order
    $20 coin        20         ·         ·         ·
    $10             25         ·         ·         ·
    $5              40         ·         ·         ·
    $2              50         1         ·         1
    $1              50         1         ·         1
    50c             50         ·         ·         ·
    Cost                 $150.00     $0.00   $150.00
    """
}

test "an order that's kept from before the roll sizes changed is shown with both sizes" {
  var rolls = RollSizes {}
  rolls.set(:coin_1, 20)
  expect drawn(rolls_sheet(plan_of(evening_book()), rolls)) == """
                Per roll  At closing    Drawer 1    Drawer 2       Order
    $20 coin          20          20           ·           ·           ·
    $10               25          25           ·           ·           ·
    $5                40          40           ·           ·           ·
    $2                50          50           1           ·           1
    $1                20          50           1           ·           1
    50c               50          50           ·           ·           ·
    Cost                                 $150.00       $0.00     $150.00
    """
}

test "the history keeps each shortage under its own drawer, apart from any surplus" {
  var book = evening_book()
  book.close(closing_time())
  _ = book.add_drawer()
  for edit entry in book.entries { entry.sales = 0 }
  book.entries[0].counted = Cash.of([(5, :bill_50)])
  book.close(closing_time())
  expect drawn(history_sheet(book)) == """
                              Drawer 1       Drawer 2       Drawer 3
    Short in all                $50.00        $153.00          $0.00
    Over in all                 $30.00          $3.00          $0.00
    #2 2027-01-08 21:40    over $30.00  short $153.00          exact
    #1 2027-01-08 21:40   short $50.00     over $3.00
    """
  expect [1, 2, 3, 4].map(row => closing_in_row(book, row)) == [none, 1, 0, none]
}

test "the history has a column for each drawer that any day had, in order" {
  var book = evening_book()
  book.entries[1].number = 4
  book.close(closing_time())
  book.entries = [Entry { number: 2, opening: 7, sales: 0 }, Entry { number: 4, sales: 1 }]
  book.close(closing_time())
  book.entries = [Entry { number: 5 }]
  expect drawn(history_sheet(book)) == """
                             Drawer 1      Drawer 2      Drawer 4      Drawer 5
    Short in all               $50.00         $7.00         $1.00         $0.00
    Over in all                 $0.00         $0.00         $3.00         $0.00
    #2 2027-01-08 21:40                 short $7.00   short $1.00
    #1 2027-01-08 21:40  short $50.00                  over $3.00
    """
}

test "every page heads a drawer's column with its number" {
  var book = evening_book()
  book.entries[1].number = 5
  book.entries[0].number = 3
  plan = plan_of(book)
  expect count_sheet(book).titles == ["Drawer 3", "Drawer 5", "All"]
  expect change_sheet(plan).titles == ["Drawer 3", "Drawer 5"]
  expect swaps_sheet(plan).titles == ["3 to 5", "5 to 3"]
  expect deposit_sheet(plan, []).titles == ["Drawer 3", "Drawer 5", "Deposit", "Counted"]
  expect rolls_sheet(plan, book.rolls).titles == ["Per roll", "Drawer 3", "Drawer 5", "Order"]
}
