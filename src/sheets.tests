import extra/tui { Frame }
import ./grid
import ./samples { evening_book }
import ./sheet { Cursor }

fn drawn(sheet: Sheet) -> Text {
  var frame = Frame.new((80, 20))
  grid.draw(edit frame, sheet, Cursor {}, "")
  frame.text().lines().map(line => line.trim_end()).join("\n").trim_end()
}

test "the count shows each drawer's own result" {
  expect drawn(count_sheet(evening_book())) == """
                         Drawer 1       Drawer 2            All
    Opened with           $500.00        $130.00        $630.00
    $1,000                      ·              ·              ·
    $500                        1              ·              1
    $200                        ·              ·              ·
    $100                        ·              ·              ·
    $50                         1              ·              1
    $20 bill                    1              ·              1
    $20 coin                    ·              ·              ·
    $10                         ·              ·              ·
    $5                          ·             30             30
    $2                          ·             30             30
    $1                          ·             13             13
    50c                         ·              ·              ·
    Counted               $570.00        $223.00        $793.00
    Cash sales            $120.00         $90.00        $210.00
    Result           short $50.00     over $3.00
    Sales tomorrow  same as today        $120.00
    """
}
