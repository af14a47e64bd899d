import extra/tui { Frame }
import ./grid
import ./samples { evening_book }
import ./sheet { Cursor }

fn drawn(sheet: Sheet) -> Text {
  var frame = Frame.new((80, 20))
  grid.draw(edit frame, sheet, Cursor {}, "")
  frame.text().lines().map(line => line.trim_end()).join("\n").trim_end()
}

test "the count shows each drawer's own result" {
  expect drawn(count_sheet(evening_book())) == """
                         Drawer 1       Drawer 2            All
    Opened with           $500.00        $130.00        $630.00
    $1,000                      ·              ·              ·
    $500                        1              ·              1
    $200                        ·              ·              ·
    $100                        ·              ·              ·
    $50                         1              ·              1
    $20 bill                    1              ·              1
    $20 coin                    ·              ·              ·
    $10                         ·              ·              ·
    $5                          ·             30             30
    $2                          ·             30             30
    $1                          ·             13             13
    50c                         ·              ·              ·
    Counted               $570.00        $223.00        $793.00
    Cash sales            $120.00         $90.00        $210.00
    Result           short $50.00     over $3.00
    Sales tomorrow  same as today        $120.00
    """
}

fn evening_plan() -> Plan {
  evening_book().proposal() else panic("its sales are entered")
}

test "the change page sets what was counted beside what is needed" {
  expect drawn(change_sheet(evening_plan())) == """
                    Drawer 1   Drawer 2
    $1,000          0 /    0   0 /    0
    $500            1 /    0   0 /    0
    $200            0 /    0   0 /    0
    $100            0 /    0   0 /    0
    $50             1 /    0   0 /    0
    $20 bill        1 /    0   0 /    0
    $20 coin        0 /    0   0 /    0
    $10             0 /    0   0 /    0
    $5              0 /   10  30 /   10
    $2              0 /   10  30 /   10
    $1              0 /   10  13 /   10
    50c             0 /    0   0 /    0
    Change needed     $80.00     $80.00
    For sales of     $120.00    $120.00
    """
}
