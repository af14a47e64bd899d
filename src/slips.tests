import ./samples { evening_book }

fn evening_slips() -> List<Slip> {
  slips(evening_book().proposal() else panic("its sales are entered"), "Closing 1")
}

test "a drawer's slip has its shortage, and then each step in turn" {
  expect evening_slips()[0].join("\n") == """
    DRAWER 1
    Closing 1
    ================================
    Opened with              $500.00
    Cash sales               $120.00
    Counted                  $570.00
    Result              short $50.00

    Give to Drawer 2          $70.00
        1 x $50               $50.00
        1 x $20 bill          $20.00

    Get from Drawer 2         $70.00
       10 x $5                $50.00
        9 x $2                $18.00
        2 x $1                 $2.00

    Put in the deposit       $500.00
        1 x $500             $500.00

    Leave in the drawer       $70.00
       10 x $5                $50.00
        9 x $2                $18.00
        2 x $1                 $2.00

    Add from the bank        $150.00
     1 roll of $2            $100.00
     1 roll of $1             $50.00

    Opens tomorrow           $220.00

    Signed _________________________
    """
}

test "the other drawer's slip has the same swap from its side, and its own result" {
  slip = evening_slips()[1].join("\n")
  expect slip.contains("Result                over $3.00")
  expect slip.contains("Give to Drawer 1          $70.00\n   10 x $5 ")
  expect slip.contains("Get from Drawer 1         $70.00\n    1 x $50 ")
  expect slip.contains("Add from the bank        nothing")
}

test "the bank's slip adds up the drawers" {
  expect evening_slips()[2].join("\n") == """
    BANK
    Closing 1
    ================================
    Deposit                  $570.00
        1 x $500             $500.00
        1 x $50               $50.00
        1 x $20 bill          $20.00

    Order                    $150.00
     1 roll of $2            $100.00
     1 roll of $1             $50.00
    """
}

expect printable([["a", "b"], ["c"]]) == "a\nb\n\x0cc\n"
expect line("9999 x $1,000 and more", "$9,999,000.00") == "9999 x $1,000 and more $9,999,000.00"
