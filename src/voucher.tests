import ./samples { bakery_vouchers }

test "each kind moves its cash for just the drawers that it names" {
  moved = bakery_vouchers().map(voucher => [1, 2, 3].map(n => voucher.brought_to(n)))
  expect moved == [[-185.50, 0, 0], [-200, 0, 0], [-100, 100, 0], [0, 60, 0]]
  expect [1, 2, 3].map(number => net(bakery_vouchers(), number)) == [-485.50, 160, 0]
}

test "the safe has the bills from every drawer, by denomination" {
  more: List<Voucher> = [
    Voucher { kind: :to_safe, drawer: 2, bills: 9_999, bill: :bill_50 },
    Voucher { kind: :to_safe, bills: 1, bill: :bill_20 },
  ]
  expect in_safe(bakery_vouchers() + more) == Cash.of([(10_003, :bill_50), (1, :bill_20)])
}

test "an unfinished voucher says what it lacks, and moves nothing" {
  (voucher, lacked) = each(
    (Voucher {}, Part.amount),
    (Voucher { kind: :put_in }, Part.amount),
    (Voucher { kind: :passed, amount: 50 }, Part.to),
    (Voucher { kind: :passed, to: 2 }, Part.amount),
    (Voucher { kind: :to_safe, bill: :bill_50 }, Part.bills),
    (Voucher { kind: :to_safe, bills: 4 }, Part.bill),
  )
  expect voucher.missing() == lacked
  expect net([voucher], 1) == 0 and net([voucher], 2) == 0 and in_safe([voucher]).is_empty()
}

test "a change of kind keeps the parts that both kinds have" {
  passed = Voucher { kind: :passed, drawer: 2, to: 1, amount: 50, note: "monedas" }
  expect passed.with_kind(:passed) == passed
  expect passed.with_kind(:put_in)
    == Voucher { kind: :put_in, drawer: 2, amount: 50, note: "monedas" }
  expect passed.with_kind(:to_safe) == Voucher { kind: :to_safe, drawer: 2, note: "monedas" }
  expect bakery_vouchers()[1].with_kind(:paid_out) == Voucher {}
}

test "a note has up to 30 characters, however its accents are sent" {
  letter = each("a", "ú", "u\u{301}")
  expect is_note("") and is_note(letter.repeat(30)) and not is_note(letter.repeat(31))
  expect not is_note(each("a\nb", "\x0c", "\x1b[2J", "\u{202e}05"))
}
