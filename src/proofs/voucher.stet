// What vouchers do to the shop as a whole.
part of voucher

// What a voucher brings into the shop's drawers from outside them, in centavos. For one that
// passes cash, that's nothing.
spec fn Voucher.from_outside(self) -> Int {
  match (@kind, @amount, @bills, @bill) {
    (:paid_out, some(amount), _, _) => -amount.units
    (:put_in, some(amount), _, _) => amount.units
    (:to_safe, _, some(count), some(bill)) => -count * bill.value.units
    else => 0
  }
}

// What the vouchers add to the shortages of these drawers together.
spec fn total_net(vouchers: [Voucher], drawers: [DrawerNumber]) -> Int {
  drawers.sum(drawer => net_centavos(vouchers, drawer))
}

// Over all of the drawers, each voucher counts exactly once. So passing cash between them never
// changes what the shop as a whole is short or over.
pub proof fn each_counts_once(vouchers: [Voucher], drawers: [DrawerNumber]) {
  require are_in_order(drawers)
  require every voucher in vouchers { voucher.fits(drawers) }
  claim total_net(vouchers, drawers) == vouchers.sum(voucher => voucher.from_outside())

  last = vouchers.last() else return
  earlier = vouchers[..vouchers.size - 1]
  each_counts_once(earlier, drawers)
  one_more_voucher(earlier, last, drawers)
}

proof fn one_more_voucher(earlier: [Voucher], last: Voucher, drawers: [DrawerNumber]) {
  require are_in_order(drawers)
  claim total_net(earlier + [last], drawers)
    == total_net(earlier, drawers)
      + (if drawers.has(last.drawer) { last.centavos_to(last.drawer) } else { 0 })
      + (if last.to is some(to) and drawers.has(to) { last.centavos_to(to) } else { 0 })

  if drawers.size > 0 { one_more_voucher(earlier, last, drawers[..drawers.size - 1]) }
}
