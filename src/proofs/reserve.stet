// Why a drawer can do without its spare pieces.
part of reserve

// A drawer gets from `held` to both `less` and `more` by giving up only spare pieces, and `more`
// has at least as many of each denomination that wasn't spare.
pub proof fn lacks_no_more_pieces(need: Cash, held: Cash, less: Cash, more: Cash) {
  require gave_only_spare(need, less, held), gave_only_spare(need, more, held)
  require every kind in Denomination.all {
    held.count(kind) > wanted(kind, need, held) or more.count(kind) >= less.count(kind)
  }

  claim lacks_no_more(need, more, less)
}

pub proof fn lacks_no_more_rolls(need: Cash, less: Cash, more: Cash, rolls: RollSizes) {
  require lacks_no_more(need, more, less)
  claim rolls_short(need, more, rolls) <= rolls_short(need, less, rolls)
}
