import ../solver/samples { sample }

// Sites 1 and 2 are 2 apart, and 10 from the target. Moat 3 goes round both.
fn accepts(worth: Cost, total: Int, widths: [Cost]) -> Bool {
  moats = List.filled_by(4, at => Moat {
    parent: if at == 1 or at == 2 { 3 } else { none },
    width: widths[at],
  })

  vouch_for(moats, sample(3, [(0, 1, 10), (1, 2, 2)], [0]), [0, worth, worth], total)
}

test accepts {
  8, 22, [0, 2, 2, 18] => true
  8, 23, [0, 2, 2, 18] => false  // The total is more than the widths.
  8, 22, [0, 2, 2, 19] => false  // They're too wide for the long edge.
  8, 22, [0, 2, 3, 18] => false  // They're too wide for the short one.
  8, 22, [1, 2, 2, 17] => false  // One goes round the first target.
  5, 20, [0, 2, 2, 16] => true
  5, 20, [0, 2, 2, 17] => false  // The sites can't pay for them.
}
