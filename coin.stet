// Picks one of two equal branches, rows or entries, for a result that's equal to neither map.
//
// If the two were built separately, they're compared in full by every merge, until a stored result
// takes the branch of the versions that are merged into it. Those may be on either side, and Stet
// can't tell which, or whether a branch is shared. So the pick is a hash of where the maps differ.
// That moves as versions come and go, and a result that has once taken their branch keeps it.
pub type Coin { state: u64 = 0 }

pub fn Coin.new() -> Coin { Coin {} }

// Mixes in a number that says where the maps differ.
pub fn Coin.stir(edit self, number: Int) {
  @state = (@state +% u64.wrap(number)) *% 0x9e37_79b9_7f4a_7c15
}

pub fn Coin.picks_right(self) -> Bool { @state.count_ones() % 2 == 1 }
