// Carries what's proved of a grouping over to the pieces.
part of timeline

// Whether `all` has each generation of the first `count` copies once, with just its own copies.
spec fn follows_grouping(
  all: [Generation],
  copies: [LogCopy],
  grouping: [Size],
  count: Int,
) -> Bool {
  require 0 <= count <= copies.size, grouping.size == copies.size

  (every i in 0..count {
    any generation in all {
      generation.longest == grouping[i] and generation.members.has(copies[i])
    }
  })
    and (every generation in all {
      generation.members.size > 0 and every member in generation.members {
        any i in 0..count { member == copies[i] and grouping[i] == generation.longest }
      }
    })
    and every j in 0..all.size {
      every i in 0..j { all[i].longest != all[j].longest }
    }
}

proof fn makes_a_piece(all: [Generation], copies: [LogCopy], grouping: [Size], number: Int) {
  require is_in_order(copies), generations.rests_on_evidence(copies, grouping)
  require follows_grouping(all, copies, grouping, copies.size), 0 <= number < all.size

  spec (longest, members) = (all[number].longest, all[number].members)
  claim longest < copies.size and keeps_its_copies(copies, copies[longest], members)
  claim is_one_generation(copies, members)

  copies_differ(copies)
}
