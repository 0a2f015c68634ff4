// Carries what's proved of a grouping over to the pieces.
part of timeline

proof fn makes_a_piece(all: [Generation], copies: [LogCopy], grouping: [Size], number: Int) {
  require is_in_order(copies), generations.rests_on_evidence(copies, grouping)
  require generations.follows_grouping(all, copies, grouping, copies.size), 0 <= number < all.size

  spec (longest, members) = (all[number].longest, all[number].members)
  claim longest < copies.size and keeps_its_copies(copies, copies[longest], members)
  claim is_one_generation(copies, members)

  copies_differ(copies)
}
