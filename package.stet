stet 55 sha384:26ddffcae810c9e652173bd82c143449b901fbec22662ef3d37be99e9c436ea6b13803723d2f2c6d0cbd96cded67af8a

// All that this program may access. If its code needs more, stet check says what to add.
limits src/main.stet
  may edit args
  // A merge looks in the folders above VISITS and HISTORY, to see that neither is part of a unit's
  // history. The claims at the end of src/main.stet rule out every other use of this.
  may read anything
  only src/nesting may use file_details.find_upward
  only src/merge may use src/nesting.stet
