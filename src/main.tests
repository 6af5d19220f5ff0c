// What `stet eval src/main.stet` has to hand.
import ./testing/accounts { joined }  // to make a user
import ./testing/sample               // to make a board
