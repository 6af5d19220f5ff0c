// What `stet eval src/main.stet` has to hand.
import ./sample                       // to make a board
import ./testing/accounts { joined }  // to make a user
