stet 55 sha384:26ddffcae810c9e652173bd82c143449b901fbec22662ef3d37be99e9c436ea6b13803723d2f2c6d0cbd96cded67af8a

// It changes only the studio and the drives that the command line names. It reads elsewhere just to
// see whether a new studio or drive would lie inside another.
limits src/main.stet
  may read anything
  may edit args
