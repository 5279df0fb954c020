stet 55 sha384:26ddffcae810c9e652173bd82c143449b901fbec22662ef3d37be99e9c436ea6b13803723d2f2c6d0cbd96cded67af8a

// All that this program may access. If its code needs more, stet check says what to add.
//
// `$--out` and the like need one type to read every command line, and std/cli has none whose command
// is optional. So a claim in src/main.stet says what may write, and no path may be made from data.
limits src/main.stet
  may edit anything
  may run anything
  nobody may use system.any_path
