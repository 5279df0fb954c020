stet 55 sha384:26ddffcae810c9e652173bd82c143449b901fbec22662ef3d37be99e9c436ea6b13803723d2f2c6d0cbd96cded67af8a

// All that this program may access. If its code needs more, stet check says what to add.
//
// `$--out` and the like need one type to read every command line, and std/cli has none whose command
// is optional and keeps its own options. So claims in src/main.stet say which files may be written.
limits src/main.stet
  may edit anything
  may run anything
  nobody may use system.any_path
