stet 55 sha384:26ddffcae810c9e652173bd82c143449b901fbec22662ef3d37be99e9c436ea6b13803723d2f2c6d0cbd96cded67af8a

// All that this program may access. The library in src/reversals/ only computes.
limits src/main.stet
  may read $1, $2, $3, $--ach
  may edit $4
  only src/main, src/inputs, src/folder_checks, src/history, src/latest_file, src/saving may use ports
