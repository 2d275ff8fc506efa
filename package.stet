stet 55 sha384:26ddffcae810c9e652173bd82c143449b901fbec22662ef3d37be99e9c436ea6b13803723d2f2c6d0cbd96cded67af8a

// This program changes only the data folder. It also reads the steps file, what the kernel says of
// this user's rights, and any marker in the folders above, which could be anywhere.
limits src/main.stet
  may edit $1
  may read anything
  only src/insides may use system.any_path
