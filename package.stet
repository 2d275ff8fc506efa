stet 55 sha384:26ddffcae810c9e652173bd82c143449b901fbec22662ef3d37be99e9c436ea6b13803723d2f2c6d0cbd96cded67af8a

// All that this program may access: the data folder, the steps file, and what the kernel says of
// this user's rights, which a dry run can't find out by trying.
limits src/main.stet
  may edit $1
  may read $2, /proc/self/status, /proc/sys/fs/protected_hardlinks
