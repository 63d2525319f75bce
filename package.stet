stet 55 sha384:26ddffcae810c9e652173bd82c143449b901fbec22662ef3d37be99e9c436ea6b13803723d2f2c6d0cbd96cded67af8a

// The geometry and the booking rules. They know nothing of mail, and can reach no file.
folder src/lifting restricted

// Reads requests and words replies, as bytes in memory.
folder src/mail restricted

// All that this program may access. If its code needs more, stet check says what to add.
limits src/main.stet
  may read /etc/localtime, /usr/share/zoneinfo
  may edit args
  only src/store may use files except files.read
