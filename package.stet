stet 55 sha384:26ddffcae810c9e652173bd82c143449b901fbec22662ef3d37be99e9c436ea6b13803723d2f2c6d0cbd96cded67af8a

// All that this program may access. If its code needs more, stet check says what to add.
limits src/main.stet
  // The save, which includes the hidden file that it's first written to.
  may edit $--save, $HOME/.lunchtin

  // FILE.lock. A name beside the save can't be listed, so this is any name that ends in .lock. A *
  // stands for one name, so it's said for each depth. Claims in src/save_file.stet narrow it further.
  may edit /*.lock, /*/*.lock, /*/*/*.lock, /*/*/*/*.lock, /*/*/*/*/*.lock, /*/*/*/*/*/*.lock
  may edit /*/*/*/*/*/*/*.lock, /*/*/*/*/*/*/*/*.lock, /*/*/*/*/*/*/*/*/*.lock
  may edit /*/*/*/*/*/*/*/*/*/*.lock, /*/*/*/*/*/*/*/*/*/*/*.lock, /*/*/*/*/*/*/*/*/*/*/*/*.lock
  may edit /*/*/*/*/*/*/*/*/*/*/*/*/*.lock, /*/*/*/*/*/*/*/*/*/*/*/*/*/*.lock
  may edit /*/*/*/*/*/*/*/*/*/*/*/*/*/*/*.lock, /*/*/*/*/*/*/*/*/*/*/*/*/*/*/*/*.lock
  may edit /*/*/*/*/*/*/*/*/*/*/*/*/*/*/*/*/*.lock, /*/*/*/*/*/*/*/*/*/*/*/*/*/*/*/*/*/*.lock
  may edit /*/*/*/*/*/*/*/*/*/*/*/*/*/*/*/*/*/*/*.lock
  may edit /*/*/*/*/*/*/*/*/*/*/*/*/*/*/*/*/*/*/*/*.lock
  may edit /*/*/*/*/*/*/*/*/*/*/*/*/*/*/*/*/*/*/*/*/*.lock
  may edit /*/*/*/*/*/*/*/*/*/*/*/*/*/*/*/*/*/*/*/*/*/*.lock
  may edit /*/*/*/*/*/*/*/*/*/*/*/*/*/*/*/*/*/*/*/*/*/*/*.lock
  may edit /*/*/*/*/*/*/*/*/*/*/*/*/*/*/*/*/*/*/*/*/*/*/*/*.lock

  // That list has to end, and a save that's deeper than it goes still needs its lock.
  may edit /*/*/*/*/*/*/*/*/*/*/*/*/*/*/*/*/*/*/*/*/*/*/*/*/*

  may run nothing
  only src/save_file may use files, system.any_path
