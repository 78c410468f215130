stet 55 sha384:26ddffcae810c9e652173bd82c143449b901fbec22662ef3d37be99e9c436ea6b13803723d2f2c6d0cbd96cded67af8a

// All that this program may access. If its code needs more, stet check says what to add.
limits src/main.stet
  // The claims in src/main.stet limit what it reads. The places aren't named here because the
  // runtime would look them all up again when one is a link that has changed, and so wait for any
  // that's on a silent file server.
  may read anything
  may edit $--records
  only src/main, src/checkpoints, src/kernel, src/list_file, src/record, src/receipt may use files
  only src/jobs may use ProcessControl
  only src/guard may use Stderr.implement
  nobody may use other opt-outs  // so data can't choose a path
