stet 55 sha384:26ddffcae810c9e652173bd82c143449b901fbec22662ef3d37be99e9c436ea6b13803723d2f2c6d0cbd96cded67af8a

// All that this program may access.
limits src/main.stet
  may read args, /dev/stdin, /dev/stdout, /dev/stderr, /proc/self/fdinfo/0
  may edit $--out, $TMPDIR/farmlog-line, /tmp/farmlog-line
  only src/output may use file_details.resolve_link
