Folder set-a0a693ec3c5a877c: 1 configuration
  files: body/body-1.hex
  shared options: market = DE, tow = no
  configurations: de-base

Folder set-bfe60b3c9df229cc: 1 configuration
  files: body/body-1.hex, trailer/trailer-1.hex
  shared options: market = DE, tow = yes
  configurations: de-tow

Folder set-0be13cbb2f1465a2: 1 configuration
  files: body/body-2.hex
  shared options: market = US, tow = no
  configurations: us-base

Folder set-18d5003224b6859f: 1 configuration
  files: body/body-2.hex, trailer/trailer-2.hex
  shared options: market = US, tow = yes
  configurations: us-tow

Was blocked, now ready: 1 configuration
  when: market = US and tow = yes
  shared options: market = US, tow = yes
  configurations: us-tow

4 configurations: 4 ready in 4 folders, 0 blocked.
Since the last release: 1 changed, 3 unchanged.
