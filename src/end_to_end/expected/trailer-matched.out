Folder set-a0a693ec3c5a877c: 2 configurations
  files: body/body-1.hex
  shared options: tow = no
  configurations: de-base, us-base

Folder set-bfe60b3c9df229cc: 2 configurations
  files: body/body-1.hex, trailer/trailer-1.hex
  shared options: tow = yes
  configurations: de-tow, us-tow

4 configurations: 4 ready in 2 folders, 0 blocked.
No --last release was given, so nothing was compared.
