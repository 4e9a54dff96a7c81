Folder set-a0a693ec3c5a877c: 1 configuration
  files: body/body-1.hex
  shared options: market = DE, tow = no
  configurations: de-base

Folder set-bfe60b3c9df229cc: 1 configuration
  files: body/body-1.hex, trailer/trailer-1.hex
  shared options: market = DE, tow = yes
  configurations: de-tow

Folder set-0be13cbb2f1465a2: 1 configuration
  files: body/body-2.hex
  shared options: market = US, tow = no
  configurations: us-base

Changed body, body-1.hex (ca2e5fac) -> body-2.hex (25ce6b57): 1 configuration
  when: market = US
  shared options: market = US, tow = no
  configurations: us-base

Was ready, now blocked: 1 configuration
  when: market = US and tow = yes
  shared options: market = US, tow = yes
  configurations: us-tow

Mismatch between trailer and body: 1 configuration blocked
  delivery: trailer-2 (Remora)
  works with: body-2 (Corpo)
  would get: body-1 (Corpo)
  when: market = US
  shared options: market = US, tow = yes
  configurations: us-tow

Mismatch between body and trailer: 1 configuration blocked
  delivery: body-1 (Corpo)
  works with: trailer-1 (Remora)
  would get: trailer-2 (Remora)
  when: market = US
  shared options: market = US, tow = yes
  configurations: us-tow

4 configurations: 3 ready in 3 folders, 1 blocked.
Since the last release: 2 changed, 2 unchanged.
