Folder set-f6e4609c1c0ee9e1: 1 configuration
  files: engine-1.hex, left.cfg
  shared options: market = DE, drive = left, heated_seats = no
  configurations: de-base

Folder set-96eb9e5bfeb21351: 1 configuration
  files: engine-2.hex, left.cfg
  shared options: market = US, drive = left, heated_seats = no
  configurations: us-base

Folder set-51e0779815eb8cff: 1 configuration
  files: engine-1.hex, left.cfg, heat.cfg
  shared options: market = DE, drive = left, heated_seats = yes
  configurations: de-comfort

Changed engine, engine-1.hex (db7ffa52) -> engine-2.hex (04597938): 1 configuration
  when: market = US
  shared options: market = US, drive = left, heated_seats = no
  configurations: us-base

Was ready, now blocked: 1 configuration
  when: market = JP
  shared options: market = JP, drive = right, heated_seats = yes
  configurations: jp-comfort

Gap in seats: 1 configuration blocked
  when: market = JP
  shared options: market = JP, drive = right, heated_seats = yes
  configurations: jp-comfort

4 configurations: 3 ready in 3 folders, 1 blocked.
Since the last release: 2 changed, 2 unchanged.
