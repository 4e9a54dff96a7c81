Folder set-3e8b8ad294a69f9d: 1 configuration
  files: engine/engine-2.hex, lights/left.cfg
  shared options: market = DE, drive = left, heated_seats = no
  configurations: de-base

Folder set-4a960c3d98070c56: 1 configuration
  files: engine/engine-2.hex, lights/left.cfg, seats/left.cfg
  shared options: market = DE, drive = left, heated_seats = yes
  configurations: de-comfort

Folder set-2a9b747bbb45878c: 1 configuration
  files: engine/engine-1.hex, lights/left.cfg
  shared options: market = US, drive = left, heated_seats = no
  configurations: us-base

Folder set-50a8bc3963bb7d16: 2 configurations
  files: engine/engine-1.hex, lights/left.cfg, seats/america.cfg
  shared options: drive = left, heated_seats = yes
  configurations: us-comfort, ca-comfort

Folder set-cba12835c9486143: 1 configuration
  files: engine/engine-1.hex, lights/right.cfg, seats/right.cfg
  shared options: market = UK, drive = right, heated_seats = yes
  configurations: uk-comfort

Folder set-b93e9c734e06ea95: 1 configuration
  files: engine/engine-1.hex, lights/japan.cfg
  shared options: market = JP, drive = right, heated_seats = no
  configurations: jp-base

Folder set-d173cc5e1dd9fe68: 1 configuration
  files: engine/engine-1.hex, lights/japan.cfg, seats/right.cfg
  shared options: market = JP, drive = right, heated_seats = yes
  configurations: jp-comfort

Folder set-dd7586fbf5113dee: 1 configuration
  files: engine/engine-1.hex, lights/right.cfg
  shared options: market = UK, drive = right, heated_seats = no
  configurations: uk-base

Changed engine, engine-1.hex (b2c38758) -> engine-2.hex (cb556968): 2 configurations
  when: market = DE
  shared options: market = DE, drive = left
  configurations: de-base, de-comfort

Was blocked, now ready: 4 configurations
  when: (market in (US, CA, JP) and heated_seats = yes) or (market = JP)
  shared options: none
  configurations: us-comfort, ca-comfort, jp-base, jp-comfort

Was not listed, now ready: 1 configuration
  when: market = UK and heated_seats = no
  shared options: market = UK, drive = right, heated_seats = no
  configurations: uk-base

Was ready, now not listed: 1 configuration
  configurations: fr-comfort

9 configurations: 9 ready in 8 folders, 0 blocked.
Since the last release: 8 changed, 2 unchanged.
