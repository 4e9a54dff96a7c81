Folder set-2a9b747bbb45878c: 2 configurations
  files: engine/engine-1.hex, lights/left.cfg
  shared options: drive = left, heated_seats = no
  configurations: de-base, us-base

Folder set-8a9701656897278c: 2 configurations
  files: engine/engine-1.hex, lights/left.cfg, seats/left.cfg
  shared options: drive = left, heated_seats = yes
  configurations: de-comfort, fr-comfort

Folder set-cba12835c9486143: 1 configuration
  files: engine/engine-1.hex, lights/right.cfg, seats/right.cfg
  shared options: market = UK, drive = right, heated_seats = yes
  configurations: uk-comfort

Overlap in lights: 2 configurations blocked
  deliveries: lights-right (Lumen), lights-japan (Hikari)
  when: market = JP
  shared options: market = JP, drive = right
  configurations: jp-base, jp-comfort

Gap in seats: 2 configurations blocked
  when: market in (US, CA)
  shared options: drive = left, heated_seats = yes
  configurations: us-comfort, ca-comfort

9 configurations: 5 ready in 3 folders, 4 blocked.
No --last release was given, so nothing was compared.
