Folder set-f6e4609c1c0ee9e1: 2 configurations
  files: engine-1.hex, left.cfg
  shared options: drive = left, heated_seats = no
  configurations: de-base, us-base

Folder set-51e0779815eb8cff: 1 configuration
  files: engine-1.hex, left.cfg, heat.cfg
  shared options: market = DE, drive = left, heated_seats = yes
  configurations: de-comfort

Folder set-cc81241faae69df3: 1 configuration
  files: engine-1.hex, right.cfg, heat.cfg
  shared options: market = JP, drive = right, heated_seats = yes
  configurations: jp-comfort

4 configurations: 4 ready in 3 folders, 0 blocked.
No --last release was given, so nothing was compared.
