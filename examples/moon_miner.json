{
  "banks": [
    [
      {"name": "main", "kind": "routine", "size": 2200, "pinned": true},
      {"name": "vblank", "kind": "routine", "size": 900, "pinned": true},
      {"name": "unpack", "kind": "routine", "size": 1300},
      {"name": "text_box", "kind": "routine", "size": 2600},
      {"name": "collide", "kind": "routine", "size": 3100},
      {"name": "sine_table", "kind": "data", "size": 256, "alignment": 256},
      {"name": "font", "kind": "data", "size": 3000, "alignment": 1024}
    ],
    [
      {"name": "miner_move", "kind": "routine", "size": 2900},
      {"name": "miner_draw", "kind": "routine", "size": 1500},
      {"name": "drill", "kind": "routine", "size": 1200},
      {"name": "miner_art", "kind": "data", "size": 4000, "alignment": 256},
      {"name": "song_cave", "kind": "data", "size": 3300}
    ],
    [
      {"name": "cave_scroll", "kind": "routine", "size": 2400},
      {"name": "bat_think", "kind": "routine", "size": 1700},
      {"name": "cave_tiles", "kind": "data", "size": 4100, "alignment": 2048},
      {"name": "cave_map", "kind": "data", "size": 3000, "alignment": 2048},
      {"name": "drill_art", "kind": "data", "size": 1100, "alignment": 256}
    ],
    [
      {"name": "play_music", "kind": "routine", "size": 2800},
      {"name": "play_sound", "kind": "routine", "size": 900},
      {"name": "sounds", "kind": "data", "size": 1500},
      {"name": "waves", "kind": "data", "size": 500, "alignment": 16},
      {"name": "bat_art", "kind": "data", "size": 2000, "alignment": 256}
    ]
  ],
  "shelf": [
    {"name": "title", "kind": "routine", "size": 1400},
    {"name": "title_art", "kind": "data", "size": 6000, "alignment": 256}
  ],
  "uses": [
    {"user": "main", "target": "miner_move", "per_frame": 1},
    {"user": "main", "target": "cave_scroll", "per_frame": 1},
    {"user": "main", "target": "bat_think", "per_frame": 6},
    {"user": "main", "target": "title", "per_frame": 0},
    {"user": "main", "target": "text_box", "per_frame": 1},
    {"user": "vblank", "target": "miner_draw", "per_frame": 1},
    {"user": "vblank", "target": "play_music", "per_frame": 1},
    {"user": "text_box", "target": "font", "per_frame": 20},
    {"user": "miner_move", "target": "collide", "per_frame": 4},
    {"user": "miner_move", "target": "drill", "per_frame": 1},
    {"user": "miner_draw", "target": "miner_art", "per_frame": 6},
    {"user": "drill", "target": "drill_art", "per_frame": 2},
    {"user": "drill", "target": "play_sound", "per_frame": 1},
    {"user": "collide", "target": "cave_map", "per_frame": 16},
    {"user": "cave_scroll", "target": "cave_tiles", "per_frame": 18},
    {"user": "cave_scroll", "target": "cave_map", "per_frame": 18},
    {"user": "cave_scroll", "target": "unpack", "per_frame": 2},
    {"user": "bat_think", "target": "sine_table", "per_frame": 6},
    {"user": "bat_think", "target": "bat_art", "per_frame": 6},
    {"user": "bat_think", "target": "collide", "per_frame": 6},
    {"user": "bat_think", "target": "play_sound", "per_frame": 2},
    {"user": "play_music", "target": "song_cave", "per_frame": 4},
    {"user": "play_music", "target": "waves", "per_frame": 4},
    {"user": "play_sound", "target": "sounds", "per_frame": 3},
    {"user": "play_sound", "target": "waves", "per_frame": 3},
    {"user": "title", "target": "title_art", "per_frame": 0},
    {"user": "title", "target": "text_box", "per_frame": 0}
  ]
}
