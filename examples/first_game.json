{
  "banks": [
    [{"name": "main", "kind": "routine", "size": 2000, "pinned": true}],
    [{"name": "hero", "kind": "routine", "size": 4000}],
    [{"name": "hero_art", "kind": "data", "size": 12000, "alignment": 256}]
  ],
  "shelf": [{"name": "song", "kind": "data", "size": 6000}],
  "uses": [
    {"user": "main", "target": "hero", "per_frame": 1},
    {"user": "hero", "target": "hero_art", "per_frame": 5}
  ]
}
