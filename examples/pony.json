{
  "body": { "height": 1.3, "length": 1.1, "depth": 0.52, "neck": 0.48, "head": 0.43 },
  "gaits": [
    { "name": "walk", "from_speed": 0, "footfalls": [
      { "hoof": "left_hind",  "lands": 0,    "down": 0.62 },
      { "hoof": "left_fore",  "lands": 0.25, "down": 0.62 },
      { "hoof": "right_hind", "lands": 0.5,  "down": 0.62 },
      { "hoof": "right_fore", "lands": 0.75, "down": 0.62 } ] },
    { "name": "tölt", "from_speed": 1.8, "footfalls": [
      { "hoof": "left_hind",  "lands": 0,    "down": 0.4 },
      { "hoof": "left_fore",  "lands": 0.22, "down": 0.4 },
      { "hoof": "right_hind", "lands": 0.5,  "down": 0.4 },
      { "hoof": "right_fore", "lands": 0.72, "down": 0.4 } ] },
    { "name": "flying pace", "from_speed": 5.5, "footfalls": [
      { "hoof": "left_hind",  "lands": 0,    "down": 0.27 },
      { "hoof": "left_fore",  "lands": 0.06, "down": 0.27 },
      { "hoof": "right_hind", "lands": 0.5,  "down": 0.27 },
      { "hoof": "right_fore", "lands": 0.56, "down": 0.27 } ] }
  ],
  "speeds": [
    { "time": 0,  "speed": 1.2 },
    { "time": 3,  "speed": 1.6 },
    { "time": 4,  "speed": 1.95 },
    { "time": 5,  "speed": 1.6 },
    { "time": 6,  "speed": 1.95 },
    { "time": 7,  "speed": 1.6 },
    { "time": 10, "speed": 4 },
    { "time": 12, "speed": 4 },
    { "time": 15, "speed": 9 },
    { "time": 19, "speed": 9 }
  ]
}
