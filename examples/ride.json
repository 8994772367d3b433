{
  "body": { "height": 1.6, "length": 1, "depth": 0.44, "neck": 0.52, "head": 0.39 },
  "gaits": [
    { "name": "walk", "from_speed": 0, "footfalls": [
      { "hoof": "left_hind",  "lands": 0,    "down": 0.62 },
      { "hoof": "left_fore",  "lands": 0.25, "down": 0.62 },
      { "hoof": "right_hind", "lands": 0.5,  "down": 0.62 },
      { "hoof": "right_fore", "lands": 0.75, "down": 0.62 } ] },
    { "name": "trot", "from_speed": 1.9, "footfalls": [
      { "hoof": "left_hind",  "lands": 0,    "down": 0.4 },
      { "hoof": "right_fore", "lands": 0,    "down": 0.4 },
      { "hoof": "right_hind", "lands": 0.5,  "down": 0.4 },
      { "hoof": "left_fore",  "lands": 0.5,  "down": 0.4 } ] },
    { "name": "canter", "from_speed": 4.6, "footfalls": [
      { "hoof": "left_hind",  "lands": 0,    "down": 0.3 },
      { "hoof": "right_hind", "lands": 0.25, "down": 0.3 },
      { "hoof": "left_fore",  "lands": 0.25, "down": 0.3 },
      { "hoof": "right_fore", "lands": 0.5,  "down": 0.3 } ] },
    { "name": "gallop", "from_speed": 8, "footfalls": [
      { "hoof": "left_hind",  "lands": 0,    "down": 0.21 },
      { "hoof": "right_hind", "lands": 0.14, "down": 0.21 },
      { "hoof": "left_fore",  "lands": 0.33, "down": 0.21 },
      { "hoof": "right_fore", "lands": 0.5,  "down": 0.21 } ] }
  ],
  "speeds": [
    { "time": 0,  "speed": 0 },
    { "time": 1,  "speed": 0 },
    { "time": 3,  "speed": 1.5 },
    { "time": 6,  "speed": 1.6 },
    { "time": 9,  "speed": 3.6 },
    { "time": 13, "speed": 3.8 },
    { "time": 16, "speed": 6.2 },
    { "time": 19, "speed": 6.5 },
    { "time": 22, "speed": 12 },
    { "time": 26, "speed": 12 },
    { "time": 29, "speed": 6.2 },
    { "time": 32, "speed": 5.8 },
    { "time": 34, "speed": 3.5 },
    { "time": 38, "speed": 3.2 },
    { "time": 40, "speed": 1.4 },
    { "time": 45, "speed": 1.4 },
    { "time": 47, "speed": 0 },
    { "time": 50, "speed": 0 }
  ],
  "wobble": 0.4,
  "transition_strides": 3
}
