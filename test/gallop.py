"""Prints the example's scene as an hour's gallop at the top speed.

To give the gallop a cycle, pass its frames and its fps.
"""
import json
import pathlib
import sys

scene = json.loads((pathlib.Path(__file__).parent / "../examples/ride.json").read_text())
scene["speeds"] = [{"time": time, "speed": 32} for time in (0, 3600)]
if sys.argv[1:]:
    frames, fps = sys.argv[1:]
    scene["gaits"][3]["cycle"] = {"frames": int(frames), "fps": float(fps)}
json.dump(scene, sys.stdout)
