# files: src/shapes.py src/calls.py
