# files: src/calls.py src/scopes.py src/shapes.py src/variables.py
