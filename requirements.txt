# files: src/calls.py src/inheritance.py src/scopes.py src/shapes.py src/variables.py
