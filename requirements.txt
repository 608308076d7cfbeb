# files: src/calls.py src/conditions.py src/control_flow.py src/inheritance.py src/scopes.py src/shapes.py src/texts.py src/variables.py
