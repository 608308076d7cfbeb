"""Works out the texts that a variable or a constant can hold, for a message that's built before it's logged."""

from inheritance import constant_assignments
from shapes import Hole, few, has_text, shapes_of


class Texts:
    """Those of one module, which has these classes."""

    def __init__(self, classes):
        self.classes = classes
        self.known = {}  # The shapes of each Assignment that has been worked out.

    def at(self, variables, point):
        """Returns a function that gives an expression's shapes at this point of a scope."""
        return lambda expression: shapes_of(expression, lambda name: self.shapes(name, variables, point))

    def shapes(self, name, variables, point):
        if "." in name:
            assignments = constant_assignments(self.classes, *name.split("."), variables, point)
        else:
            assignments = variables.assignments(name, point)
        shapes = []
        for assignment in assignments:
            shapes.extend(self.assigned_shapes(assignment))
        return few([shape if has_text([shape]) else (Hole(name),) for shape in shapes], name)

    def assigned_shapes(self, assignment):
        if assignment not in self.known:
            # This stands for it meanwhile, if a loop makes it depend on itself.
            self.known[assignment] = [(Hole(assignment.name),)]
            if assignment.value is not None:
                self.known[assignment] = self.at(assignment.variables, assignment.before)(assignment.value)
        return self.known[assignment]
