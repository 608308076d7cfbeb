"""Works out which of a file's classes a method's `self` or `cls` can get a constant from."""

import ast
from functools import cached_property


class Class:
    """A class statement. `scope` is its body, and its bases are worked out at `point` in the scope around it."""

    def __init__(self, scope, bases, point):
        self.scope = scope
        self.base_expressions = bases
        self.point = point
        self.known = {}  # What `providers` has found, by the attribute's name.

    @cached_property
    def bases(self):
        """For each base that's in the file, the classes that it may be."""
        found = (classes_named(base, self.scope.parent.variables, self.point, {}) for base in self.base_expressions)
        return [choices for choices in found if choices]

    @cached_property
    def ancestors(self):
        """Itself, and every class that it may inherit from."""
        found, pending = {}, [self]
        for each in pending:  # The list grows as they're found.
            if each not in found:
                found[each] = None
                pending.extend(base for choices in each.bases for base in choices)
        return found.keys()

    @cached_property
    def stand_in(self):
        """An empty class with the same ancestry, so that Python puts that in order. None if the order isn't certain."""
        if any(len(choices) > 1 or self in choices[0].ancestors or not choices[0].stand_in for choices in self.bases):
            return None
        try:
            return type("StandIn", tuple(base.stand_in for [base] in self.bases), {"original": self})
        except TypeError:
            return None

    def surely_defines(self, name):
        variables = self.scope.variables
        return name in variables.local_names and (variables, None) not in variables.assignments(name, self.scope.graph.here)

    def searched_for(self, name):
        """Returns the classes in which its attribute is looked for, as far as the first that surely has it."""
        if self.surely_defines(name):
            return [self]
        if not self.stand_in:
            return self.ancestors
        order = [each.original for each in self.stand_in.__mro__[:-1]]
        return next((order[: at + 1] for at, each in enumerate(order) if each.surely_defines(name)), order)

    def providers(self, name):
        """Returns the classes whose definition of an attribute may be the one that it has."""
        if name not in self.known:
            self.known[name] = [each for each in self.searched_for(name) if name in each.scope.variables.local_names]
        return self.known[name]


def classes_named(expression, variables, point, aliases):
    """Returns the classes of the file that an expression may stand for. `aliases` has those of each assignment so far."""
    match expression:
        case ast.Name(id=name):
            assignments = variables.assignments(name, point)
            if variables.scope.is_class and (variables, None) in assignments:  # As in `class Meta(Meta)`.
                assignments = assignments + variables.at_any_time(name)
        case ast.Attribute(value=outer, attr=name):
            outers = classes_named(outer, variables, point, aliases)
            assignments = [found for each in outers for found in each.scope.variables.own_assignments(name)]
        case ast.Subscript(value=generic):
            return classes_named(generic, variables, point, aliases)
        case _:
            return []

    classes = []
    for owner, assignment in assignments:
        if assignment in owner.scope.classes:
            classes.append(owner.scope.classes[assignment])
        elif assignment is not None:
            if (owner, assignment) not in aliases:
                _, value, before = owner.scope.bindings[assignment]
                aliases[owner, assignment] = []  # This stands for it meanwhile, if it depends on itself.
                aliases[owner, assignment] = classes_named(value, owner, before, aliases)
            classes += aliases[owner, assignment]
    return list(dict.fromkeys(classes))
