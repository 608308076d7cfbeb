"""Works out which of a file's classes can give a constant such as `self.DONE` or `Card.DONE` its value."""

import ast
import re
from functools import cached_property

from shapes import spelled
from variables import FROM_ELSEWHERE

# How a method gets one of `self` and `cls` from the other.
OWN_CLASS_OR_INSTANCE = re.compile(r"type\(self\)|self\.__class__|cls\(.*\)|.*\.__new__\(cls\b.*\)")


def constant_assignments(classes, owner, name, variables, point):
    """Returns each Assignment that `owner.name` can hold at this point of a scope, given all of the file's classes.

    Outside a method `self` may be of any class, and another file may always override the name.
    """
    if owner in ("self", "cls") and (home := receiving_class(classes, variables.assignments(owner, point))):
        providers = {found for each in classes if home in each.ancestors for found in each.providers(name)}
        sources = [each for each in classes if each in providers]
    else:
        sources = [each for each in classes if owner in ("self", "cls", each.name)]
    return [*(assignment for each in sources for assignment in each.body.own_assignments(name)), FROM_ELSEWHERE]


def receiving_class(classes, assignments):
    """Returns the class of the method, if each assignment gives what that was called on, or else None."""
    if not assignments or not all(map(gives_receiver, assignments)):
        return None
    method = assignments[0].variables
    return next(each for each in classes if each.body is method.outer)


def gives_receiver(assignment):
    if assignment is FROM_ELSEWHERE or assignment.variables.receiver is None:
        return False
    if assignment is assignment.variables.receiver:
        return True
    return assignment.value is not None and bool(OWN_CLASS_OR_INSTANCE.fullmatch(spelled(assignment.value)))


class Class:
    """A class statement. `body` is its Variables, and its bases are worked out at `point` in the scope around it."""

    def __init__(self, name, body, bases, point):
        self.name = name
        self.body = body
        self.base_expressions = bases
        self.point = point
        self.known = {}  # What `providers` has found, by the attribute's name.

    @cached_property
    def bases(self):
        """For each base that's in the file, the classes that it may be."""
        found = (classes_named(base, self.body.outer, self.point, {}) for base in self.base_expressions)
        return [choices for choices in found if choices]

    @cached_property
    def ancestors(self):
        """Itself, and every class that it may inherit from."""
        found, pending = {}, [self]
        for each in pending:  # The list grows as they're found.
            if each not in found:
                found[each] = None
                pending.extend(base for choices in each.bases for base in choices)
        return found.keys()

    @cached_property
    def stand_in(self):
        """An empty class with the same ancestry, so that Python puts that in order. None if the order isn't certain."""
        if any(len(choices) > 1 or self in choices[0].ancestors or not choices[0].stand_in for choices in self.bases):
            return None
        try:
            return type("StandIn", tuple(base.stand_in for [base] in self.bases), {"original": self})
        except TypeError:
            return None

    def searched_for(self, name):
        """Returns the classes in which its attribute is looked for, as far as the first that surely has it."""
        if self.body.surely_assigns(name):
            return [self]
        if not self.stand_in:
            return self.ancestors
        order = [each.original for each in self.stand_in.__mro__[:-1]]
        return next((order[: at + 1] for at, each in enumerate(order) if each.body.surely_assigns(name)), order)

    def providers(self, name):
        """Returns the classes whose definition of an attribute may be the one that it has."""
        if name not in self.known:
            self.known[name] = [each for each in self.searched_for(name) if each.body.own_assignments(name)]
        return self.known[name]


def classes_named(expression, variables, point, aliases):
    """Returns the classes of the file that an expression may stand for. `aliases` has those of each assignment so far."""
    match expression:
        case ast.Name(id=name):
            assignments = variables.assignments(name, point)
            if variables.is_class and FROM_ELSEWHERE in assignments:  # As in `class Meta(Meta)`.
                assignments = assignments + variables.at_any_time(name)
        case ast.Attribute(value=outer, attr=name):
            outers = classes_named(outer, variables, point, aliases)
            assignments = [found for each in outers for found in each.body.own_assignments(name)]
        case ast.Subscript(value=generic):
            return classes_named(generic, variables, point, aliases)
        case _:
            return []

    classes = []
    for assignment in assignments:
        if assignment.made_class:
            classes.append(assignment.made_class)
        elif assignment.value is not None:
            if assignment not in aliases:
                aliases[assignment] = []  # This stands for it meanwhile, if it depends on itself.
                aliases[assignment] = classes_named(assignment.value, assignment.variables, assignment.before, aliases)
            classes += aliases[assignment]
    return list(dict.fromkeys(classes))
