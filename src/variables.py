"""Works out what a variable can hold at a point, for a message that's built before it's logged."""

import re

from shapes import Hole, few, has_text, shapes_of, spelled

# How a method gets one of `self` and `cls` from the other.
OWN_CLASS_OR_INSTANCE = re.compile(r"type\(self\)|self\.__class__|cls\(.*\)|.*\.__new__\(cls\b.*\)")


class Variables:
    """The variables of one scope. `outer` is those of the scope around it."""

    def __init__(self, scope, outer):
        self.scope = scope
        self.outer = outer
        self.local_names = {binding.name for binding in scope.bindings.values()}
        self.classes = outer.classes if outer else []  # Each Class in the module.
        self.classes.extend(scope.classes.values())
        self.known = {}  # The shapes of each assignment that has been worked out, by its point.
        self.searched = {}  # What `assignments` has found, so that a later search can stop there.

    def at(self, point):
        """Returns a function that gives an expression's shapes at this point."""
        return lambda expression: shapes_of(expression, lambda name: self.shapes(name, point))

    def shapes(self, name, point):
        shapes = []
        for owner, assignment in self.assignments(name, point):
            shapes.extend([(Hole(name),)] if assignment is None else owner.assigned_shapes(assignment))
        return few([shape if has_text([shape]) else (Hole(name),) for shape in shapes], name)

    def only_value(self, name, point):
        """Returns the expression that the name holds at this point, or None if that isn't certain."""
        match self.assignments(name, point):
            case [(owner, int(assignment))]:
                return owner.scope.bindings[assignment].value
        return None

    def assigned_shapes(self, point):
        if point not in self.known:
            name, value, before = self.scope.bindings[point]
            self.known[point] = [(Hole(name),)]  # This stands for it meanwhile, if a loop makes it depend on itself.
            if value is not None:
                self.known[point] = self.at(before)(value)
        return self.known[point]

    def assignments(self, name, point):
        """Returns each assignment that the name can hold, as its Variables and its point.

        The point is None for a value that comes from somewhere else.
        """
        if "." in name:
            return self.class_constant(*name.split("."), point)
        if point in self.scope.comprehension_names_at:
            if name in self.scope.comprehension_names_at[point]:
                return [(self, None)]
            if self.scope.is_class:  # A comprehension can't see its class's names.
                return self.at_any_time(name)
        if name not in self.local_names or name in self.scope.outer_names or name in self.scope.sharers:
            return self.at_any_time(name)

        found, pending, seen = [], [point], {point}
        for current in pending:  # The list grows as the search goes back.
            if (name, current) in self.searched:
                found.extend(self.searched[name, current])
            elif current in self.scope.bindings and self.scope.bindings[current].name == name:
                found.append((self, current))
            elif current == 0:
                found.append((self, None))
            else:
                unseen = set(self.scope.graph.preceding[current]) - seen
                seen |= unseen
                pending.extend(sorted(unseen))
        self.searched[name, point] = list(dict.fromkeys(found))
        return self.searched[name, point]

    def at_any_time(self, name):
        """The same for a name that several scopes use. They may run in any order, and so see any of the assignments."""
        is_own = name in self.local_names and name not in self.scope.outer_names
        if self.outer and (self.scope.is_class or not is_own):
            return self.outer.at_any_time(name)
        sharers = [scope.variables for scope in self.scope.sharers.get(name, [])]
        found = [assignment for variables in [self, *sharers] for assignment in variables.own_assignments(name)]
        return found if is_own and not sharers else [*found, (self, None)]

    def class_constant(self, owner, name, point):
        """The same for `owner.name`. Outside a method `self` may be of any class, and another file may override the name."""
        if owner in ("self", "cls") and (home := self.receiving_class(owner, point)):
            providers = {found for each in self.classes if home in each.ancestors for found in each.providers(name)}
            classes = [each for each in self.classes if each in providers]
        else:
            classes = [each for each in self.classes if owner in ("self", "cls", each.scope.names[-1])]
        bodies = [each.scope.variables for each in classes if name in each.scope.variables.local_names]
        return [*(assignment for body in bodies for assignment in body.own_assignments(name)), (self, None)]

    def receiving_class(self, name, point):
        """Returns the class of the method, if the name holds what that was called on, or else None."""
        assignments = self.assignments(name, point)
        if not assignments or not all(owner.is_receiver(assignment) for owner, assignment in assignments):
            return None
        body = assignments[0][0].scope.parent
        return next(each for each in self.classes if each.scope is body)

    def is_receiver(self, assignment):
        if assignment is None or self.scope.receiver is None:
            return False
        value = self.scope.bindings[assignment].value
        return assignment == self.scope.receiver or bool(value and OWN_CLASS_OR_INSTANCE.fullmatch(spelled(value)))

    def own_assignments(self, name):
        return [(self, point) for point, binding in self.scope.bindings.items() if binding.name == name]
