"""Works out what a variable can hold at a point, for a message that's built before it's logged."""

from functools import cached_property
from itertools import chain

from shapes import Hole, few, has_text, shapes_of


class Variables:
    """The variables of one scope. `outer` is those of the scope around it."""

    def __init__(self, scope, outer):
        self.scope = scope
        self.outer = outer
        self.local_names = {binding.name for binding in scope.bindings.values()}
        self.classes = outer.classes if outer else []  # The Variables of each class in the module.
        if scope.is_class:
            self.classes.append(self)
        self.known = {}  # The shapes of each assignment that has been worked out, by its point.
        self.searched = {}  # What `assignments` has found, so that a later search can stop there.

    @cached_property
    def sources(self):
        """For each point, the points that can come just before it."""
        sources = [[] for _ in self.scope.graph]
        for point, following in enumerate(self.scope.graph):
            for target in following:
                sources[target].append(point)
        for call in self.scope.calls:  # The graph leaves a gap for each call's messages.
            sources[call.after].append(call.before)
        return sources

    def at(self, point):
        """Returns a function that gives an expression's shapes at this point."""
        return lambda expression: shapes_of(expression, lambda name: self.shapes(name, point))

    def shapes(self, name, point):
        shapes = []
        for owner, assignment in self.assignments(name, point):
            shapes.extend([(Hole(name),)] if assignment is None else owner.assigned_shapes(assignment))
        return few([shape if has_text([shape]) else (Hole(name),) for shape in shapes], name)

    def only_value(self, name, point):
        """Returns the expression that the name holds at this point, or None if that isn't certain."""
        match self.assignments(name, point):
            case [(owner, int(assignment))]:
                return owner.scope.bindings[assignment].value
        return None

    def assigned_shapes(self, point):
        if point not in self.known:
            name, value, before = self.scope.bindings[point]
            self.known[point] = [(Hole(name),)]  # This stands for it meanwhile, if a loop makes it depend on itself.
            if value is not None:
                self.known[point] = self.at(before)(value)
        return self.known[point]

    def assignments(self, name, point):
        """Returns each assignment that the name can hold, as its Variables and its point.

        The point is None for a value that comes from somewhere else.
        """
        if "." in name:
            return self.class_constant(*name.split("."))
        comprehensions = self.scope.comprehensions_at[point]
        if name in chain(*comprehensions):
            return [(self, None)]
        if comprehensions and self.scope.is_class:  # A comprehension can't see its class's names.
            return self.at_any_time(name)
        if name not in self.local_names or name in self.scope.outer_names or name in self.scope.sharers:
            return self.at_any_time(name)

        found, pending, seen = [], [point], {point}
        for current in pending:  # The list grows as the search goes back.
            if (name, current) in self.searched:
                found.extend(self.searched[name, current])
            elif current in self.scope.bindings and self.scope.bindings[current].name == name:
                found.append((self, current))
            elif current == 0:
                found.append((self, None))
            else:
                unseen = set(self.sources[current]) - seen
                seen |= unseen
                pending.extend(sorted(unseen))
        self.searched[name, point] = list(dict.fromkeys(found))
        return self.searched[name, point]

    def at_any_time(self, name):
        """The same for a name that several scopes use. They may run in any order, and so see any of the assignments."""
        is_own = name in self.local_names and name not in self.scope.outer_names
        if self.outer and (self.scope.is_class or not is_own):
            return self.outer.at_any_time(name)
        sharers = [scope.variables for scope in self.scope.sharers.get(name, [])]
        found = [assignment for variables in [self, *sharers] for assignment in variables.own_assignments(name)]
        return found if is_own and not sharers else [*found, (self, None)]

    def class_constant(self, owner, name):
        """The same for `owner.name`. Any class may be a base of `self`, and another file may override the name."""
        classes = [each for each in self.classes if name in each.local_names and owner in ("self", "cls", each.scope.names[-1])]
        return [*(assignment for each in classes for assignment in each.own_assignments(name)), (self, None)]

    def own_assignments(self, name):
        return [(self, point) for point, binding in self.scope.bindings.items() if binding.name == name]
