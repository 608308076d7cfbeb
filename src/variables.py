"""Works out what a variable can hold at a point, for a message that's built before it's logged."""

from functools import cached_property

from shapes import Hole, few, has_text, shapes_of


class Variables:
    """The variables of one scope. `outer` is those of the scope around it."""

    def __init__(self, scope, outer):
        self.scope = scope
        self.outer = outer
        self.local_names = {binding.name for binding in scope.bindings.values()}
        self.known = {}  # The shapes of each assignment that has been worked out, by its point.
        self.searched = {}  # What `assignments` has found, so that a later search can stop there.

    @cached_property
    def sources(self):
        """For each point, the points that can come just before it."""
        sources = [[] for _ in self.scope.graph]
        for point, following in enumerate(self.scope.graph):
            for target in following:
                sources[target].append(point)
        for call in self.scope.calls:  # The graph leaves a gap for each call's messages.
            sources[call.after].append(call.before)
        return sources

    def at(self, point):
        """Returns a function that gives an expression's shapes at this point."""
        return lambda expression: shapes_of(expression, lambda name: self.shapes(name, point))

    def shapes(self, name, point):
        shapes = []
        for owner, assignment in self.assignments(name, point):
            shapes.extend([(Hole(name),)] if assignment is None else owner.assigned_shapes(assignment))
        return few([shape if has_text([shape]) else (Hole(name),) for shape in shapes], name)

    def only_value(self, name, point):
        """Returns the expression that the name holds at this point, or None if that isn't certain."""
        match self.assignments(name, point):
            case [(owner, int(assignment))]:
                return owner.scope.bindings[assignment].value
        return None

    def assigned_shapes(self, point):
        if point not in self.known:
            name, value, before = self.scope.bindings[point]
            self.known[point] = [(Hole(name),)]  # This stands for it meanwhile, if a loop makes it depend on itself.
            if value is not None:
                self.known[point] = self.at(before)(value)
        return self.known[point]

    def assignments(self, name, point):
        """Returns each assignment that the name can hold, as its Variables and its point.

        The point is None for a value that comes from somewhere else.
        """
        if name not in self.local_names:
            return self.outer.inherited(name) if self.outer else [(self, None)]

        found, pending, seen = [], [point], {point}
        for current in pending:  # The list grows as the search goes back.
            if (name, current) in self.searched:
                found.extend(self.searched[name, current])
            elif current in self.scope.bindings and self.scope.bindings[current].name == name:
                found.append((self, current))
            elif current == 0:
                found.append((self, None))
            else:
                unseen = set(self.sources[current]) - seen
                seen |= unseen
                pending.extend(sorted(unseen))
        self.searched[name, point] = list(dict.fromkeys(found))
        return self.searched[name, point]

    def inherited(self, name):
        """The same for an inner scope, which may run at any time, and so see any of the assignments."""
        if self.scope.is_class or name not in self.local_names:
            return self.outer.inherited(name) if self.outer else [(self, None)]
        found = [(self, point) for point, binding in self.scope.bindings.items() if binding.name == name]
        return [*found, (self, None)] if name in self.scope.shared_names else found
