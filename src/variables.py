"""Tracks the names of one scope, and works out which assignments a name can hold at a point."""

from contextlib import contextmanager


class Assignment:
    """One of a scope's `variables` is given a value. No two are equal, even if they read alike."""

    def __init__(self, variables, name, value=None, before=None, made_class=None):
        self.variables = variables
        self.name = name
        self.value = value  # An expression, or None if it isn't known.
        self.before = before  # The point where the value is worked out.
        self.made_class = made_class  # If it's a class statement, its Class.


# Stands for a value that none of the file's assignments gave, such as another file's.
FROM_ELSEWHERE = Assignment(None, "")


class Variables:
    """The variables of the scope whose flow graph this is. `outer` is those of the scope around it."""

    def __init__(self, graph, outer, is_class):
        self.graph = graph
        self.outer = outer
        self.is_class = is_class
        self.by_name = {}  # The scope's own assignments to each.
        self.receiver = None  # In a method, the assignment of its first parameter.
        self.outer_names = set()  # Those that it declares global or nonlocal.
        self.sharers = {}  # For each name, the Variables of the inner scopes that declare it so.
        self.hidden = frozenset()  # The variables of the comprehensions around the code that's being visited.
        self.hidden_at = {}  # The same for each point that's in a comprehension.
        self.searched = {}  # What `reaching` has found, so that a later search can stop there.

    # These are called as the scope is visited.

    def assign(self, name, value=None, before=None, made_class=None):
        assignment = Assignment(self, name, value, before, made_class)
        self.graph.assignments[self.graph.advance()] = assignment
        self.by_name.setdefault(name, []).append(assignment)
        return assignment

    def assign_parameters(self, names, has_positional):
        parameters = [self.assign(name) for name in names]
        if self.outer.is_class and has_positional:
            self.receiver = parameters[0]
        for name in self.outer.hidden:  # A lambda sees those of the comprehensions that it's in.
            self.assign(name)

    def declare_outer(self, names):
        outer = self.outer
        if outer:  # At the top of a module, it changes nothing.
            self.outer_names.update(names)
        while outer:
            for name in names:
                outer.sharers.setdefault(name, []).append(self)
            outer = outer.outer

    @contextmanager
    def hiding(self, names):
        """A comprehension's variables hide others of the same names, at the points that are added meanwhile."""
        around, first = self.hidden, self.graph.size
        self.hidden = around | names
        yield
        for point in self.graph.points_from(first):
            self.hidden_at.setdefault(point, self.hidden)  # A comprehension inside this one hides more.
        self.hidden = around

    # The rest are only called once the whole module has been visited.

    def own_assignments(self, name):
        return self.by_name.get(name, [])

    def is_shared(self, name):
        return name in self.outer_names or name in self.sharers

    def surely_assigns(self, name):
        """Says whether every way through the scope assigns it. For a shared name, any assignment is taken to be enough."""
        if name not in self.by_name:
            return False
        return self.is_shared(name) or FROM_ELSEWHERE not in self.reaching(name, self.graph.here)

    def only_value(self, name, point):
        """Returns the expression that the name holds at this point, or None if that isn't certain."""
        match self.assignments(name, point):
            case [only]:
                return only.value
        return None

    def assignments(self, name, point):
        """Returns each Assignment that the name can hold at this point."""
        if point in self.hidden_at:
            if name in self.hidden_at[point]:
                return [FROM_ELSEWHERE]
            if self.is_class:  # A comprehension can't see its class's names.
                return self.at_any_time(name)
        if name not in self.by_name or self.is_shared(name):
            return self.at_any_time(name)
        return self.reaching(name, point)

    def reaching(self, name, point):
        """The same for a name that only this scope assigns, whose last assignment is looked for along each way back."""
        found, pending, seen = [], [point], {point}
        for current in pending:  # The list grows as the search goes back.
            if (name, current) in self.searched:
                found.extend(self.searched[name, current])
            elif (made := self.graph.assignments.get(current)) and made.name == name:
                found.append(made)
            elif current == 0:
                found.append(FROM_ELSEWHERE)
            else:
                unseen = set(self.graph.preceding[current]) - seen
                seen |= unseen
                pending.extend(sorted(unseen))
        self.searched[name, point] = list(dict.fromkeys(found))
        return self.searched[name, point]

    def at_any_time(self, name):
        """The same for a name that several scopes use. They may run in any order, and so see any of the assignments."""
        is_own = name in self.by_name and name not in self.outer_names
        if self.outer and (self.is_class or not is_own):
            return self.outer.at_any_time(name)
        sharers = self.sharers.get(name, [])
        found = [assignment for variables in [self, *sharers] for assignment in variables.own_assignments(name)]
        return found if is_own and not sharers else [*found, FROM_ELSEWHERE]
