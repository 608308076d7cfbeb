"""Follows the branches, loops and jumps of one scope, to find the order in which its code can run."""

import ast
from contextlib import contextmanager
from functools import cached_property
from typing import NamedTuple

from calls import last_name
from conditions import catches, ends_either_way, fails, holds, iterates, matches, raises_nothing, repeats, runs_out


class Graph:
    """The points in a scope's code, numbered from 0 at its start, and which of them can follow which."""

    def __init__(self):
        self.following = [[]]  # For each point, those that can come next.
        self.here = 0  # How far the code has been followed. In the end, it's the end of the scope.
        self.gaps = []  # The points before and after each logging call. Only its messages will join them.
        self.assignments = {}  # By the points where they're made.

    @property
    def size(self):
        return len(self.following)

    def points_from(self, first):
        return range(first, self.size)

    def link(self, points, target):
        for point in points:
            self.following[point].append(target)

    def go_on_from(self, points):
        """Moves to a new point, and returns it. With no points before it, it's one that's never reached."""
        self.here = len(self.following)
        self.following.append([])
        self.link(points, self.here)
        return self.here

    def advance(self):
        return self.go_on_from([self.here])

    def leave_gap(self):
        """Returns the points before and after it."""
        self.gaps.append((self.here, self.go_on_from([])))
        return self.gaps[-1]

    @cached_property
    def preceding(self):
        """For each point of the finished graph, those that can come just before it, even across a gap."""
        preceding = [[] for _ in self.following]
        for point, following in enumerate(self.following):
            for target in following:
                preceding[target].append(point)
        for before, after in self.gaps:
            preceding[after].append(before)
        return preceding


class Loop(NamedTuple):
    """The points that jump to a loop's top, and out of it."""

    continues: list[int]
    breaks: list[int]


def as_loop(comprehension):
    """Returns the `for` statement that a comprehension stands for."""
    items = [comprehension.key, comprehension.value] if isinstance(comprehension, ast.DictComp) else [comprehension.elt]
    for generator in reversed(comprehension.generators):
        for test in reversed(generator.ifs):
            items = [ast.If(test, items, [])]
        items = [ast.For(generator.target, generator.iter, items, [])]
    return items[0]


class FlowVisitor(ast.NodeVisitor):
    """Adds to a graph as it visits the code, and knows which conditions it's under."""

    def __init__(self, graph):
        self.graph = graph
        self.conditions = []  # Those around the code that's being visited, from the outermost.
        self.loops = []

    def block(self, nodes):
        for node in nodes:
            if node is not None:
                self.visit(node)

    @contextmanager
    def under(self, *conditions):
        outer, self.conditions = self.conditions, [*self.conditions, *conditions]
        yield
        self.conditions = outer

    def branch(self, starts, conditions, nodes):
        """Visits code that follows any of the starts, and returns the point where it ends."""
        self.graph.go_on_from(starts)
        with self.under(*conditions):
            self.block(nodes)
        return self.graph.here

    def visit_Return(self, node):
        self.generic_visit(node)
        self.graph.go_on_from([])

    visit_Raise = visit_Return

    def visit_Break(self, node):
        if self.loops:  # The parser accepts one that's outside a loop.
            self.loops[-1].breaks.append(self.graph.here)
        self.graph.go_on_from([])

    def visit_Continue(self, node):
        if self.loops:
            self.loops[-1].continues.append(self.graph.here)
        self.graph.go_on_from([])

    def choice(self, test, if_true, if_false):
        self.visit(test)
        tested = [self.graph.here]
        ends = [self.branch(tested, [holds(test)], if_true), self.branch(tested, [fails(test)], if_false)]
        self.graph.go_on_from(ends)

    def visit_If(self, node):
        self.choice(node.test, node.body, node.orelse)

    def visit_IfExp(self, node):
        self.choice(node.test, [node.body], [node.orelse])

    def visit_Assert(self, node):
        self.choice(node.test, [], [ast.Raise(node.msg, None)])

    def visit_BoolOp(self, node):
        goes_on = holds if isinstance(node.op, ast.And) else fails
        ends = []
        with self.under():
            for value in node.values:
                self.visit(value)
                ends.append(self.graph.here)
                self.conditions = [*self.conditions, goes_on(value)]
        self.graph.go_on_from(ends)

    def visit_Match(self, node):
        self.visit(node.subject)
        ends = []
        for case in node.cases:
            self.block([case.pattern, case.guard])
            tested = [self.graph.here]
            ends.append(self.branch(tested, [matches(node, case)], case.body))
            takes_all = isinstance(case.pattern, ast.MatchAs) and not case.pattern.pattern and not case.guard
            self.graph.go_on_from([] if takes_all else tested)
        self.graph.go_on_from([*ends, self.graph.here])

    def loop(self, header, test, body, otherwise):
        top = self.graph.advance()
        tested = [self.branch([top], [], [test])]
        self.loops.append(Loop([], []))
        body_end = self.branch(tested, [header], body)
        continues, breaks = self.loops.pop()
        self.graph.link([body_end, *continues], top)
        is_endless = isinstance(test, ast.Constant) and test.value
        end = self.branch([] if is_endless else tested, [runs_out(header)], otherwise)
        self.graph.go_on_from([end, *breaks])

    def visit_While(self, node):
        self.loop(repeats(node), node.test, node.body, node.orelse)

    def visit_For(self, node):
        self.visit(node.iter)
        self.loop(iterates(node), None, [node.target, *node.body], node.orelse)

    visit_AsyncFor = visit_For

    def visit_With(self, node):
        self.block(node.items)
        first = self.graph.size
        self.branch([self.graph.here], [], node.body)
        managers = [item.context_expr for item in node.items]
        if any(isinstance(each, ast.Call) and last_name(each.func) == "suppress" for each in managers):
            self.graph.go_on_from(self.graph.points_from(first))

    def try_and_handlers(self, node):
        # Anything may raise, so every point that's added for the body leads to each handler.
        graph, first = self.graph, self.graph.size
        body_end = self.branch([graph.here], [], node.body)
        raised = graph.go_on_from(graph.points_from(first))
        starts, ends = [], []
        for handler in node.handlers:
            starts.append(graph.size)
            ends.append(self.branch([raised], [catches(node, handler)], [handler]))
        if isinstance(node, ast.TryStar):  # A group of errors can run several handlers, even if one raises.
            for start in starts[1:]:
                graph.link(range(starts[0], start), start)
        ends.append(self.branch([body_end], [raises_nothing(node)], node.orelse))
        graph.go_on_from(ends)

    def visit_Try(self, node):
        if not node.finalbody:
            self.try_and_handlers(node)
            return

        graph, first = self.graph, self.graph.size
        self.loops.append(Loop([], []))  # This holds back the jumps, which run the `finally` on their way.
        self.try_and_handlers(node)
        jumps = self.loops.pop()

        # The graph has one copy of a `finally`, where the ways into it and out of it get mixed. So
        # they only go through it if it can change what's logged.
        start, call_count, assignment_count = graph.size, len(graph.gaps), len(graph.assignments)
        self.branch([graph.here], [ends_either_way(node)], node.finalbody)
        has_jump = any(isinstance(part, (ast.Break, ast.Continue)) for each in node.finalbody for part in ast.walk(each))
        changes_order = has_jump or len(graph.gaps) > call_count
        if changes_order:
            graph.link(range(first, start), start)
        if changes_order or len(graph.assignments) > assignment_count:
            graph.link(jumps.continues + jumps.breaks, start)
            jumps = Loop([graph.here] if jumps.continues else [], [graph.here] if jumps.breaks else [])
        if self.loops:
            self.loops[-1].continues.extend(jumps.continues)
            self.loops[-1].breaks.extend(jumps.breaks)

    visit_TryStar = visit_Try
