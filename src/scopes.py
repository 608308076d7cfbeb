"""Walks each function of a module, and finds its logging calls, the conditions around them and their order."""

import ast
import bisect
import re
from contextlib import contextmanager
from itertools import chain
from typing import NamedTuple

import calls
from inheritance import Class
from shapes import spelled
from variables import Variables

# A function that has none of these words doesn't log, change another scope's variables or make a subclass.
WORDS_THAT_MATTER = re.compile("|".join([*calls.LEVELS, "log", "print", "getLogger", "global", "nonlocal", r"class\s[^:]*\("]).encode())


class LoggingCall(NamedTuple):
    """A call's messages go between two points of the flow graph, which nothing else joins."""

    call: ast.Call
    conditions: list[str]
    before: int
    after: int


class Binding(NamedTuple):
    """A name is given a value, which is worked out at the point `before`. Both are None if it isn't known."""

    name: str
    value: ast.expr | None
    before: int | None


class Loop(NamedTuple):
    """The points that jump to a loop's top, and out of it."""

    continues: list[int]
    breaks: list[int]


def holds(test):
    return f"if {spelled(test)}"


def fails(test):
    if isinstance(test, ast.UnaryOp) and isinstance(test.op, ast.Not):
        return holds(test.operand)
    return f"if not ({spelled(test)})" if isinstance(test, ast.Compare) else holds(ast.UnaryOp(ast.Not(), test))


def iterates(loop):
    return f"for {spelled(loop.target)} in {spelled(loop.iter)}"


def catches(statement, handler):
    star = "*" if isinstance(statement, ast.TryStar) else ""
    caught = f" {spelled(handler.type)}" if handler.type else ""
    return f"except{star}{caught}" + (f" as {handler.name}" if handler.name else "")


def pairs_up(target, value):
    """Says whether each part of an unpacking gets the item that's written in the same position."""
    if not isinstance(value, (ast.Tuple, ast.List)) or len(value.elts) != len(target.elts):
        return False
    return not any(isinstance(item, ast.Starred) for item in value.elts)


def variables_of(comprehension):
    parts = (part for generator in comprehension.generators for part in ast.walk(generator.target))
    return {part.id for part in parts if isinstance(part, ast.Name) and isinstance(part.ctx, ast.Store)}


def scopes_of(source):
    """Returns the module's scope, and then those of its classes, and of its functions that may matter."""
    lines = [number for number, line in enumerate(source.splitlines(), 1) if WORDS_THAT_MATTER.search(line)]

    def may_matter(scope):
        # A decorator is above the line that its statement has.
        first = min(node.lineno for node in [scope.body[0], *getattr(scope.body[0], "decorator_list", [])])
        return bisect.bisect_left(lines, first) < bisect.bisect_right(lines, scope.body[-1].end_lineno)

    scopes = [Scope(ast.parse(source).body, [], None)]
    for scope in scopes:  # The list grows as they're found.
        scope.block(scope.body)
        scope.variables = Variables(scope, scope.parent and scope.parent.variables)
        scopes.extend(child for child in scope.children if child.is_class or may_matter(child))
    return scopes


class Scope(ast.NodeVisitor):
    """The body of a module, a class, a function or a lambda, without the bodies that are inside it."""

    def __init__(self, body, names, parent, is_class=False):
        self.body = body
        self.names = names
        self.parent = parent
        self.is_class = is_class
        self.bindings = {}  # By their points.
        self.classes = {}  # Those that it defines, by the points that bind their names.
        self.receiver = None  # In a method, the point that binds its first parameter.
        self.outer_names = set()  # Those that it declares global or nonlocal.
        self.sharers = {}  # For each name, the inner scopes that declare it so.
        self.children = []
        self.calls = []
        self.logger_calls = []  # Each call of getLogger, and its point.
        self.conditions = []  # Those around the code that's being visited, from the outermost.
        self.graph = [[]]  # For each point in the code, the points that can come next.
        self.here = 0
        self.comprehensions = []  # The variables of each one around the code that's being visited.
        self.comprehensions_at = [[]]  # The same for each point.
        self.loops = []

    @property
    def name(self):
        return ".".join(self.names) or "<module>"

    def point_after(self, points):
        """Adds a point to the graph. With no points before it, it's one that's never reached."""
        self.graph.append([])
        self.comprehensions_at.append(self.comprehensions)
        self.link(points, len(self.graph) - 1)
        return len(self.graph) - 1

    def link(self, points, target):
        for point in points:
            self.graph[point].append(target)

    def block(self, nodes):
        for node in nodes:
            if node is not None:
                self.visit(node)

    @contextmanager
    def under(self, *conditions):
        outer, self.conditions = self.conditions, [*self.conditions, *conditions]
        yield
        self.conditions = outer

    def branch(self, starts, conditions, nodes):
        """Visits code that follows any of the starts, and returns the point where it ends."""
        self.here = self.point_after(starts)
        with self.under(*conditions):
            self.block(nodes)
        return self.here

    def visit_Call(self, node):
        self.generic_visit(node)
        if calls.last_name(node.func) == "getLogger":
            self.logger_calls.append((node, self.here))
        if calls.is_logging(node):
            before, self.here = self.here, self.point_after([])
            self.calls.append(LoggingCall(node, self.conditions, before, self.here))

    def visit_Return(self, node):
        self.generic_visit(node)
        self.here = self.point_after([])

    visit_Raise = visit_Return

    def visit_Break(self, node):
        if self.loops:  # The parser accepts one that's outside a loop.
            self.loops[-1].breaks.append(self.here)
        self.here = self.point_after([])

    def visit_Continue(self, node):
        if self.loops:
            self.loops[-1].continues.append(self.here)
        self.here = self.point_after([])

    def bind(self, name, value=None, before=None):
        self.here = self.point_after([self.here])
        self.bindings[self.here] = Binding(name, value, before)

    def assign(self, target, value, before):
        match target:
            case ast.Name(id=name):
                self.bind(name, value, before)
            case ast.Tuple() | ast.List() if pairs_up(target, value):
                for part, item in zip(target.elts, value.elts):
                    self.assign(part, item, before)
            case _:
                self.visit(target)

    def visit_Name(self, node):
        if not isinstance(node.ctx, ast.Load) and node.id not in chain(*self.comprehensions):
            self.bind(node.id)

    def visit_Assign(self, node):
        self.visit(node.value)
        before = self.here
        for target in node.targets:
            self.assign(target, node.value, before)

    def visit_AnnAssign(self, node):
        if node.value:
            self.visit(ast.Assign([node.target], node.value))

    visit_NamedExpr = visit_AnnAssign

    def visit_AugAssign(self, node):
        match node.target:
            case ast.Name(id=name):
                self.visit(ast.Assign([node.target], ast.BinOp(ast.Name(name, ast.Load()), node.op, node.value)))
            case _:
                self.generic_visit(node)

    def visit_alias(self, node):
        self.bind(node.asname or node.name)

    def visit_MatchAs(self, node):
        if node.name:
            self.bind(node.name)
        self.generic_visit(node)

    visit_MatchStar = visit_ExceptHandler = visit_MatchAs

    def visit_Global(self, node):
        outer = self.parent
        if outer:  # At the top of a module, it changes nothing.
            self.outer_names.update(node.names)
        while outer:
            for name in node.names:
                outer.sharers.setdefault(name, []).append(self)
            outer = outer.parent

    visit_Nonlocal = visit_Global

    def add_function(self, name, parameters, body):
        self.visit(parameters)
        function = Scope(body, [*self.names, name], self)
        own_names = [node.arg for node in ast.iter_child_nodes(parameters) if isinstance(node, ast.arg)]
        for variable in chain(own_names, *self.comprehensions):
            function.bind(variable)
        if self.is_class and (parameters.posonlyargs or parameters.args):
            function.receiver = min(function.bindings)
        self.children.append(function)

    def visit_FunctionDef(self, node):
        self.block(node.decorator_list)
        self.add_function(node.name, node.args, node.body)

    visit_AsyncFunctionDef = visit_FunctionDef

    def visit_ClassDef(self, node):
        self.block(node.decorator_list)
        body, before = Scope(node.body, [*self.names, node.name], self, is_class=True), self.here
        self.children.append(body)
        self.bind(node.name)
        self.classes[self.here] = Class(body, node.bases, before)

    def visit_Lambda(self, node):
        self.add_function("<lambda>", node.args, [node.body])

    def choice(self, test, if_true, if_false):
        self.visit(test)
        tested = [self.here]
        ends = [self.branch(tested, [holds(test)], if_true), self.branch(tested, [fails(test)], if_false)]
        self.here = self.point_after(ends)

    def visit_If(self, node):
        self.choice(node.test, node.body, node.orelse)

    def visit_IfExp(self, node):
        self.choice(node.test, [node.body], [node.orelse])

    def visit_Assert(self, node):
        self.choice(node.test, [], [ast.Raise(node.msg, None)])

    def visit_BoolOp(self, node):
        goes_on = holds if isinstance(node.op, ast.And) else fails
        ends = []
        with self.under():
            for value in node.values:
                self.visit(value)
                ends.append(self.here)
                self.conditions = [*self.conditions, goes_on(value)]
        self.here = self.point_after(ends)

    def visit_Match(self, node):
        self.visit(node.subject)
        ends = []
        for case in node.cases:
            guard = f" {holds(case.guard)}" if case.guard else ""
            condition = f"match {spelled(node.subject)}: case {spelled(case.pattern)}{guard}"
            self.block([case.pattern, case.guard])
            tested = [self.here]
            ends.append(self.branch(tested, [condition], case.body))
            takes_all = isinstance(case.pattern, ast.MatchAs) and not case.pattern.pattern and not case.guard
            self.here = self.point_after([] if takes_all else tested)
        self.here = self.point_after([*ends, self.here])

    def loop(self, header, test, body, otherwise):
        top = self.point_after([self.here])
        tested = [self.branch([top], [], [test])]
        self.loops.append(Loop([], []))
        body_end = self.branch(tested, [header], body)
        continues, breaks = self.loops.pop()
        self.link([body_end, *continues], top)
        is_endless = isinstance(test, ast.Constant) and test.value
        end = self.branch([] if is_endless else tested, [f"if `{header}` ended without a break"], otherwise)
        self.here = self.point_after([end, *breaks])

    def visit_While(self, node):
        self.loop(f"while {spelled(node.test)}", node.test, node.body, node.orelse)

    def visit_For(self, node):
        self.visit(node.iter)
        self.loop(iterates(node), None, [node.target, *node.body], node.orelse)

    visit_AsyncFor = visit_For

    def visit_ListComp(self, node):
        """Visits a comprehension as the loops that it stands for, whose variables are its own."""
        items = [node.key, node.value] if isinstance(node, ast.DictComp) else [node.elt]
        for generator in reversed(node.generators):
            for test in reversed(generator.ifs):
                items = [ast.If(test, items, [])]
            items = [ast.For(generator.target, generator.iter, items, [])]
        [outermost] = items
        self.visit(outermost.iter)  # Only this is worked out in the scope around it.
        around, self.comprehensions = self.comprehensions, [*self.comprehensions, variables_of(node)]
        self.loop(iterates(outermost), None, [outermost.target, *outermost.body], [])
        self.comprehensions = around
        self.here = self.point_after([self.here])

    visit_SetComp = visit_DictComp = visit_GeneratorExp = visit_ListComp

    def visit_With(self, node):
        self.block(node.items)
        first = len(self.graph)
        self.branch([self.here], [], node.body)
        managers = [item.context_expr for item in node.items]
        if any(isinstance(each, ast.Call) and calls.last_name(each.func) == "suppress" for each in managers):
            self.here = self.point_after(range(first, len(self.graph)))

    def try_and_handlers(self, node):
        # Anything may raise, so every point that's added for the body leads to each handler.
        first = len(self.graph)
        body_end = self.branch([self.here], [], node.body)
        raised = self.point_after(range(first, len(self.graph)))
        starts, ends = [], []
        for handler in node.handlers:
            starts.append(len(self.graph))
            ends.append(self.branch([raised], [catches(node, handler)], [handler]))
        if isinstance(node, ast.TryStar):  # A group of errors can run several handlers, even if one raises.
            for start in starts[1:]:
                self.link(range(starts[0], start), start)
        ends.append(self.branch([body_end], [f"if the `try` at line {node.lineno} raised nothing"], node.orelse))
        self.here = self.point_after(ends)

    def visit_Try(self, node):
        if not node.finalbody:
            self.try_and_handlers(node)
            return

        first = len(self.graph)
        self.loops.append(Loop([], []))  # This holds back the jumps, which run the `finally` on their way.
        self.try_and_handlers(node)
        jumps = self.loops.pop()

        # The graph has one copy of a `finally`, where the ways into it and out of it get mixed. So
        # they only go through it if it can change what's logged.
        start, call_count, binding_count = len(self.graph), len(self.calls), len(self.bindings)
        self.branch([self.here], [f"finally, whether or not the `try` at line {node.lineno} raised"], node.finalbody)
        has_jump = any(isinstance(part, (ast.Break, ast.Continue)) for each in node.finalbody for part in ast.walk(each))
        changes_order = has_jump or len(self.calls) > call_count
        if changes_order:
            self.link(range(first, start), start)
        if changes_order or len(self.bindings) > binding_count:
            self.link(jumps.continues + jumps.breaks, start)
            jumps = Loop([self.here] if jumps.continues else [], [self.here] if jumps.breaks else [])
        if self.loops:
            self.loops[-1].continues.extend(jumps.continues)
            self.loops[-1].breaks.extend(jumps.breaks)

    visit_TryStar = visit_Try
