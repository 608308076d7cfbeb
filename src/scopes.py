"""Walks each function of a module, and finds its logging calls, the conditions around them and their order."""

import ast
import bisect
import re
from typing import NamedTuple

import calls
from conditions import iterates
from control_flow import FlowVisitor, Graph, as_loop
from inheritance import Class
from variables import Variables

# A function that has none of these words doesn't log, change another scope's variables or make a subclass.
WORDS_THAT_MATTER = re.compile("|".join([*calls.LEVELS, "log", "print", "getLogger", "global", "nonlocal", r"class\s[^:]*\("]).encode())


class LoggingCall(NamedTuple):
    """A call's messages go between two points of the flow graph, which nothing else joins."""

    call: ast.Call
    conditions: list[str]
    before: int
    after: int


class Binding(NamedTuple):
    """A name is given a value, which is worked out at the point `before`. Both are None if it isn't known."""

    name: str
    value: ast.expr | None
    before: int | None


def pairs_up(target, value):
    """Says whether each part of an unpacking gets the item that's written in the same position."""
    if not isinstance(value, (ast.Tuple, ast.List)) or len(value.elts) != len(target.elts):
        return False
    return not any(isinstance(item, ast.Starred) for item in value.elts)


def variables_of(comprehension):
    parts = (part for generator in comprehension.generators for part in ast.walk(generator.target))
    return {part.id for part in parts if isinstance(part, ast.Name) and isinstance(part.ctx, ast.Store)}


def scopes_of(source):
    """Returns the module's scope, and then those of its classes, and of its functions that may matter."""
    lines = [number for number, line in enumerate(source.splitlines(), 1) if WORDS_THAT_MATTER.search(line)]

    def may_matter(scope):
        # A decorator is above the line that its statement has.
        first = min(node.lineno for node in [scope.body[0], *getattr(scope.body[0], "decorator_list", [])])
        return bisect.bisect_left(lines, first) < bisect.bisect_right(lines, scope.body[-1].end_lineno)

    scopes = [Scope(ast.parse(source).body, [], None)]
    for scope in scopes:  # The list grows as they're found.
        scope.block(scope.body)
        scope.variables = Variables(scope, scope.parent and scope.parent.variables)
        scopes.extend(child for child in scope.children if child.is_class or may_matter(child))
    return scopes


class Scope(FlowVisitor):
    """The body of a module, a class, a function or a lambda, without the bodies that are inside it."""

    def __init__(self, body, names, parent, is_class=False):
        super().__init__(Graph())
        self.body = body
        self.names = names
        self.parent = parent
        self.is_class = is_class
        self.bindings = self.graph.assignments
        self.classes = {}  # Those that it defines, by the points that bind their names.
        self.receiver = None  # In a method, the point that binds its first parameter.
        self.outer_names = set()  # Those that it declares global or nonlocal.
        self.sharers = {}  # For each name, the inner scopes that declare it so.
        self.children = []
        self.calls = []
        self.logger_calls = []  # Each call of getLogger, and its point.
        self.comprehension_names = None  # The variables of those around the code that's being visited, if any.
        self.comprehension_names_at = {}  # The same for each point that's inside one.

    @property
    def name(self):
        return ".".join(self.names) or "<module>"

    def visit_Call(self, node):
        self.generic_visit(node)
        if calls.last_name(node.func) == "getLogger":
            self.logger_calls.append((node, self.graph.here))
        if calls.is_logging(node):
            self.calls.append(LoggingCall(node, self.conditions, *self.graph.leave_gap()))

    def bind(self, name, value=None, before=None):
        self.bindings[self.graph.advance()] = Binding(name, value, before)

    def assign(self, target, value, before):
        match target:
            case ast.Name(id=name):
                self.bind(name, value, before)
            case ast.Tuple() | ast.List() if pairs_up(target, value):
                for part, item in zip(target.elts, value.elts):
                    self.assign(part, item, before)
            case _:
                self.visit(target)

    def visit_Name(self, node):
        if not isinstance(node.ctx, ast.Load) and node.id not in (self.comprehension_names or ()):
            self.bind(node.id)

    def visit_Assign(self, node):
        self.visit(node.value)
        before = self.graph.here
        for target in node.targets:
            self.assign(target, node.value, before)

    def visit_AnnAssign(self, node):
        if node.value:
            self.visit(ast.Assign([node.target], node.value))

    visit_NamedExpr = visit_AnnAssign

    def visit_AugAssign(self, node):
        match node.target:
            case ast.Name(id=name):
                self.visit(ast.Assign([node.target], ast.BinOp(ast.Name(name, ast.Load()), node.op, node.value)))
            case _:
                self.generic_visit(node)

    def visit_alias(self, node):
        self.bind(node.asname or node.name)

    def visit_MatchAs(self, node):
        if node.name:
            self.bind(node.name)
        self.generic_visit(node)

    visit_MatchStar = visit_ExceptHandler = visit_MatchAs

    def visit_Global(self, node):
        outer = self.parent
        if outer:  # At the top of a module, it changes nothing.
            self.outer_names.update(node.names)
        while outer:
            for name in node.names:
                outer.sharers.setdefault(name, []).append(self)
            outer = outer.parent

    visit_Nonlocal = visit_Global

    def add_function(self, name, parameters, body):
        self.visit(parameters)
        function = Scope(body, [*self.names, name], self)
        own_names = [node.arg for node in ast.iter_child_nodes(parameters) if isinstance(node, ast.arg)]
        for variable in [*own_names, *(self.comprehension_names or ())]:
            function.bind(variable)
        if self.is_class and (parameters.posonlyargs or parameters.args):
            function.receiver = min(function.bindings)
        self.children.append(function)

    def visit_FunctionDef(self, node):
        self.block(node.decorator_list)
        self.add_function(node.name, node.args, node.body)

    visit_AsyncFunctionDef = visit_FunctionDef

    def visit_ClassDef(self, node):
        self.block(node.decorator_list)
        body, before = Scope(node.body, [*self.names, node.name], self, is_class=True), self.graph.here
        self.children.append(body)
        self.bind(node.name)
        self.classes[self.graph.here] = Class(body, node.bases, before)

    def visit_Lambda(self, node):
        self.add_function("<lambda>", node.args, [node.body])

    def visit_ListComp(self, node):
        """Visits a comprehension as the loops that it stands for, whose variables are its own."""
        loop = as_loop(node)
        self.visit(loop.iter)  # Only this is worked out in the scope around it.
        around, first = self.comprehension_names, self.graph.size
        self.comprehension_names = {*(around or ()), *variables_of(node)}
        self.loop(iterates(loop), None, [loop.target, *loop.body], [])
        for point in self.graph.points_from(first):
            self.comprehension_names_at.setdefault(point, self.comprehension_names)  # An inner one has more.
        self.comprehension_names = around
        self.graph.advance()

    visit_SetComp = visit_DictComp = visit_GeneratorExp = visit_ListComp
