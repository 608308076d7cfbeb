"""Walks each function of a module, and finds its logging calls, the conditions around them and their order."""

import ast
import bisect
import re
from typing import NamedTuple

import calls
from conditions import iterates
from control_flow import FlowVisitor, Graph, as_loop
from inheritance import Class
from variables import Variables

# A function that has none of these words doesn't log, change another scope's variables or make a subclass.
WORDS_THAT_MATTER = re.compile("|".join([*calls.LEVELS, "log", "print", "getLogger", "global", "nonlocal", r"class\s[^:]*\("]).encode())


class LoggingCall(NamedTuple):
    """A call's messages go between two points of the flow graph, which nothing else joins."""

    call: ast.Call
    conditions: list[str]
    before: int
    after: int


class Scope:
    """The body of a module, a class, a function or a lambda, without the bodies that are inside it."""

    def __init__(self, body, path=(), outer=None, is_class=False):
        self.body = body
        self.path = path  # The names of the classes and functions around it, and its own.
        self.graph = Graph()
        self.variables = Variables(self.graph, outer, is_class)
        self.calls = []  # Each LoggingCall.
        self.logger_calls = []  # Each call of getLogger, and its point.
        self.classes = []  # Each Class that it defines.

    @property
    def name(self):
        return ".".join(self.path) or "<module>"

    def inner(self, name, body, is_class=False):
        return Scope(body, (*self.path, name), self.variables, is_class)


def scopes_of(source):
    """Returns the module's scope, and then those of its classes, and of its functions that may matter."""
    lines = [number for number, line in enumerate(source.splitlines(), 1) if WORDS_THAT_MATTER.search(line)]

    def may_matter(body):
        # A decorator is above the line that its statement has.
        first = min(node.lineno for node in [body[0], *getattr(body[0], "decorator_list", [])])
        return bisect.bisect_left(lines, first) < bisect.bisect_right(lines, body[-1].end_lineno)

    scopes = [Scope(ast.parse(source).body)]
    for scope in scopes:  # The list grows as they're found.
        visitor = ScopeVisitor(scope, may_matter)
        visitor.block(scope.body)
        scopes.extend(visitor.inner_scopes)
    return scopes


def pairs_up(target, value):
    """Says whether each part of an unpacking gets the item that's written in the same position."""
    if not isinstance(value, (ast.Tuple, ast.List)) or len(value.elts) != len(target.elts):
        return False
    return not any(isinstance(item, ast.Starred) for item in value.elts)


def variables_of(comprehension):
    parts = (part for generator in comprehension.generators for part in ast.walk(generator.target))
    return {part.id for part in parts if isinstance(part, ast.Name) and isinstance(part.ctx, ast.Store)}


class ScopeVisitor(FlowVisitor):
    """Fills in a Scope with its calls, assignments and classes. FlowVisitor follows the order that they come in."""

    def __init__(self, scope, may_matter):
        super().__init__(scope.graph)
        self.scope = scope
        self.variables = scope.variables
        self.may_matter = may_matter  # Says whether a function's body is worth a scope.
        self.inner_scopes = []

    def visit_Call(self, node):
        self.generic_visit(node)
        if calls.last_name(node.func) == "getLogger":
            self.scope.logger_calls.append((node, self.graph.here))
        if calls.is_logging(node):
            self.scope.calls.append(LoggingCall(node, self.conditions, *self.graph.leave_gap()))

    def assign_target(self, target, value, before):
        match target:
            case ast.Name(id=name):
                self.variables.assign(name, value, before)
            case ast.Tuple() | ast.List() if pairs_up(target, value):
                for part, item in zip(target.elts, value.elts):
                    self.assign_target(part, item, before)
            case _:
                self.visit(target)

    def visit_Name(self, node):
        if not isinstance(node.ctx, ast.Load) and node.id not in self.variables.hidden:
            self.variables.assign(node.id)

    def visit_Assign(self, node):
        self.visit(node.value)
        before = self.graph.here
        for target in node.targets:
            self.assign_target(target, node.value, before)

    def visit_AnnAssign(self, node):
        if node.value:
            self.visit(ast.Assign([node.target], node.value))

    visit_NamedExpr = visit_AnnAssign

    def visit_AugAssign(self, node):
        match node.target:
            case ast.Name(id=name):
                self.visit(ast.Assign([node.target], ast.BinOp(ast.Name(name, ast.Load()), node.op, node.value)))
            case _:
                self.generic_visit(node)

    def visit_alias(self, node):
        self.variables.assign(node.asname or node.name)

    def visit_MatchAs(self, node):
        if node.name:
            self.variables.assign(node.name)
        self.generic_visit(node)

    visit_MatchStar = visit_ExceptHandler = visit_MatchAs

    def visit_Global(self, node):
        self.variables.declare_outer(node.names)

    visit_Nonlocal = visit_Global

    def add_function(self, name, parameters, body):
        self.visit(parameters)
        if self.may_matter(body):
            function = self.scope.inner(name, body)
            names = [node.arg for node in ast.iter_child_nodes(parameters) if isinstance(node, ast.arg)]
            function.variables.assign_parameters(names, has_positional=bool(parameters.posonlyargs or parameters.args))
            self.inner_scopes.append(function)

    def visit_FunctionDef(self, node):
        self.block(node.decorator_list)
        self.add_function(node.name, node.args, node.body)

    visit_AsyncFunctionDef = visit_FunctionDef

    def visit_ClassDef(self, node):
        self.block(node.decorator_list)
        body = self.scope.inner(node.name, node.body, is_class=True)
        made = Class(node.name, body.variables, node.bases, self.graph.here)
        self.variables.assign(node.name, made_class=made)
        self.scope.classes.append(made)
        self.inner_scopes.append(body)

    def visit_Lambda(self, node):
        self.add_function("<lambda>", node.args, [node.body])

    def visit_ListComp(self, node):
        """Visits a comprehension as the loops that it stands for, whose variables are its own."""
        loop = as_loop(node)
        self.visit(loop.iter)  # Only this is worked out in the scope around it.
        with self.variables.hiding(variables_of(node)):
            self.loop(iterates(loop), None, [loop.target, *loop.body], [])
        self.graph.advance()

    visit_SetComp = visit_DictComp = visit_GeneratorExp = visit_ListComp
