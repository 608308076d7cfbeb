"""Walks each function of a module, and finds its logging calls and the conditions around them."""

import ast
from contextlib import contextmanager
from typing import NamedTuple

import calls


class LoggingCall(NamedTuple):
    call: ast.Call
    conditions: list[str]


def holds(test):
    return f"if {ast.unparse(test)}"


def fails(test):
    if isinstance(test, ast.UnaryOp) and isinstance(test.op, ast.Not):
        return holds(test.operand)
    return f"if not ({ast.unparse(test)})" if isinstance(test, ast.Compare) else holds(ast.UnaryOp(ast.Not(), test))


def iterates(loop):
    return f"for {ast.unparse(loop.target)} in {ast.unparse(loop.iter)}"


def catches(handler):
    caught = f" {ast.unparse(handler.type)}" if handler.type else ""
    return f"except{caught}" + (f" as {handler.name}" if handler.name else "")


def scopes_of(tree):
    """Returns the module's scope, and then those of its classes and functions."""
    scopes = [Scope(tree.body, [])]
    for scope in scopes:  # The list grows as they're found.
        scope.block(scope.body)
        scopes.extend(scope.children)
    return scopes


class Scope(ast.NodeVisitor):
    """The body of a module, a class, a function or a lambda, without the bodies that are inside it."""

    def __init__(self, body, names):
        self.body = body
        self.names = names
        self.children = []
        self.calls = []
        self.conditions = []  # Those around the code that's being visited, from the outermost.

    @property
    def name(self):
        return ".".join(self.names) or "<module>"

    def block(self, nodes):
        for node in nodes:
            if node is not None:
                self.visit(node)

    @contextmanager
    def under(self, *conditions):
        outer, self.conditions = self.conditions, [*self.conditions, *conditions]
        yield
        self.conditions = outer

    def branch(self, conditions, nodes):
        with self.under(*conditions):
            self.block(nodes)

    def visit_Call(self, node):
        self.generic_visit(node)
        if calls.is_logging(node):
            self.calls.append(LoggingCall(node, self.conditions))

    def visit_FunctionDef(self, node):
        self.block([*node.decorator_list, node.args])
        self.children.append(Scope(node.body, [*self.names, node.name]))

    visit_AsyncFunctionDef = visit_FunctionDef

    def visit_ClassDef(self, node):
        self.block(node.decorator_list)
        self.children.append(Scope(node.body, [*self.names, node.name]))

    def visit_Lambda(self, node):
        self.visit(node.args)
        self.children.append(Scope([node.body], [*self.names, "<lambda>"]))

    def choice(self, test, if_true, if_false):
        self.visit(test)
        self.branch([holds(test)], if_true)
        self.branch([fails(test)], if_false)

    def visit_If(self, node):
        self.choice(node.test, node.body, node.orelse)

    def visit_IfExp(self, node):
        self.choice(node.test, [node.body], [node.orelse])

    def visit_Assert(self, node):
        self.choice(node.test, [], [node.msg])

    def visit_BoolOp(self, node):
        goes_on = holds if isinstance(node.op, ast.And) else fails
        with self.under():
            for value in node.values:
                self.visit(value)
                self.conditions = [*self.conditions, goes_on(value)]

    def visit_Match(self, node):
        self.visit(node.subject)
        for case in node.cases:
            guard = f" {holds(case.guard)}" if case.guard else ""
            self.block([case.pattern, case.guard])
            self.branch([f"match {ast.unparse(node.subject)}: case {ast.unparse(case.pattern)}{guard}"], case.body)

    def loop(self, header, test, body, otherwise):
        self.block([test])
        self.branch([header], body)
        self.branch([f"if `{header}` ended without a break"], otherwise)

    def visit_While(self, node):
        self.loop(f"while {ast.unparse(node.test)}", node.test, node.body, node.orelse)

    def visit_For(self, node):
        self.visit(node.iter)
        self.loop(iterates(node), None, [node.target, *node.body], node.orelse)

    visit_AsyncFor = visit_For

    def visit_ListComp(self, node):
        """Visits a comprehension as the loops that it stands for."""
        items = [node.key, node.value] if isinstance(node, ast.DictComp) else [node.elt]
        for generator in reversed(node.generators):
            for test in reversed(generator.ifs):
                items = [ast.If(test, items, [])]
            items = [ast.For(generator.target, generator.iter, items, [])]
        self.block(items)

    visit_SetComp = visit_DictComp = visit_GeneratorExp = visit_ListComp

    def visit_Try(self, node):
        self.block(node.body)
        for handler in node.handlers:
            self.branch([catches(handler)], handler.body)
        self.branch([f"if the `try` at line {node.lineno} raised nothing"], node.orelse)
        self.branch([f"finally, whether or not the `try` at line {node.lineno} raised"], node.finalbody)

    visit_TryStar = visit_Try
