"""Words the conditions around a call, as the report shows them."""

import ast

from shapes import spelled


def holds(test):
    return f"if {spelled(test)}"


def fails(test):
    if isinstance(test, ast.UnaryOp) and isinstance(test.op, ast.Not):
        return holds(test.operand)
    return f"if not ({spelled(test)})" if isinstance(test, ast.Compare) else holds(ast.UnaryOp(ast.Not(), test))


def iterates(loop):
    return f"for {spelled(loop.target)} in {spelled(loop.iter)}"


def repeats(loop):
    return f"while {spelled(loop.test)}"


def runs_out(loop_header):
    return f"if `{loop_header}` ended without a break"


def matches(statement, case):
    guard = f" {holds(case.guard)}" if case.guard else ""
    return f"match {spelled(statement.subject)}: case {spelled(case.pattern)}{guard}"


def catches(statement, handler):
    star = "*" if isinstance(statement, ast.TryStar) else ""
    caught = f" {spelled(handler.type)}" if handler.type else ""
    return f"except{star}{caught}" + (f" as {handler.name}" if handler.name else "")


def raises_nothing(statement):
    return f"if the `try` at line {statement.lineno} raised nothing"


def ends_either_way(statement):
    return f"finally, whether or not the `try` at line {statement.lineno} raised"
