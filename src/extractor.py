"""The Python side of extractor.stet."""

import ast
import sys
import warnings

import calls
from scopes import scopes_of
from shapes import line_templates
from stet import Module, Statement, Unparsable

warnings.simplefilter("ignore")  # The parser would warn about the application's style.
sys.setrecursionlimit(10_000)  # A long chain of `elif` or `+` is a deep tree.


def extract(source):
    try:
        return Module([statement for scope in scopes_of(ast.parse(source)) for statement in statements_in(scope)])
    except SyntaxError as error:
        raise Unparsable(f"line {error.lineno}: {error.msg}" if error.lineno else error.msg) from None
    except ValueError as error:
        raise Unparsable(str(error)) from None
    except (RecursionError, MemoryError):  # The parser raises the second when its own stack is full.
        raise Unparsable("it's nested too deeply") from None


def statements_in(scope):
    for call, conditions in scope.calls:
        for shape in calls.message_shapes(call):
            for template in line_templates(shape):
                yield Statement(call.lineno, scope.name, calls.level_of(call), template, conditions)
