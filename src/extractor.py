"""The Python side of extractor.stet."""

import ast
import warnings

import calls
from shapes import line_templates
from stet import Module, Statement, Unparsable

warnings.simplefilter("ignore")  # The parser would warn about the application's style.


def extract(source):
    try:
        tree = ast.parse(source)
    except SyntaxError as error:
        raise Unparsable(f"line {error.lineno}: {error.msg}" if error.lineno else error.msg) from None
    except ValueError as error:
        raise Unparsable(str(error)) from None
    return Module(list(statements_in(tree, [])))


def statements_in(node, names):
    if isinstance(node, (ast.FunctionDef, ast.AsyncFunctionDef, ast.ClassDef)):
        names = [*names, node.name]
    for child in ast.iter_child_nodes(node):
        yield from statements_in(child, names)
    if isinstance(node, ast.Call) and calls.is_logging(node):
        for shape in calls.message_shapes(node):
            for template in line_templates(shape):
                yield Statement(node.lineno, ".".join(names) or "<module>", calls.level_of(node), template)
