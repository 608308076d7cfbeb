"""Recognizes logging calls, and works out the shapes of their messages."""

import ast

from shapes import has_text, joined, with_braces, with_percents
from stet import Level

LEVELS = {
    "debug": Level.debug,
    "info": Level.info,
    "warn": Level.warning,
    "warning": Level.warning,
    "error": Level.error,
    "exception": Level.error,
    "critical": Level.critical,
    "fatal": Level.critical,
}


def last_name(expression):
    """Returns c for `c` or `a.b.c`, and "" for any other expression."""
    match expression:
        case ast.Name(id=name) | ast.Attribute(attr=name):
            return name
    return ""


def is_logging(call):
    """Goes by the name alone, since a logger can be passed around under any name, or wrapped."""
    name = last_name(call.func)
    return name in LEVELS or name in ("log", "print")


def level_of(call):
    name = last_name(call.func)
    if name == "log" and len(call.args) > 1 and last_name(call.args[0]).isupper():
        name = last_name(call.args[0]).lower()
    return LEVELS.get(name)


def message_shapes(call, shapes_of):
    """`shapes_of` gives the shapes of an expression where the call is."""
    name, arguments = last_name(call.func), call.args
    keywords = {keyword.arg: keyword.value for keyword in call.keywords}
    if name == "print":
        return printed_shapes(arguments, keywords.get("sep"), shapes_of)

    # Logger.log takes a level first, and an application's own `log` often doesn't.
    if name == "log" and len(arguments) > 1 and may_be_level(shapes_of(arguments[0])):
        arguments = arguments[1:]
    if "msg" in keywords:
        arguments = [keywords["msg"]]
    if not arguments:
        return []
    return [formatted(shape, arguments[1:], call.keywords) for shape in shapes_of(arguments[0])]


def may_be_level(shapes):
    return not has_text(shapes) or any(shape in ((name,), (name.upper(),)) for shape in shapes for name in LEVELS)


def formatted(shape, arguments, keywords):
    """Applies a logger's arguments. With none, logging leaves a % as it is."""
    if not arguments:
        return shape
    if any(isinstance(piece, str) and "%" in piece for piece in shape):
        return with_percents(shape, arguments)
    return with_braces(shape, arguments, keywords)  # As loguru does.


def printed_shapes(arguments, separator, shapes_of):
    is_default = separator is None or isinstance(separator, ast.Constant) and separator.value is None
    between = [(" ",)] if is_default else shapes_of(separator)
    return joined([shapes for argument in arguments for shapes in (between, shapes_of(argument))][1:])
