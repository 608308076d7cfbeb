"""Recognizes logging calls, and works out the shapes of their messages."""

import ast
import re

from shapes import PERCENT, has_text, joined, marked, merged, with_braces, with_percents
from stet import Level, Logger

LEVELS = {
    "debug": Level.debug,
    "info": Level.info,
    "warn": Level.warning,
    "warning": Level.warning,
    "error": Level.error,
    "exception": Level.error,
    "critical": Level.critical,
    "fatal": Level.critical,
}


def last_name(expression):
    """Returns c for `c` or `a.b.c`, and "" for any other expression."""
    match expression:
        case ast.Name(id=name) | ast.Attribute(attr=name):
            return name
    return ""


def is_logging(call):
    """Goes by the name alone, since a logger can be passed around under any name, or wrapped."""
    name = last_name(call.func)
    return name in LEVELS or name in ("log", "print")


def is_print(call):
    return last_name(call.func) == "print"


def level_of(call):
    name = last_name(call.func)
    if name == "log" and len(call.args) > 1 and last_name(call.args[0]).isupper():
        name = last_name(call.args[0]).lower()
    return LEVELS.get(name)


def logger_of(call, value_of):
    """`value_of` gives the expression that a name holds where the call is, or None."""
    receiver = call.func.value if isinstance(call.func, ast.Attribute) else None
    if isinstance(receiver, ast.Name):
        if receiver.id == "logging":
            return Logger.named("root")
        receiver = value_of(receiver.id)
    return logger_made_by(receiver)


def logger_made_by(expression, value_of=lambda _: None):
    if isinstance(expression, ast.Call) and last_name(expression.func) == "getLogger":
        match [*expression.args, *(keyword.value for keyword in expression.keywords)]:
            case []:
                return Logger.named("root")
            case [ast.Name(id="__name__")]:
                return Logger.of_module
            case [ast.Name(id=constant)]:
                return logger_named(value_of(constant))
            case [name]:
                return logger_named(name)
    return Logger.unknown


def logger_named(expression):
    match expression:
        case ast.Constant(value=str(name)) if name.isprintable():
            return Logger.named(name or "root")
    return Logger.unknown


def message_shapes(call, shapes_of):
    """`shapes_of` gives the shapes of an expression where the call is."""
    name, arguments = last_name(call.func), call.args
    keywords = {keyword.arg: keyword.value for keyword in call.keywords}
    if is_print(call):
        return printed_shapes(arguments, keywords, shapes_of)

    # Logger.log takes a level first, and an application's own `log` often doesn't.
    if name == "log" and len(arguments) > 1 and may_be_level(arguments[0], shapes_of):
        arguments = arguments[1:]
    if "msg" in keywords:
        arguments = [keywords["msg"]]
    if not arguments:
        return []
    shapes, values = shapes_of(arguments[0]), arguments[1:]
    forms = [form for shape in shapes for form in formatted(shape, values, call.keywords)]
    may_be_none = values and all(isinstance(value, ast.Starred) for value in values)
    return forms + shapes if may_be_none else forms


def may_be_level(argument, shapes_of):
    if isinstance(argument, ast.Attribute):  # Such as Level.NOTICE, whatever it holds.
        return True
    shapes = shapes_of(argument)
    return not has_text(shapes) or any(shape in ((name,), (name.upper(),)) for shape in shapes for name in LEVELS)


def formatted(shape, arguments, keywords):
    """Returns what a logger may make of its arguments. Logging fills % conversions, and loguru fills braces."""
    text = marked(shape)[0]
    if arguments and PERCENT.search(text):
        # If the braces hold a conversion, as in "{id: %s}", they aren't a field.
        braced = with_braces(shape, arguments, keywords)
        may_be_braced = "{" in text and PERCENT.findall(marked(braced)[0]) == PERCENT.findall(text)
        return [with_percents(shape, arguments), *([braced] if may_be_braced else [])]
    if arguments:
        return [with_braces(shape, arguments, keywords)]
    has_named_field = any(f"{{{keyword.arg}" in text for keyword in keywords)
    return [shape, with_braces(shape, [], keywords)] if has_named_field else [shape]


def printed_shapes(arguments, keywords, shapes_of):
    def option(name, default):
        match keywords.get(name):
            case None | ast.Constant(value=None):
                return [(default,)]
            case given:
                return shapes_of(given)

    between = option("sep", " ")
    shapes, nothing = [], [()]  # What the arguments so far can print, and that they may print nothing.
    for argument in arguments:
        longer = joined([joined([shapes, between]) + nothing, shapes_of(argument)])
        shapes, nothing = (longer + shapes, nothing) if isinstance(argument, ast.Starred) else (longer, [])
    return joined([shapes + nothing, [before_line_break(end) for end in option("end", "\n")]])


def before_line_break(end):
    """Returns what an `end` adds to the line. One that isn't known is taken for a line break."""
    if not has_text([end]):
        return ()
    *start, last = merged(end)
    return (*start, re.sub(r"\r?\n\Z", "", last) if isinstance(last, str) else last)
