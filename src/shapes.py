"""Works out the shapes of the strings that an expression can make.

A shape is a tuple of pieces. Each piece is fixed text, as a str, or a Hole.
"""

import ast
import copy
import itertools
import os.path
import re
import string
from typing import NamedTuple

from stet import Blank, Kind, Notation, Template

MARK = "\ud800"  # Stands for a hole while a shape is read as one string. No fixed text keeps a lone surrogate.

PERCENT = re.compile(
    r"%(?:\((?P<key>(?:[^()]|\([^()]*\))*)\))?"
    rf"(?P<layout>[-+ #0]*(?:\*|[\d{MARK}]+)?(?:\.(?:\*|[\d{MARK}]*))?)[hlL]?(?P<type>[diuoxXeEfFgGcrsa%])"
)

MAX_SHAPES = 32  # Each optional part of a message doubles its shapes.


class Hole(NamedTuple):
    name: str
    kind: Kind = Kind.anything


def spelled(node):
    """Returns a node's source. Python 3.11 won't write an escape inside an f-string's braces, so it's given a stand-in."""
    try:
        return ast.unparse(node)
    except ValueError:
        node, stand_in = copy.deepcopy(node), "\N{REVERSE SOLIDUS OPERATOR}"
        for part in reversed(list(ast.walk(node))):  # The innermost come first.
            if isinstance(part, ast.FormattedValue):
                part.value = ast.Name(ast.unparse(part.value).replace("\\", stand_in))
        return ast.unparse(node).replace(stand_in, "\\")


def unknown(expression):
    return (Hole(spelled(expression)),)


def has_text(shapes):
    return any(isinstance(piece, str) for shape in shapes for piece in shape)


def shapes_of(expression, variable):
    """Returns every shape that the expression can have. What can't be worked out is a hole.

    `variable` gives the shapes of a name, or of a class's constant such as `self.TEXT`.
    """

    def inner(part):
        return shapes_of(part, variable)

    match expression:
        case ast.Constant(value=str(text)):
            return [(text,)]
        case ast.JoinedStr(values=parts):
            return [tuple(part.value if isinstance(part, ast.Constant) else unknown(part.value)[0] for part in parts)]
        case ast.Name(id=name) | ast.NamedExpr(target=ast.Name(id=name)):
            shapes = variable(name)
        case ast.Attribute(value=ast.Name(id=owner), attr=constant) if constant.isupper():
            shapes = variable(f"{owner}.{constant}")
        case ast.BoolOp(values=values):
            shapes = few([shape for value in values for shape in inner(value)], "the rest")
        case ast.IfExp():
            shapes = few(inner(expression.body) + inner(expression.orelse), "the rest")
        case ast.BinOp(op=ast.Add()):
            shapes = joined([inner(expression.left), inner(expression.right)])
        case ast.BinOp(op=ast.Mod(), right=ast.Tuple(elts=arguments)):
            shapes = [with_percents(shape, arguments) for shape in inner(expression.left)]
        case ast.BinOp(op=ast.Mod(), right=operand):
            shapes = [with_percent_operand(shape, operand) for shape in inner(expression.left)]
        case ast.Call(func=ast.Attribute(attr="format", value=text)):
            shapes = [with_braces(shape, expression.args, expression.keywords) for shape in inner(text)]
        case ast.Call(func=ast.Name(id="_" | "gettext"), args=[text]):
            shapes = inner(text)
        case _:
            shapes = []
    return shapes if has_text(shapes) else [unknown(expression)]


def few(shapes, name):
    """Drops repeats. If there are still too many, one stands for them all: their common start, and a hole."""
    shapes = list(dict.fromkeys(map(merged, shapes)))
    if len(shapes) <= MAX_SHAPES:
        return shapes
    start = []
    for pieces in zip(*shapes):
        if len(set(pieces)) > 1:
            start.append(os.path.commonprefix([piece if isinstance(piece, str) else "" for piece in pieces]))
            break
        start.append(pieces[0])
    return [(*start, Hole(name))]


def joined(parts):
    """Returns the shapes of several strings end to end, given the shapes of each."""
    shapes = [()]
    for part in parts:
        shapes = few([left + right for left in shapes for right in part], "the rest")
    return shapes


def merged(shape):
    """Joins each run of fixed text into one piece."""
    pieces = []
    for is_text, run in itertools.groupby(shape, lambda piece: isinstance(piece, str)):
        pieces.extend(["".join(run)] if is_text else run)
    return tuple(pieces)


def argument_name(arguments, position):
    for index, argument in enumerate(arguments):
        if isinstance(argument, ast.Starred) and index == len(arguments) - 1:
            return f"{spelled(argument.value)}[{position - index}]"
        if isinstance(argument, ast.Starred):
            break
        if index == position:
            return spelled(argument)
    return f"argument {position + 1}"


def with_sure_names(pieces, after_holes, arguments, used):
    """If arguments are left over, a hole had fields too. Then it's unknown which went to the pieces `after_holes`."""
    has_spare = sum(not isinstance(argument, ast.Starred) for argument in arguments) > used
    unsure = after_holes if has_spare else ()
    return tuple(piece._replace(name="an argument") if at in unsure else piece for at, piece in enumerate(pieces))


def entry_name(arguments, key):
    if arguments and isinstance(arguments[0], ast.Dict):
        for entry, value in zip(arguments[0].keys, arguments[0].values):
            if isinstance(entry, ast.Constant) and entry.value == key:
                return spelled(value)
    return key


def percent_kind(conversion):
    if conversion["type"] not in "diueEfFgG":
        return Kind.anything
    space_or_width = conversion["layout"].partition(".")[0].lstrip("-+#0")
    return Kind.number(Notation(is_float=conversion["type"] not in "diu", is_padded=bool(space_or_width)))


def writable(text):
    """A lone surrogate has no UTF-8, and standard error writes it with a backslash."""
    return text.encode(errors="backslashreplace").decode()


def marked(shape):
    """Returns a shape as one string, and an iterator of its holes. A hole may be inside a field, as its width."""
    text = "".join(MARK if isinstance(piece, Hole) else writable(piece) for piece in shape)
    return text, (piece for piece in shape if isinstance(piece, Hole))


def unmarked(text, holes):
    """Returns the pieces of the next part of such a string."""
    return [next(holes) if piece == MARK else piece for piece in re.split(f"({MARK})", text)]


def field_text(text, holes):
    """The same for a part that's inside a field. Each hole is spelled as an f-string would spell it."""
    return re.sub(MARK, lambda _: f"{{{next(holes).name}}}", text)


def with_percents(shape, arguments):
    """Returns the shape of `shape % arguments`."""
    text, holes = marked(shape)
    pieces, after_holes, position, done = [], set(), 0, 0
    for conversion in PERCENT.finditer(text):
        pieces += unmarked(text[done : conversion.start()], holes)
        done = conversion.end()
        key = field_text(conversion["key"] or "", holes)
        unmarked(conversion["layout"], holes)  # A width isn't written.
        if conversion["type"] == "%":
            pieces.append("%")
        elif conversion["key"] is not None:
            pieces.append(Hole(entry_name(arguments, key), percent_kind(conversion)))
        else:
            position += conversion["layout"].count("*")  # A width or a precision of * takes an argument.
            if MARK in text[: conversion.start()]:
                after_holes.add(len(pieces))
            pieces.append(Hole(argument_name(arguments, position), percent_kind(conversion)))
            position += 1
    return with_sure_names(pieces + unmarked(text[done:], holes), after_holes, arguments, position)


def with_percent_operand(shape, operand):
    """Returns the shape of `shape % operand`. If that fills several positions, the operand is a tuple."""
    conversions = PERCENT.finditer(marked(shape)[0])
    positional = [found for found in conversions if found["type"] != "%" and found["key"] is None]
    positions = sum(1 + found["layout"].count("*") for found in positional)
    return with_percents(shape, [ast.Starred(operand) if positions > 1 else operand])


def with_braces(shape, arguments, keywords):
    """Returns the shape of `shape.format(*arguments, **keywords)`."""
    named = {keyword.arg: keyword.value for keyword in keywords}
    pieces, after_holes, positions = [], set(), itertools.count()

    def field_name(field):
        first = re.match(r"[^.\[]*", field)[0]
        if first == "" or first.isdecimal():
            name = argument_name(arguments, int(first) if first else next(positions))
        else:
            name = spelled(named[first]) if first in named else first
        return name + field[len(first) :]

    whole, holes = marked(shape)
    is_after_hole = False
    try:
        for text, field, spec, conversion in string.Formatter().parse(whole):
            pieces += unmarked(text, holes)
            is_after_hole |= MARK in text
            if field is not None:
                if is_after_hole and field[:1] in ("", ".", "["):
                    after_holes.add(len(pieces))
                pieces.append(Hole(field_name(field_text(field, holes))))
                unmarked((conversion or "") + spec, holes)  # A width isn't written.
                for _ in re.findall(r"\{[}.\[:!]", spec):  # An unnamed field inside the spec takes an argument too.
                    next(positions)
    except ValueError:  # A brace has no partner, so nothing is known of what it makes.
        return (*pieces, Hole("the rest"))
    return with_sure_names(pieces, after_holes, arguments, next(positions))


def line_templates(shape):
    """Returns a Template for each line of a shape."""
    lines = [Template("", [])]
    for piece in merged((*shape, "\n")):  # The line break that's written after it may complete a CR LF.
        if isinstance(piece, Hole):
            lines[-1].blanks.append(Blank(piece.name, piece.kind, ""))
            continue
        first, *later = re.split(r"\r?\n", writable(piece))
        if blanks := lines[-1].blanks:
            blanks[-1] = blanks[-1]._replace(after=first)
        else:
            lines[-1] = Template(first, [])
        lines.extend(Template(text, []) for text in later)
    return lines[:-1]


def widen(template, other):
    """Lets each of a template's blanks hold what the other's can."""
    for at, (blank, twin) in enumerate(zip(template.blanks, other.blanks, strict=True)):
        template.blanks[at] = blank._replace(kind=wider(blank.kind, twin.kind))


def wider(kind, other):
    match kind, other:
        case Kind.number(first), Kind.number(second):
            return Kind.number(Notation(first.is_float or second.is_float, first.is_padded or second.is_padded))
    return Kind.anything
