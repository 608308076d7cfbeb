"""The Python side of extractor.stet."""

import gc
import sys
import warnings
from functools import partial

import calls
from scopes import scopes_of
from shapes import line_templates, widen
from stet import Function, Module, Statement, Step, Unparsable
from texts import Texts

warnings.simplefilter("ignore")  # The parser would warn about the application's style.
gc.set_threshold(100_000)  # By default, a third of the parser's time goes on looking for cycles.
sys.setrecursionlimit(10_000)  # A long chain of `elif` or `+` is a deep tree.


def extract(source):
    try:
        scopes = scopes_of(source)
        loggers = [
            calls.logger_made_by(call, partial(scope.variables.only_value, point=point))
            for scope in scopes
            for call, point in scope.logger_calls
        ]
        texts = Texts([each for scope in scopes for each in scope.classes])
        return Module([function_of(scope, texts) for scope in scopes if scope.calls], loggers)
    except SyntaxError as error:
        raise Unparsable(f"line {error.lineno}: {error.msg}" if error.lineno else error.msg) from None
    except ValueError as error:
        raise Unparsable(str(error)) from None
    except (RecursionError, MemoryError):  # The parser raises the second when its own stack is full.
        raise Unparsable("it's nested too deeply") from None


def function_of(scope, texts):
    statements, steps = [], [Step(list(following), None, False) for following in scope.graph.following]
    for call, conditions, before, after in scope.calls:
        # Each form of the message is a path through the call, with a step for each of its lines.
        level, logger = calls.level_of(call), calls.logger_of(call, partial(scope.variables.only_value, point=before))
        shapes = calls.message_shapes(call, texts.at(scope.variables, before))
        positions = {}  # Lines that are shown alike share a statement.
        for lines in [line_templates(shape) for shape in shapes] or [[]]:
            previous = before
            for template in lines:
                shown = (template.lead, *((blank.name, blank.after) for blank in template.blanks))
                at = positions.setdefault(shown, len(statements))
                if at == len(statements):
                    statements.append(Statement(call.lineno, scope.name, level, calls.is_print(call), logger, template, conditions))
                else:
                    widen(statements[at].template, template)
                steps[previous].next.append(len(steps))
                steps.append(Step([], at, previous != before))
                previous = len(steps) - 1
            steps[previous].next.append(after)
    return Function(statements, steps)
