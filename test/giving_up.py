#!/usr/bin/env python3
"""Gives src/predictor.py an old module that gives up in the middle of a call.

The program reports an Exception with its message and exit code 3, and crashes on anything else that
Python can raise.
"""
import sys
from unittest.mock import patch

sys.dont_write_bytecode = True
from python_side import FrostModel, calls


def reported(method, stop):
    """Returns the message that the program gets if the old module's method raises `stop`, or else None."""
    with patch.object(FrostModel, method, side_effect=stop):
        try:
            calls[method].make()
        except Exception as error:
            return str(error)
        except BaseException:
            pass
    return None


message = reported("__init__", SystemExit("too few nights"))
assert message and "too few nights" in message, message


class GaveUp(BaseException):
    pass


# However it stops, that's reported, along with its message if it gave one.
silent = [SystemExit(), *map(SystemExit, [None, 0, 1, ""]), KeyboardInterrupt(), GeneratorExit()]
worded = [kind("too few nights") for kind in (SystemExit, GaveUp, ValueError)]
lost = [
    (method, stop)
    for method in calls
    for stop in silent + worded
    if (message := reported(method, stop)) is None or (stop in worded and "too few nights" not in message)
]
assert not lost, (len(lost), lost)
