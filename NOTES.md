# Notes
## Open questions
None.

## Rules that must always hold
1. If I put the values that I'm shown into the template that I'm shown, I get the message exactly.
2. If several statements are equally good candidates, I see them all.
3. Every line that I give it appears once, in its original order, even if it matches nothing.
4. The index never hides a statement whose template fits the message.
5. The location and the conditions that I'm shown are those of that statement.
6. The application is only read. None of it is run or changed, and I'm told of any file that couldn't be read.
7. If it exits with 0, no Python in my application's folder was left out, beyond the places that README.md says are never searched.
8. The value shown for a number's blank is one number, and no number that Python wrote there is turned away.

## Other rules
- A link counts as leading out if its path passes through anything outside the named folder, other than the real folders above it. Nothing is said of a loop of links, or of a link to a file or a missing name inside the folder, unless the link's name ends in .py.
- It understands the syntax of the Python that it was built with.
- A logging statement is any call named `debug`, `info`, `warn`, `warning`, `error`, `exception`, `critical`, `fatal`, `log` or `print`, on any object. Wrappers with other names and raised exceptions aren't followed.
- A message can be built with `%`, an f-string, `.format`, `+`, `_()`, `and`, `or` or a conditional expression, in the call or in a variable or constant of the same file. A class's constant has to be named in capitals. Anything else, such as an imported constant or an entry in a table, is a blank. Text that fills a blank isn't followed.
- A comprehension's variable hides another of the same name only inside that comprehension, as in Python.
- A logger's arguments may fill `%` conversions, or braces as in loguru. A value is called "an argument" if an unknown part of the text before it may have taken some.
- A message with more than 32 forms keeps only their common start, followed by a blank.
- Each line of a message is matched by itself, with any `end` that `print` gives it. A line that several calls wrote may match nothing. If a value has a line break in it, the lines that it makes may match nothing.
- A template that has blanks but no fixed letter or digit, such as `"%s: %s"`, never matches. One that begins with a blank and has fewer than five bytes of them gets a caution.
- A template is shown with its own braces doubled. A blank whose expression has a brace is shown by its number, as `{value 2}`, and the expression is beside the second value.
- A blank made by `%d`, `%i` or `%u` holds an optional sign and digits. One made by `%f`, `%e`, `%g` or their capitals may also have one point and an exponent, or have inf, nan, INF or NAN after the sign. Any other blank, even `%x` or `{amount:.2f}`, holds any text.
- A number may have spaces around it, or zeros before inf or nan, only if its conversion has a width or the space flag. A value includes any padding or quotes that formatting gave it.
- If a message can be split into values in several ways, each blank from the left takes as little as it can, and there's a caution. There's one too if the template fits under more than one guess at where the message begins.
- A call with no level, such as a `print`, may have written the header itself. If that puts the header in a value, it ranks below the close candidates that don't.
- The log's format is always guessed, and the message runs to the end of the line.
- A header is looked for in a line's first 300 bytes. A statement never matches a line whose header names another level.
- Blanks aren't fixed text, so the level in `print(now(), "WARNING:", error)` doesn't count as wording either. In any call but a `print`, it does.
- A candidate is close if its fixed letters and digits come to at least three quarters of the best one's, not counting a level that begins a print's fixed text. If the header names the logger of a close candidate, those known to use other loggers aren't close.
- Close candidates are ranked by the 20 matched lines on each side that could come from the same call of their function, with the nearest counting most. Lines that fit with no message missing come first, and others count only if there are none. More fixed wording breaks a tie.
- Lines aren't grouped by thread or request, so any line can be another's neighbor.
- A missing message is overlooked if its level is below all that the log shows. A `with` is only taken to swallow an error if it calls `suppress`.
- The conditions shown are the branches, loops and handlers that enclose the call in its own function, and not earlier exits or conditions that only choose the text.
- The best three of the candidates that lost are named as less likely, and the rest are counted.
- Lines end with LF or CR LF, and a byte-order mark is dropped. Control characters other than tabs, and bytes that aren't UTF-8, are printed as `\xNN`, in a file's name too.
