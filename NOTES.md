# Notes
## Rules that must always hold
1. If I put the values that I'm shown into the template that I'm shown, I get the message exactly.
2. If several statements are equally good candidates, I see them all, even with `--brief`.
3. Every line that I give it appears once, in its original order, even if it matches nothing.
4. The index never hides a statement whose template fits the message.
5. The location and the conditions that I'm shown are those of that statement.
6. The application is only read. None of it is run or changed, and I'm told of any file that couldn't be read.
7. If it exits with 0, no Python in my application's folder was left out, beyond the places that README.md says are never searched.
8. The value shown for a number's blank is one number, and no number that Python wrote there is turned away.
9. However the same groups are interleaved, each line gets the same candidates and values.
10. A close candidate whose logger is spelled exactly as the line names it never loses to one whose logger is spelled otherwise.

## Other rules
SPEC.md and README.md give the main ones. README.md's known bugs are exceptions to these.

### Reading the application
- A link leads out if its path passes through anything outside the named folder, other than the real folders above it. Nothing is said of a loop of links, or of a link to a file or a missing name inside the folder, unless the link's name ends in .py.
- It understands the syntax of the Python that it was built with.
- A logging statement is a call named `debug`, `info`, `warn`, `warning`, `error`, `exception`, `critical`, `fatal`, `log` or `print`, on any object. A logger's arguments may fill `%` conversions, or braces as in loguru, though not by the keyword `msg`.
- A message can be built with `%`, an f-string, `.format`, `+`, `_()`, `and`, `or` or a conditional expression, in the call or in a variable or constant of the same file. Of what a loop adds, only one turn is followed exactly. Anything else is a blank, including an imported constant that has no default in the file.
- A comprehension's variable hides another of the same name only inside that comprehension, as in Python.
- A class's constant has to be named in capitals, and through `self`, `cls` or the bare name of the class that defines it. For a method's class and each subclass, `self.DONE` takes the text that Python would find first. If a base may be one of several classes, any ancestor's text that the class itself doesn't override counts. A `self` or `cls` that isn't the method's own, as in a plain function or `for cls in kinds`, takes any class's text.
- A `with` is only taken to swallow an error if it calls `suppress`.

### Reading the log
- Lines end with LF or CR LF, and a byte-order mark at the start is dropped.
- A guessed header is looked for in a line's first 300 bytes, and the message runs to the end of the line.
- In `--format`, a field's name is any text up to `)`, but not none. Its precision is ignored. If a format repeats a field, the first gives the value. A `d` or `f` field holds a number as a blank does, whatever its name.
- A field's padding is the spaces on the side where Python puts them, or on both sides of a number. Zeros stay. A message that's wider than its field's width has no padding. A byte that isn't UTF-8 is one character wide.
- A `levelname` that isn't known has only the letters A to Z. A default `threadName` is `Thread-`, digits, a space, and a name with no spaces in parentheses. It's only split if the line fits in no other way.
- A time is only checked for its shape, so month 13 fits. `%z` is a sign and four digits, and `%Z` is three to six letters, or a sign and two or four digits. An empty `--datefmt` means the default, as in Python.
- Each field of `--json` needs a key that isn't empty. A line may have the NaN and Infinity that Python writes, which count as null. If it repeats a key, the last value counts. Half a surrogate pair is read as U+FFFD, and a line that isn't UTF-8 doesn't fit. A message has several lines if it has an LF, even at its end.
- `--group` compares values byte for byte. If the first line doesn't fit, it has no value. The warning that no line has a value doesn't change the exit code.

### Matching
- Each line of a message is matched by itself, with any `end` that `print` gives it. A line that several calls wrote may match nothing, and so may those that a value's line break makes.
- A blank made by `%d`, `%i` or `%u` holds an optional sign and digits. One made by `%f`, `%e`, `%g` or their capitals may also have one point and an exponent, or have inf, nan, INF or NAN after the sign. Only if its conversion has a width or the space flag may a number have spaces around it, or zeros before inf or nan. Any other blank, even `%x` or `{amount:.2f}`, holds any text.
- If a message can be split into values in several ways, each blank from the left takes as little as it can, and there's a caution. There's one too if the template fits under more than one guess at where the message begins.
- A template may fit by chance if it begins with a blank and has fewer than five bytes of wording.

### Ranking
- A call with no level, such as a `print`, may have written the header itself. If that puts the header in a value, it ranks below the close candidates that don't. When a `print` fits the whole of a line that fits `--format`, all before the message counts as the header.
- Blanks aren't fixed text, so the level in `print(now(), "WARNING:", error)` doesn't count as wording. In any call but a `print`, a level does.
- As in Python, a `module` is its file's name without the folder or the extension, and a `funcName` leaves out the classes and functions around it.
- The nearest neighbors count most. Those that fit with no message missing come first, and others count only if there are none.
- A missing message is overlooked if its level is below all that the log shows, and isn't CRITICAL. A line shows the loudest level among the calls that it matches, and none if it matches nothing, or any call with no level. If any line's header names the level of a call that it matches, only such lines show a level. Otherwise all do, but templates that may fit by chance are left out.
- If a JSON message has later lines that aren't all blank, its call's later lines aren't missing, and aren't taken for the next line of the log. Between two lines of a group that have such a message between them, no call's later lines are missing, since its first line may match nothing.

### The report
- A template is shown with its own braces doubled. A blank whose expression has a brace is shown by its number, as `{value 2}`, and the expression is beside the second value.
- A value includes any padding or quotes that formatting gave it. It's called "an argument" if an unknown part of the text before it may have taken some.
- With `--brief`, a tie's locations are in the full report's order. One that several best candidates share is named once, with a `?` if any of them may fit by chance.
- Control characters other than tabs, and bytes that aren't UTF-8, are printed as `\xNN`, in a file's name too.
