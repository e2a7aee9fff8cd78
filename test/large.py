#!/usr/bin/env python3
"""Runs the built program on releases of large libraries, with known sets of changes."""
import re

from program import last_line, output, write_both

MODULES = 200
TYPES = 25  # in each module, with 10 methods each and 20 inherited ones
FUNCTIONS = 50  # in each module, with 4 overloads each


def library(is_new):
    lines = ["type Saved", "open type Object {"]
    lines += [f"  fn common{i}(other: Object) -> Bool" for i in range(20)]
    lines.append("}")
    for m in range(MODULES):
        lines += [f"module all{m // 10}.part{m}", f"export m{m}.*", f"module m{m}"]
        for t in range(TYPES):
            parents = "Object" if t == 0 else f"T{(t - 1) // 2}"
            lines.append(f"open type T{t}: {parents}{', Saved' if t == 7 else ''} {{")
            lines += [f"  fn m{t}_{i}(a: T{t}, b: [Int] = []) -> T0?" for i in range(10)]
            if is_new and t == TYPES - 1:
                lines.append("  required fn close()")  # breaks implementers
            lines.append("}")
        for f in range(FUNCTIONS):
            options = ", ".join(f"o{i}: Int = {i}" for i in range(6))
            wider = "?" if is_new else ""  # harmless
            lines += [
                f"fn f{f}(x: Any, {options})",
                f"fn f{f}(x: Object, {options})",
                f"fn f{f}(x: T{f % TYPES}, {options})",
                f"fn f{f}(x: [Text]{wider}, y: Bool) -> Int",
            ]
        lines.append("fn show(x: T0)")
        if is_new:
            lines.append("fn show(x: Saved)")  # makes show(T7) ambiguous
    return "\n".join(lines) + "\n"


write_both(library)
summary = last_line("old.api", "new.api", 1)
assert summary == "10,400 changes: 200 break callers, 200 break implementers, 10,000 are harmless.", summary
assert last_line("new.api", "new.api", 0) == "No changes."

# The modules become internal. Only the first half keep their re-exports, and so their 52 changes.
write_both(lambda is_new: re.sub(r"export _m1\d\d\.\*\n", "", re.sub(r"(module|export) m", r"\1 _m", library(is_new))))
summary = output(["--public", "old.api", "new.api"], 1).splitlines()[-1]
assert summary == (
    "5,200 changes: 100 break callers, 100 break implementers, 5,000 are harmless."
    " 5,200 internal changes are left out."
), summary


def chain(is_new):
    """Each type loses its parent, and an override could return any of them for the first."""
    lines = ["open type Maker { required fn make() -> T0 }", "type T0"]
    lines += [f"type T{i}" if is_new else f"type T{i}: T{i - 1}" for i in range(1, 1000)]
    return "\n".join(lines) + "\n"


write_both(chain)
summary = last_line("old.api", "new.api", 1)
assert summary == "999 changes: 999 break callers, 999 break implementers, 0 are harmless.", summary

# Only the lower half of the chain lies between two public types.
write_both(lambda is_new: re.sub(r"\bT(?!0\b|500\b)", "_T", chain(is_new)))
summary = output(["--public", "old.api", "new.api"], 1).splitlines()[-1]
assert summary == (
    "500 changes: 500 break callers, 500 break implementers, 0 are harmless."
    " 499 internal changes are left out."
), summary


def removals(is_new):
    return "".join(f"fn {'g' if is_new else 'f'}{i}(x: Int)\n" for i in range(50_000))


# A major release accepts all its breaks, and has as many lines left over from the last one.
write_both(removals)
missing = output(["--unaccepted", "old.api", "new.api"], 1).splitlines()
assert missing == sorted(f"callers fn f{i}(Int): removed" for i in range(50_000)), missing[:5]
with open("accepted.txt", "w") as file:
    file.writelines(f"{line}\n  Use g.\ncallers fn old{i}(): removed\n" for i, line in enumerate(missing))

lines = output(["--accept", "accepted.txt", "old.api", "new.api"], 0).splitlines()
assert lines.count("  Note: Use g.") == 50_000
assert sum(line.startswith("line ") for line in lines) == 50_000
assert lines[-3:] == [
    "line 150000: callers fn old49999(): removed",
    "",
    "100,000 changes: 0 break callers, 0 break implementers, 50,000 are accepted, 50,000 are harmless.",
], lines[-3:]
