#!/usr/bin/env python3
"""Runs the built program on a type with hundreds of overloads, and heirs that each override one."""
from program import output, write_both


def visitor(is_new):
    """Each heir overrides one of the overloads, and the release adds another."""
    nodes = [f"Node{i}" for i in range(301 if is_new else 300)]
    lines = [f"type {node}" for node in nodes]
    lines += ["open type Visitor {", *(f"  fn visit(node: {node})" for node in nodes), "}"]
    lines += [f"type Rule{i}: Visitor {{ fn visit(node: Node{i % 300}) }}" for i in range(500)]
    return "\n".join(lines) + "\n"


write_both(visitor)
assert output(["old.api", "old.api"], 0, seconds=10) == "No changes.\n"
assert output(["old.api", "new.api"], 0, seconds=10).splitlines()[2:] == [
    "type Node300: added",
    "fn Visitor.visit(Node300) (also Rule0.visit, Rule1.visit and 498 more): overload added",
    "",
    "2 changes: 0 break callers, 0 break implementers, 2 are harmless.",
]


def open_visitor(has_overrides):
    """No heir overrides the overloads for the first two nodes, which are the ones that change."""
    parameters = "(node: Node{}, depth: Int = 0) -> Node"
    lines = ["type Node", "type Saved", *(f"type Node{i}: Node" for i in range(300))]
    lines += ["open type Visitor {", *(f"  fn visit{parameters.format(i)}" for i in range(300)), "}"]
    for i in range(500):
        own = f"fn visit{parameters.format(2 + i % 298)}" if has_overrides else ""
        lines.append(f"open type Rule{i}: Visitor {{ {own} }}")
    return "\n".join(lines) + "\n"


# Whatever happens to one overload, the overrides make no difference to the report, or much to the time.
first = "fn visit(node: Node0, depth: Int = 0) -> Node"
for before, after, exit_code in [
    (first, "", 1),
    (first, f"required {first}", 1),
    (first, f"{first}  fn visit(node: Saved)", 0),
    (first, first.replace("= 0", "= 1"), 1),
    (first, first.replace("Node0", "Node0?"), 1),
    (first, first.replace("-> Node", "-> Node0"), 1),
    ("type Node0: Node", "type Node0: Node1", 0),
    ("type Node0: Node", "type Node0", 1),
]:
    reports = []
    for has_overrides in [False, True]:
        listing = open_visitor(has_overrides)
        write_both(lambda is_new: listing.replace(before, after) if is_new else listing)
        reports.append(output(["--public", "old.api", "new.api"], exit_code, seconds=20))
    assert reports[0] == reports[1], reports
