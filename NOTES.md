# Notes

## Open question
Should every change that has a hand in a broken call be listed as breaking it? Today one is chosen,
by the rule for blame below, so the other may be under HARMLESS though it would break the call by
itself. Say that `A` inherits from `P` and `Q`, and there are `f(P)` and `f(P?)`. A release narrows
the first, and adds `f(Q)`. Then `f(a)` is ambiguous, the narrowing is blamed, and `f(Q)` is called
harmless. The exit code is 1 either way. Blaming both would also list some changes that are harmless
by themselves, so the rule stays until the owner decides.

## Rules that must always hold
1. A listing compared with itself yields no changes.
2. A function that has moved, but is still reachable under its old name, is never reported as
   removed.
3. Accepting a broader type is safe for callers, unless it makes a call ambiguous, or hands it to
   another overload with which it stops compiling or changes meaning. Those are breaks.
4. Every break comes with an example that works with the old listing, and not with the new one.
5. If an old call or an old implementation stops working, I'm told of a break, and the exit code
   says so.
6. A listing with a mistake in it is refused, with the place of the mistake, and never compared.
7. If an old call would silently get another default, I'm told of a break and shown such a call,
   whether or not the parameter has a name.

## Other rules
- A call that still compiles breaks callers if it gets another default, or its arguments land in
  other parameters. One that just goes to another overload is harmless.
- The old calls are those whose arguments are `none`, or variables of types that the old listing can
  spell. Nested calls, and callers' own types with two unrelated parents, aren't tried.
- A change is to one type or one overload. If it breaks both callers and implementers, it's listed
  under each, and counted once in the total. Each section is sorted by name.
- A function or method that several names lead to is listed once, with its other names.
- A broken call is blamed on its old target if that no longer takes it. Otherwise it's blamed on the
  overload that newly takes it, or on the type whose new parent let it. If that overload has changed
  too, both may be listed. A new parent that brings an override isn't blamed, but the method is.
- A lost parent, or an alias with a new meaning, is reported for the type, and not again for each
  function that takes it. But if some call of a function gets another default, and none of the
  function's examples does, one such call is added. That may list a function that's itself
  unchanged. An overload whose own change lets it take and break a call that passes such an alias is
  listed too. A new parent that does so may not be.
- An example's own function or type is called `example` or `Example`, with a number after it if that
  would hide a name that the example uses. No variable is called `none`, `return` or `_`.
- The methods of a type that's added or removed aren't listed.
- The place that something moved to isn't also listed as added.
- Every name in a listing is public. Moving something without re-exporting it removes it.
- Renaming a parameter breaks callers, unless it was `_`. It doesn't break implementers.
- A parameter that gets another default is called what the old listing called it, by its number if
  it was `_`: "the default of by", but "the default of parameter 1".
- Defaults are compared as they're spelled, so `1.0` differs from `1.00`. They aren't type-checked.
- A new method that isn't required doesn't break implementers, though one of them might have a
  method of that name already.
- Functions that are exported under one name become overloads of each other. Two types can't share
  a name, except that a module's own type hides one that comes from a wildcard.
- Two overloads that are declared in one place can't have the same parameter types.
- A type that inherits one method from two unrelated parents has to list its own, unless they have
  the same labels, defaults and return type. If they do, one with a body meets the other's
  requirement.
- A listing's own overrides aren't checked against what they override. The nearest one counts.
