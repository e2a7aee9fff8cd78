# Notes

## Rules that must always hold
1. A listing compared with itself yields no changes.
2. A function that has moved, but is still reachable under its old name, is never reported as
   removed. If it has only moved, that's harmless.
3. Accepting a broader type is safe for callers, unless it makes a call ambiguous, or hands it to
   another overload with which it stops compiling or changes meaning. Those are breaks.
4. Every break comes with an example that works with the old listing, and not with the new one.
5. If an old call or an old implementation stops working, I'm told of a break. If an override stops
   fitting because of a lost parent or a redefined alias, I'm told that implementers break. Listing
   a change once for several heirs never hides a break that only one of them has.
6. If an old call still compiles but does something else, I'm told of a break.
   - If it gets another default, I'm shown such a call, whether or not the parameter has a name.
   - If it runs another function through a re-export that was pointed elsewhere, that's a break even
     if the first function is deleted.
   - If it runs another function or has its arguments land in other parameters, renaming a
     parameter's type in the same release never spares it a `silent` line.
   - If a new parent hands it to an unchanged overload, where its arguments land in other
     parameters, that parent is never called harmless.
7. Two defaults with different values are never taken for the same, however many digits they have.
8. A listing or a file of acceptances with a mistake in it is refused, with the place of the mistake,
   and nothing is compared.
9. A break that I haven't accepted, by its kind and its whole heading, always fails the check and is
   shown.
10. Accepting loses nothing. Every change and example that I'd get without the file is still in the
    report, and no break is called harmless.
11. Once I add the lines that `--unaccepted` prints to my file, the same comparison passes, and none
    of those lines is unused.
12. `--public` only leaves out whole changes, and none if neither listing has an internal name. A
    check that passes without it also passes with it, with the same acceptances. With it, rules 5
    and 6 still hold for all code that spells no internal name, and rules 9 to 11 for the changes
    that stay.

## Other rules
### Listings
- Functions that are exported under one name become overloads of each other. Two types can't share
  a name, except that a module's own type hides one that comes from a wildcard.
- Two overloads that are declared in one place can't have the same parameter types.
- A type that inherits one method from two unrelated parents has to list its own, unless they have
  the same labels, defaults and return type. If they do, one with a body meets the other's
  requirement.
- A listing's own overrides aren't checked against what they override. The nearest one counts.
- Defaults aren't type-checked. They're printed and compared as they're spelled, except for plain
  decimals: an optional minus, digits, and optionally a point and more digits. Zeros at the end of a
  fraction make no difference. Nor does a point with only zeros after it, as in `1` and `1.0`, if both
  parameters are `Float` or `Float?`, with each one's alias followed in its own listing. `01` differs
  from `1`, and `-0.0` from `0.0`.

### What breaks
- The old calls are those whose arguments are `none`, or variables of types that the old listing can
  spell. One that just goes to another overload is harmless.
- A caller's code stops compiling if a type's name is gone, a conversion no longer works, a call has
  no clear target, or its result no longer converts to the old return type.
- Between a call's old and new targets, a parameter is followed by its name, even into another
  overload. Two leftover parameters at the same position are the same one if either is `_`. A changed
  default is harmless if no old call relied on it.
- Renaming a parameter breaks callers, unless it was `_`. It doesn't break implementers.
- Moving something without re-exporting it removes it.
- A call runs another function if its name re-exported one, and now re-exports a second in its place.
  Wildcards and chains count too, and so does a swap in which one target includes the other. A name
  that only gains a re-export, or only loses one, just has other overloads. It's only a move if:
  - the name is the function's own, in either listing;
  - the first function's own name now leads to the second, and it's no longer declared with the same
    parameter types; or
  - the first function's own name is gone, and the old listing didn't declare the second with either
    one's parameter types.

  In comparing parameter types, one whose name is gone counts as the same as any whose name is new.
- Two types that become one new type are each said to stand for it, and not to have moved. If an
  implementer could have a method for each, the two now clash, and that's a break.

### Which change is blamed
- A broken call is blamed on each overload whose change, if undone, would mend it. It's also blamed
  on its old target, and on each overload that it now runs into, if that change would break it alone.
  If no one change does either, every changed overload that takes or took the call is listed, unless
  the changes to types break it by themselves.
- A new parent, or a type that has become an alias, is blamed if it lets in an old overload that a
  broken call runs into, or that would break the call had no overload changed. A new parent is also
  blamed if a call's arguments land elsewhere in an unchanged overload, and it ranks that one above a
  rival that would take such a call anyway.
  - That holds even if the argument has lost a parent too, or the other changes would break the call
    anyway. Each type that the call needs is blamed, and so are the new parents on both of two new
    routes to an ancestor. So is a type that has become an alias, whenever a broken call's argument
    newly converts to it, even through a new parent.
  - A type isn't blamed for an ancestor that it always had, nor an alias for its target's other heirs.
  - If the call only breaks together with an added or changed overload, that overload is blamed in
    the parent's place. So is an override that the parent brings, or a method that it brings in place
    of a lost parent's.
- A lost parent, or an alias with a new meaning, is reported for the type, and not again for each
  function that takes it. But a rival overload or a new parent that breaks a call which passes such
  an alias is listed too, and so are two kinds of silent break. These may list a function that's
  itself unchanged.
  - If some call of a function gets another default, and none of the function's examples does, one
    such call is added.
  - If any of a function's overloads took a type that the new listing has no name for, whether it
    was renamed or removed, none of that function's silent breaks is left to a type.
- A type is only listed for the nearest ancestors that it lost, and not for what a remaining parent
  lost. One that has become an alias likewise only gets examples for those. If an ancestor that's
  left out breaks an implementer, each listed one that led to it is listed for implementers.
- An override may spell its types in any way that fits. If a lost parent or a redefined alias stops
  it from fitting, the type is listed for implementers, with one example, and not each method. That
  goes for each alias and re-export that the method's type passes through, and for a type that loses
  an ancestor by becoming an alias. It isn't listed if the method's own change breaks that override
  anyway, or the type is no longer open. An override that now fits another overload breaks if it
  clashes with that one's own, or leaves a required method out.
- A lost parent that only takes a method away is listed for callers, and the method for
  implementers. So it is when an alias comes to stand for a type with other methods.

### The report
- A change is to one type or one overload. If it breaks both callers and implementers, it's listed
  under each, and counted once in the total. Each section is sorted by name.
- A function or method that several names lead to is listed once, with its other names. That goes
  for an heir with overloads of its own too, unless they give the change another heading or other
  kinds of break. Its example is left out if one that's shown has the same arguments and problem, or
  if both calls break alike for both types. But a function is listed again for a re-export that has
  other overloads beside it.
- A call that runs another function is shown for that, whatever else changes in it, and once for
  each old overload. If it's due to an overload that's added or removed, the heading says just that.
- The methods of a type that's added or removed aren't listed.
- The place that something moved to isn't also listed as added. A new function that a name now
  leads to in place of another is, unless something moved there too.
- A parameter that gets another default is called what the old listing called it, by its number if
  it was `_`: "the default of by", but "the default of parameter 1".
- An example's own function or type is called `example` or `Example`, with a number after it if that
  would hide a name that the example uses. No variable is called `none`, `return` or `_`.

### Acceptances
- An acceptance covers each change that has its heading, if several read the same. Its notes go
  with just those that have a break of its kind. One for a harmless change is unused.
- Each copy of a repeated acceptance gives its own notes, or is listed as unused by its own line.
- Accepted examples are shown under their change's heading and notes. Callers' examples keep the
  order that they had, whether or not they're silent. A change counts as accepted once all its breaks
  are.
- A note is indented by spaces or tabs, and may start with `#`. Blank lines and comments don't part
  it from its acceptance. Spaces, tabs and a carriage return at a line's end are ignored.
- An unknown kind, a missing heading, or a note before any acceptance is refused. The mistake is
  placed at the start of its line.
- `--unaccepted` exits as the report would, and also works without `--accept`.
- Only the last `--accept` on a command line is read.

### Internal names
- A parameter's name is never internal. Making a public function internal removes it, and a mistake
  in an internal declaration is still refused.
- A change that `--public` leaves out isn't in the totals, and `--unaccepted` prints no line for it.
  An acceptance that matches nothing else is unused. The changes that stay keep their headings,
  examples and order.
- A break with only internal names stays in these cases:
  - An internal alias is redefined so that a public function may take less, or return more. Any new
    meaning counts if implementers can override the method, or overloads compete for the parameter.
  - An internal type loses or gains a parent, and that reaches a public heir or function.
  - Implementers of a public type have to write an internal method, or had to.
  - A method such as `_Conn.close` breaks its callers, and a public function returns a `_Conn`.
  - An internal type is removed, and a public function that had it still has several overloads, unless
    the overload that had it is itself listed as breaking callers.
- A change stays if any of its names is public, even if its examples spell internal ones. So does a
  move to a public name, since that name isn't also listed as added.
- A change to a type that a public name stands for stays too, even if it's harmless, unless it only
  adds or removes an internal name. Any other harmless change with only internal names is left out,
  even a new parent that public heirs get.
- An internal alias's break is left out if only a public alias leads to it, since that one has its own.
- An internal type's new parent stays if its example calls a public function and gets another
  default, even if public code can't pass that type. It may be the only such call that's shown. It also
  stays if its example's arguments land elsewhere, in an overload that takes the type as an optional.
