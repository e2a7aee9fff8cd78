# Notes

## Open questions
- **Is a broader parameter safe when it hands a call to another overload?** SPEC.md says that it's
  safe unless a call becomes ambiguous. But widen `f(Circle) -> Circle` to `f(Any) -> Circle` beside
  `f(Shape) -> Shape`, and `f(circle)` has one clear target that no longer returns a Circle. The
  code stops working, so this is reported as a break. The same goes for a widened overload that takes
  over another's calls, and for a new target with another default or order of parameters. A call that
  just goes to another overload is harmless.
- **Does code that still compiles, but means something else, count as broken?** Taken as yes, for
  a call that relies on a default that changed, and for one whose arguments land in other parameters.
- **Which calls are "each old call"?** Taken as those whose arguments are `none`, or variables of
  types that the old listing can spell. A caller's own type that inherits from two unrelated types
  isn't tried, or nearly every new overload would be a break. Nor is a call nested in another.

## Rules that must always hold
1. A listing compared with itself yields no changes.
2. A function that has moved, but is still reachable under its old name, is never reported as removed.
3. Accepting a broader type is safe for callers, unless it makes a call ambiguous (but see the first
   question).
4. Every break comes with an example that works with the old listing, and not with the new one.
5. If an old call or an old implementation stops working, I'm told of a break, and the exit code
   says so.
6. A listing with a mistake in it is refused, with the place of the mistake, and never compared.
