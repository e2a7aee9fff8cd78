# The plain models
The tests check the program against two slow, plain versions of its rules, which try every call and
every implementer. **Neither uses any of the program, and that has to stay so,** however alike two
functions look. If they shared one, a slip in it would be in both.

The model in overloads/ has one function's overloads, over five numbered types with no aliases or
modules. It's small enough to judge each change by itself. ../overload_rules.tests is its main user.
- worlds.tests has the data, writes it as a listing, and makes random releases.
- rules.tests says where a call goes, and which calls and implementers break.

The model in libraries/ has whole libraries, with modules, aliases, re-exports and inherited methods.
It looks up the names, and then asks the first model about each call. ../library_rules.tests is its
main user.
- libraries.tests has the data, and writes it as a listing.
- releases.tests makes random libraries, and the edits that give their next releases.
- views.tests says what each name leads to, and whether the listing has a mistake.
- uses.tests makes the code to try, and says how it breaks.
- printed.tests reads a report's examples back as such code.
