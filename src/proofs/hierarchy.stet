// The laws of conversion, and what they rest on.
part of hierarchy

// Each type is its own ancestor, and has all the ancestors of its ancestors.
spec fn is_closed(declared: Map<Text, DeclaredType>) -> Bool {
  declared.has(any_type)
    and (every ancestor in declared[any_type].ancestors { ancestor == any_type })
    and every name, info in declared {
      info.ancestors.has(name)
        and info.ancestors.has(any_type)
        and (every parent in info.parents { info.ancestors.has(parent) })
        and every ancestor in info.ancestors {
          declared.has(ancestor)
            and every further in declared[ancestor].ancestors { info.ancestors.has(further) }
        }
    }
}

pub spec fn Hierarchy.is_sound(self) -> Bool {
  is_closed(@declared)
    and (every name, _ in @declared { @meanings.get(name) == :named(name) })
    and every _, meaning in @meanings { is_plain(@declared, meaning) }
}

// What it means for a type to be expanded.
spec fn is_plain(declared: Map<Text, DeclaredType>, written: Type) -> Bool {
  match written {
    :named(name) => declared.has(name)
    :list(inner) => is_plain(declared, inner)
    :optional(inner) => inner is not :optional(_) and is_plain(declared, inner)
    :none_literal => true
  }
}

pub spec fn Hierarchy.expansion(self, written: Type) -> Type? {
  core = core_of(written) else return written
  substituted(written, try @meanings.get(core))
}

// It knows every type that the function mentions.
pub spec fn Hierarchy.knows_all_in(self, function: Function) -> Bool {
  (every parameter in function.parameters { @expansion(parameter.type) is not none })
    and if function.returns is some(returned) { @expansion(returned) is not none }
}

// README.md's rule for conversions, between expanded types.
spec fn fits(declared: Map<Text, DeclaredType>, sub: Type, super: Type) -> Bool {
  match (sub, super) {
    (:none_literal, _) => super is :optional(_) | :none_literal
    (:optional(inner), :optional(wanted)) => fits(declared, inner, wanted)
    (_, :optional(wanted)) => fits(declared, sub, wanted)
    (:named(name), :named(wanted)) =>
      declared.get(name) is some(info) and info.ancestors.has(wanted)
    (:list(item), :list(wanted)) => fits(declared, item, wanted)
    (:list(_), :named(wanted)) => wanted == any_type
    else => false
  }
}

pub spec fn Hierarchy.is_convertible(self, given: Type, wanted: Type) -> Bool {
  (@expansion(given), @expansion(wanted)) is (some(sub), some(super))
    and fits(@declared, sub, super)
}

proof fn fits_itself(declared: Map<Text, DeclaredType>, written: Type) {
  require is_closed(declared), is_plain(declared, written)
  claim fits(declared, written, written)
}

proof fn fits_onward(declared: Map<Text, DeclaredType>, a: Type, b: Type, c: Type) {
  require is_closed(declared), fits(declared, a, b), fits(declared, b, c)
  claim fits(declared, a, c)
}

pub proof fn plain_is_its_expansion(types: Hierarchy, written: Type) {
  require types.is_sound(), is_plain(types.declared, written)
  claim types.expansion(written) == written
}

proof fn substitution_is_plain(declared: Map<Text, DeclaredType>, written: Type, core: Type) {
  require is_plain(declared, core)
  claim is_plain(declared, substituted(written, core))
}

pub proof fn converts_to_itself(types: Hierarchy, written: Type) {
  require types.is_sound(), types.expansion(written) is not none
  claim types.is_convertible(written, written)

  if core_of(written) is some(core) {
    substitution_is_plain(types.declared, written, types.meanings[core])
    fits_itself(types.declared, substituted(written, types.meanings[core]))
  }
}

pub proof fn converts_onward(types: Hierarchy, a: Type, b: Type, c: Type) {
  require types.is_sound(), types.is_convertible(a, b), types.is_convertible(b, c)
  claim types.is_convertible(a, c)

  if (types.expansion(a), types.expansion(b), types.expansion(c)) is (some(x), some(y), some(z)) {
    fits_onward(types.declared, x, y, z)
  }
}
