// A change of type can block another table. PostgreSQL adds a foreign key again when the column
// that it refers to changes type. If any change of type in that statement rewrites the table, even
// one to another column, it then locks the key's own table and validates every row of it again.
part of tables

// Returns what one statement's changes to this table do to the others.
pub fn Surroundings.revalidations(self, made: [Change]) -> List<Effect> {
  claim every effect in result {
    @tables.get(effect.table)?.origin == effect.origin and is_revalidation(@tables, @name, effect)
  }

  claim result.is_empty() or any change in made { change is :type_changed(_) }
  claim every action: Action, rules: Policy {
    if blocks_referrer(@tables, @name, action, rules)
        and reveals_rewrite(made, @tables[@name], action, self) {
      any_risky(result, rules)
    }
  }

  if not rewrites_by_type(made) { return [] }
  made.flat_map(change => match change {
    :type_changed(retype) => @keys_to(retype.column.name)
    else => []
  })
}

// Fails if `revalidations` may find none only because a doubt or a domain hides a rewrite.
pub fn Surroundings.need_no_hidden_rewrite(self, made: [Change]) {
  if rewrites_by_type(made) { return }
  retypes = made.filter_map(change => if change is :type_changed(retype) { retype } else { none })
  uncertain = retypes.first_where(
    each => each.column.is_doubted or @unknowns.domains.may_have(each.to)
  ) else return
  if retypes.all(each => @keys_to(each.column.name).is_empty()) { return }
  if uncertain.column.is_doubted { fail doubted("column", quoted(uncertain.column.name)) }
  fail unknown_domain(uncertain.to)
}

// A new table has nothing to lose, but a change of type may block a live table that refers to it.
// `Table.apply` then needs as much certainty as it does on a live table.
fn Table.may_block_referrer(self, action: Action, around: Surroundings) -> Bool {
  :set_type(name, _, _) = action else return false
  @may_be_referred_to or not around.keys_to(name).is_empty()
}

fn rewrites_by_type(made: [Change]) -> Bool {
  made.any(change => change is :type_changed(retype) and conversion_of(retype) is not :relaxed)
}

// Returns an effect for each key that PostgreSQL would validate again for this column: those of
// other live tables that refer to it, and are valid or may be.
fn Surroundings.keys_to(self, column: Str) -> List<Effect> {
  claim every effect in result {
    @tables.get(effect.table)?.origin == effect.origin and is_revalidation(@tables, @name, effect)
  }

  claim every owner, table in @tables {
    if refers_to(@tables, owner, @name, column) {
      any effect in result { effect.origin == table.origin }
    }
  }

  is_primary = @tables.get(@name)?.primary_key().has(column) == true
  var effects = List<Effect>()
  for owner, table in @tables {
    invariant every done, other in @tables {
      if not _rest.has(done) and refers_to(@tables, done, @name, column) {
        any effect in effects { effect.origin == other.origin }
      }
    }

    if table.origin is :new { continue }
    spec earlier = effects
    for key, constraint in table.constraints {
      invariant every effect in earlier { effects.has(effect) }
      invariant every done, each in table.constraints {
        if not _rest.has(done)
            and owner != @name
            and each.is_valid
            and each.rule is :foreign_key(to)
            and to.table == @name
            and (to.columns.has(column) or (to.columns.is_empty() and is_primary)) {
          any effect in effects { effect.origin == table.origin }
        }
      }

      :foreign_key(target) = constraint.rule else continue
      refers = target.table == @name
        and (target.columns.has(column) or (target.columns.is_empty() and is_primary))
      if refers and owner != @name and (constraint.is_valid or constraint.is_doubted) {
        effects.push(Effect {
          table: owner,
          origin: table.origin,
          change: :foreign_key_revalidated(key),
        })
      }
    }
  }

  effects
}

// Says that the effect checks again a foreign key that its table has to the table `name`.
pub spec fn is_revalidation(all: Map<Name, Table>, name: Name, effect: Effect) -> Bool {
  effect.change is :foreign_key_revalidated(key)
    and all.get(effect.table) is some(table)
    and table.constraints.get(key) is some(constraint)
    and constraint.rule is :foreign_key(target)
    and target.table == name
}
