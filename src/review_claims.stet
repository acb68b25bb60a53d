// The terms of the claims about a review.
part of review

spec fn accounts_for(judged: [Judged], sources: [Source]) -> Bool {
  judged.size == sources.size and every at, source in sources {
    judged[at].source == source
      and (parse_source(source) is :parsed(_) or judged[at].verdict is :unchecked(_))
  }
}

spec fn is_named(sign_off: SignOff?, concern: Concern) -> Bool {
  sign_off is some(given) and given.concerns.has(concern)
}

// Says that the verdict is safe, or that there's a sign-off which names all that's wrong.
spec fn names_all(sign_off: SignOff?, verdict: Verdict) -> Bool {
  match verdict {
    :safe => true
    :unchecked(_) => is_named(sign_off, :unchecked)
    :risky(findings) => sign_off is not none and every finding in findings {
      (not finding.risks.loses_data or is_named(sign_off, :loses_data))
        and (not finding.risks.blocks_writes or is_named(sign_off, :blocks_writes))
        and (not finding.risks.breaks_code or is_named(sign_off, :breaks_code))
    }
  }
}

spec fn may_accept_loss(judged: Judged) -> Bool {
  judged.is_accepted()
    and (is_named(judged.sign_off, :loses_data)
      or is_named(judged.sign_off, :breaks_code)
      or is_named(judged.sign_off, :unchecked))
}

spec fn at_most_blocks(verdict: Verdict) -> Bool {
  :risky(findings) = verdict else return verdict is :safe
  every finding in findings {
    not finding.risks.loses_data and not finding.risks.breaks_code
  }
}

spec fn keeps_tables_at(start: Schema, sources: [Source], rules: Policy, at: Int) -> Bool {
  0 <= at < sources.size
    and keeps_tables(left_by(start, sources[..at], rules), left_by(start, sources[..at + 1], rules))
}

spec fn is_judged_from(start: Schema, sources: [Source], rules: Policy, judged: [Judged]) -> Bool {
  judged.size == sources.size and every at, source in sources {
    judged[at].verdict == step(left_by(start, sources[..at], rules), source, rules).1
  }
}

spec fn spares_new_tables(
  start: Schema,
  sources: [Source],
  rules: Policy,
  judged: [Judged],
) -> Bool {
  judged.size == sources.size and every at, source in sources {
    is_spared(left_by(start, sources[..at], rules), source, judged[at].verdict)
  }
}

spec fn is_spared(model: Schema, source: Source, verdict: Verdict) -> Bool {
  if parse_source(source) is :parsed(statement) and model.is_all_new(statement) {
    :risky(findings) = verdict else return true
    every finding in findings { model.is_revalidation(statement, finding.effect) }
  } else {
    true
  }
}

spec fn warns_of_harm(start: Schema, sources: [Source], rules: Policy, judged: [Judged]) -> Bool {
  judged.size == sources.size and every at, source in sources {
    is_warned(left_by(start, sources[..at], rules), source, rules, judged[at].verdict)
  }
}

spec fn is_warned(model: Schema, source: Source, rules: Policy, verdict: Verdict) -> Bool {
  :parsed(statement) = parse_source(source) else return verdict is :unchecked(_)
  verdict is not :safe or not needs_warning(model, statement, rules)
}

spec fn passes_safe_forms(
  start: Schema,
  sources: [Source],
  rules: Policy,
  judged: [Judged],
) -> Bool {
  judged.size == sources.size and every at, source in sources {
    is_safe_if_form_fits(left_by(start, sources[..at], rules), source, judged[at].verdict)
  }
}

spec fn is_safe_if_form_fits(model: Schema, source: Source, verdict: Verdict) -> Bool {
  :parsed(:safe_form(form)) = parse_source(source) else return true
  if model.fits(form) { verdict is :safe } else { verdict is :unchecked(_) }
}

spec fn stays_new(start: Schema, sources: [Source], rules: Policy, name: Name) -> Bool {
  every at in 0..=sources.size { left_by(start, sources[..at], rules).origin_of(name) is :new }
}

spec fn never_renames_to(sources: [Source], name: Name) -> Bool {
  every source in sources { former_name(source, name) == name }
}

spec fn former_name(source: Source, name: Name) -> Name {
  if parse_source(source) is :parsed(:rename_table(from, to)) and to == name { from } else { name }
}

spec fn at_release(deployed: [Source], rules: Policy) -> Schema {
  released(left_by(Schema(), deployed, rules), rules)
}

// `begin_release` in a form that claims can call.
fn released(deployed: Schema, rules: Policy) -> Schema {
  var model = deployed
  model.begin_release(rules.rows.keys())
  model
}

spec fn left_by(start: Schema, sources: [Source], rules: Policy) -> Schema {
  last = sources.last() else return start
  step(left_by(start, sources[..sources.size - 1], rules), last, rules).0
}

// `judge` in a form that claims can call.
fn step(start: Schema, source: Source, rules: Policy) -> (Schema, Verdict) {
  var model = start
  verdict = judge(edit model, source, rules)
  (model, verdict)
}

spec fn is_outcome(
  before: Schema,
  source: Source,
  rules: Policy,
  after: Schema,
  verdict: Verdict,
) -> Bool {
  (changed, effects) = applied(before, source) else return verdict is :unchecked(_)
  identical(after, changed) and is_verdict_on(effects, rules, verdict)
}

// `begin_statement` in a form that claims can call.
fn met_by(source: Source, start: Schema) -> Schema {
  var model = start
  model.begin_statement(source)
  model
}

// Any risky effect makes its statement risky, and is one of its findings. Nothing else does.
spec fn is_verdict_on(effects: [Effect], rules: Policy, verdict: Verdict) -> Bool {
  match verdict {
    :unchecked(_) => false
    :safe => every effect in effects { assess(effect, rules) == Risks {} }
    :risky(findings) => not findings.is_empty()
      and (every effect in effects {
        assess(effect, rules) == Risks {} or any finding in findings { finding.effect == effect }
      })
      and every finding in findings {
        effects.has(finding.effect)
          and finding.risks == assess(finding.effect, rules)
          and finding.risks != Risks {}
      }
  }
}

// What a statement does, for claims. It's none if the statement can't be parsed, or doesn't fit.
fn applied(start: Schema, source: Source) -> (Schema, List<Effect>)? {
  :parsed(statement) = parse_source(source) else return none
  var model = start
  effects = model.apply(statement) catch _ { return none }
  (model, effects)
}
