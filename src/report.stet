// Puts a review into words.
import printf
import unicode/wrapping
import ./advice { Step, safer_sequence }
import ./changes { Effect, TypeChange, conversion_of }
import ./lexer { Source }
import ./names { quoted }
import ./policy { Policy }
import ./review { Finding, Judged, Review }
import ./risks { Risks, operation_of }
import ./syntax { Rule }

const width = 96

pub fn render(outcome: Review, rules: Policy) -> Text {
  var lines = List<Text>()
  gaps = outcome.deployed.filter(judged => judged.verdict is :unchecked(_))
  if not gaps.is_empty() {
    lines.push("Already deployed but unchecked, so the schema may be incomplete:")
    for gap in gaps { lines.push("  " + heading(gap.source)) }
    lines.push("")
  }

  for judged in outcome.release { lines.append(statement_lines(judged, rules)) }
  lines.push(totals(outcome.release))
  lines.map(line => printf.replace_control_chars(line) + "\n").join("")
}

fn totals(release: [Judged]) -> Text {
  risky = release.count(judged => judged.verdict is :risky(_) and not judged.is_accepted())
  unchecked = release.count(judged => judged.verdict is :unchecked(_) and not judged.is_accepted())
  safe = release.count(judged => judged.verdict is :safe)
  accepted = release.count(judged => judged.is_accepted())
  statements = release.size.with_noun("statement", "statements")
  "{statements} in this release: {risky.with_commas()} risky, {unchecked.with_commas()} unchecked, "
    + "{safe.with_commas()} safe"
    + if accepted > 0 { ", {accepted.with_commas()} accepted." } else { "." }
}

fn statement_lines(judged: Judged, rules: Policy) -> List<Text> {
  // Every statement that isn't safe is named.
  claim judged.verdict is :safe or result.first() == heading(judged.source)

  details = match judged.verdict {
    :safe => return []
    :unchecked(reason) => wrap("  ", "UNCHECKED: {reason}. Review it by hand.")
    :risky(findings) => findings.flat_map(finding => finding_lines(finding, rules))
  }

  [heading(judged.source)] + sign_off_lines(judged) + details + [""]
}

fn sign_off_lines(judged: Judged) -> List<Text> {
  sign_off = judged.sign_off else return []
  if judged.is_accepted() { return wrap("  ", "ACCEPTED: {sign_off.reason}") }
  words = judged.verdict.left_out_by(sign_off).map(concern => concern.word).join(", ")
  wrap("  ", "NOT ACCEPTED: the sign-off leaves out {words}.")
}

fn heading(source: Source) -> Text {
  sql = source.sql.words().list().join(" ")
  shown = sql.first_bytes(2 * width)
  "{source.file}:{source.line}: {shown}{if shown.size < sql.size { "..." } else { "" }}"
}

fn finding_lines(finding: Finding, rules: Policy) -> List<Text> {
  effect = finding.effect
  var text = "{labels(finding.risks)}: {describe(effect)}"
  if finding.risks.blocks_writes { text += " " + describe_blocking(effect, rules) }
  var lines = wrap("  ", text)
  lines.push("  Safer:")
  for at, step in safer_sequence(effect) {
    lines.append(wrap("    {at + 1}. ", step.text + caution(step, effect, rules)))
    if step.command is some(command) { lines.push("         {command.sql};") }
  }

  lines
}

fn labels(found: Risks) -> Text {
  var words = List<Str>()
  if found.loses_data { words.push("LOSES DATA") }
  if found.blocks_writes { words.push("BLOCKS WRITES") }
  if found.breaks_code { words.push("BREAKS RUNNING CODE") }
  words.join(", ")
}

fn describe(effect: Effect) -> Text {
  table = effect.table
  match effect.change {
    :table_dropped => "It drops {table} with all its rows, and running code may still use it."
    :table_emptied => "It deletes every row of {table}."
    :table_renamed(to) => "It renames {table} to {to}, and running code knows only the old name."
    :column_added(column) => "It adds {quoted(column.name)}" + match column.fill {
      :null if column.is_not_null => ", which is required and has no default. That fails if {table} has rows, and so does an insert that leaves it out."
      :null => "."
      :generated if column.is_not_null and column.reads_nulls =>
        ", which is required, so it may refuse a null in a column that it's computed from."
      :constant(_) | :volatile(_) | :generated => ", and gives every row a value."
    }
    :column_dropped(column) => "It drops {quoted(column.name)} with all its values."
    :column_renamed(column, to) => "It renames {quoted(column.name)} to {quoted(to)}."
    :type_changed(retype) => describe_type_change(retype)
    :not_null_set(column, _) =>
      "It makes {quoted(column.name)} required, so a null there is refused."
    :index_created(name, _) => "It builds the index {quoted(name)} from every row."
    :index_dropped(index, _) =>
      "It drops the {if index.is_unique { "unique " } else { "" }}index {quoted(index.name)}."
    :constraint_added(added) => {
      required =
        added.newly_required.map(column => describe_demand(added.definition.rule, column.name))
      "It adds the constraint {quoted(added.name)}." + required.join("")
    }
    :constraint_validated(name) => "It checks every row against {quoted(name)}."
    :validated_under_lock(name) =>
      "It checks every row against {quoted(name)} while its transaction holds another step's lock."
    :constraint_dropped(name, _) => "It drops the constraint {quoted(name)}."
    :foreign_key_revalidated(name) => "It rewrites the column that {quoted(name)} refers to, so every row of {table} is checked again."
    :not_null_dropped => "It lets a column be null."
    :default_changed => "It changes a column's default."
    :required_default_dropped(column) => "It drops the default of {quoted(column.name)}, which is required, so an insert that leaves it out fails."
  }
}

fn describe_demand(rule: Rule, column: Str) -> Text {
  is_uncertain = rule is :check(condition) and not condition.required.has(column)
  " It {if is_uncertain { "may make" } else { "makes" }} {quoted(column)} required."
}

fn describe_type_change(retype: TypeChange) -> Text {
  column = retype.column
  consequence = match conversion_of(retype) {
    :relaxed if retype.is_rechecked => ", so a check or an index that uses it reads every row again"
    :relaxed | :widened => ""
    :recast => ", which code reads as another kind of value"
    :narrowed => ", which can't hold every value"
    :unknown => ", and the checker can't tell that every value survives"
  }

  "It changes {quoted(column.name)} from {column.column_type} to {retype.to}{consequence}."
}

fn describe_blocking(effect: Effect, rules: Policy) -> Text {
  size = if effect.origin is :live(name) and rules.rows.get(name) is some(rows) {
    "has a row count of {rows.with_commas()}"
  } else {
    "has no row count, so it's taken to be large"
  }

  "The operation {operation_of(effect.change).name} blocks writes, and {effect.table} {size}."
}

// The advice is for the built-in blocking table, and the user's may be stricter.
fn caution(step: Step, effect: Effect, rules: Policy) -> Str {
  blocks_too = step.command is some(command)
    and rules.blocks(command.operation)
    and effect.origin is :live(name)
    and rules.is_large(name)
  if blocks_too {
    " By your table this blocks too, so use a maintenance window."
  } else {
    ""
  }
}

// Lines after the first are indented as far as the prefix.
fn wrap(prefix: Str, text: Str) -> List<Text> {
  var lines = wrapping.at_spaces(text, F64(width - prefix.size), word => F64(word.char_count()))
  for at, edit line in lines {
    line.insert(0, if at == 0 { prefix } else { " ".repeat(prefix.size) })
  }

  lines
}
