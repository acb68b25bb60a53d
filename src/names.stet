// The names of tables, columns and indexes, and how SQL spells them.

// PostgreSQL cuts a longer name to this size.
pub const max_name_bytes = 63

// The name of a table or an index. `space` is what PostgreSQL calls its schema.
pub data Name { space: Text = "public", local: Text }

pub Name is Shown {
  fn text(self) -> Text {
    if @space == "public" { quoted(@local) } else { "{quoted(@space)}.{quoted(@local)}" }
  }
}

const reserved: Set<Text> = word_set("""
  all and any array as asc both case cast check collate column concurrently constraint create
  current_date current_time current_timestamp current_user default deferrable desc distinct do
  else end except false fetch for foreign from grant group having ilike in initially intersect
  into is join leading like limit localtime localtimestamp not null offset on only or order
  primary references returning select session_user some table then to trailing true union unique
  user using when where window with
  """)

fn word_set(text: Str) -> Set<Text> {
  var words = Set<Text>()
  for word in text.words() { words.add(word) }
  words
}

pub fn is_reserved(word: Str) -> Bool { reserved.has(word) }

// Puts a name in quotes if SQL needs them.
pub fn quoted(name: Str) -> Text {
  is_plain = name.bytes.all(byte => byte is 'a'..='z' | '0'..='9' | '_')
    and name.get(0) is some(first)
    and not first.is_digit()
  if is_plain and not is_reserved(name) { name } else { `"` + name.replace(`"`, `""`) + `"` }
}

pub fn quoted_list(columns: [Text]) -> Text { "({columns.map(name => quoted(name)).join(", ")})" }

// The name that PostgreSQL makes up for an index or a constraint, such as users_email_key.
pub fn generate(table: Str, columns: [Text], suffix: Str, is_taken: fn(Str) -> Bool) -> Text {
  var name = join_to_fit(table, columns.join("_"), suffix), attempt = 0
  while is_taken(name) {
    attempt += 1
    name = join_to_fit(table, columns.join("_"), "{suffix}{attempt}")
  }

  name
}

// Tells the repeats among an index's keys apart, as in lower, lower1 and lower2.
pub fn number_repeats(labels: [Text]) -> List<Text> {
  var numbered = Set<Text>()
  for label in labels {
    var free: Text = label, attempt = 0
    while numbered.has(free) {
      attempt += 1
      free = "{label}{attempt}"
    }

    numbered.add(free)
  }

  numbered.keys()
}

fn join_to_fit(table: Str, columns: Str, suffix: Str) -> Text {
  var first: Text = table, second: Text = columns
  room = max_name_bytes - suffix.size - if columns.is_empty() { 1 } else { 2 }
  while first.size + second.size > room {
    _ = if first.size > second.size { first.pop() } else { second.pop() }
  }

  if columns.is_empty() { "{first}_{suffix}" } else { "{first}_{second}_{suffix}" }
}

expect generate("t", ["a", "b"], "idx", name => name == "t_a_b_idx") == "t_a_b_idx1"
expect generate("t".repeat(60), ["a"], "key", _ => false) == "t".repeat(57) + "_a_key"
expect quoted("user_id") == "user_id"
expect quoted("order") == `"order"`
expect quoted("2fa") == `"2fa"`
expect "{Name { space: "billing", local: `My"Table` }}" == `billing."My""Table"`
