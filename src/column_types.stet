// Column types, and what changing from one to another does to the values.
import ./tokens { Tokens, Unparsed }

// `digits` is how many the largest value has.
pub table IntegerType | digits: Int {
  smallint            | 5
  integer             | 10
  bigint              | 19
}

// How many digits a numeric keeps on each side of its point.
pub data Digits { whole: u32, places: u32 }

// Where a limit is none, there's no limit.
pub type ColumnType =
  | integer(IntegerType)
  | numeric(Digits?)
  | real
  | double
  | text(u32?)
  | text_array(is_varchar: Bool)  // An array holds its element's type, so the two differ here.
  | other(Text)  // The checker knows nothing of this type's values, only how it's spelled.

pub ColumnType is Shown {
  fn text(self) -> Text {
    match self {
      :integer(kind) => "{kind.name}"
      :numeric(some(digits)) => "numeric({Int(digits.whole) + digits.places},{digits.places})"
      :numeric(none) => "numeric"
      :real => "real"
      :double => "double precision"
      :text(some(limit)) => "varchar({limit})"
      :text(none) => "text"
      :text_array(is_varchar) => if is_varchar { "varchar[]" } else { "text[]" }
      :other(spelling) => spelling
    }
  }
}

pub table Conversion | keeps_values: Bool {
  relaxed            | true  // The same type, with the same limit or a looser one. Rows stay as they are.
  widened            | true  // Every value fits, but is stored differently.
  recast             | true  // Every value fits, but code reads it back as another kind of value.
  narrowed           | false  // Some values don't fit.
  unknown            | false
}

pub fn conversion(before: ColumnType, after: ColumnType) -> Conversion {
  // A change that's said to keep the values has room for every one of them.
  claim if result.keeps_values { has_room_for(after, before) }

  claim if before == after { result is :relaxed }

  // A change that's said to leave the rows alone doesn't alter how a value is stored.
  claim if result is :relaxed { is_stored_alike(before, after) }

  match (before, after) {
    (:integer(a), :integer(b)) if a == b => :relaxed
    (:integer(a), :integer(b)) => if a.digits < b.digits { :widened } else { :narrowed }
    (:integer(a), :numeric(some(b))) => if a.digits <= b.whole { :recast } else { :narrowed }
    (:integer(_), :numeric(none)) | (:integer(_), :text(none)) => :recast
    (:numeric(some(a)), :numeric(some(b)))
      if a.whole <= b.whole and a.places <= b.places => if a.places == b.places {
        :relaxed
      } else {
        :widened
      }
    (:text(some(a)), :text(some(b))) if a <= b => :relaxed
    (:numeric(_), :numeric(none)) | (:text(_), :text(none)) => :relaxed
    (:numeric(_), :numeric(_)) | (:numeric(_), :integer(_)) | (:text(_), :text(_)) => :narrowed
    (:text_array(a), :text_array(b)) if a != b => :widened
    (:real, :double) => :widened
    (:double, :real) => :narrowed
    else => if before == after { :relaxed } else { :unknown }
  }
}

// A limit on length or on whole digits isn't part of a stored value, but a numeric's places are.
spec fn is_stored_alike(before: ColumnType, after: ColumnType) -> Bool {
  match (before, after) {
    (:text(_), :text(_)) | (:numeric(_), :numeric(none)) => true
    (:numeric(some(a)), :numeric(some(b))) => a.places == b.places
    else => before == after
  }
}

// A stored value, by what decides which types have room for it.
type Value =
  | whole(Int)
  | decimal(Digits)
  | float(needs_double: Bool)
  | characters(count: Size)
  | strings
  | opaque(type_name: Text)

pub spec fn has_room_for(after: ColumnType, before: ColumnType) -> Bool {
  every value: Value {
    if holds(before, value) { holds(after, value) }
  }
}

spec fn holds(column_type: ColumnType, value: Value) -> Bool {
  match (column_type, value) {
    (:integer(:smallint), :whole(n)) => -32_768 <= n <= 32_767
    (:integer(:integer), :whole(n)) => -2_147_483_648 <= n <= 2_147_483_647
    (:integer(:bigint), :whole(_)) | (:numeric(none), :whole(_)) | (:text(none), :whole(_)) => true
    (:numeric(some(room)), :whole(n)) => fits_digits(max(n, -n), room.whole)
    (:numeric(some(room)), :decimal(used)) =>
      used.whole <= room.whole and used.places <= room.places
    (:numeric(none), :decimal(_)) | (:double, :float(_)) | (:text(none), :characters(_)) => true
    (:real, :float(needs_double)) => not needs_double
    (:text(some(limit)), :characters(count)) => count <= limit
    (:text_array(_), :strings) => true
    (:other(name), :opaque(type_name)) => name == type_name
    else => false
  }
}

const powers_of_ten: List<Int> = List.filled_by(19, exponent => 10.pow(exponent))

// No 64-bit number has more than 19 digits.
spec fn fits_digits(magnitude: Int, digits: u32) -> Bool {
  digits >= 19 or magnitude < powers_of_ten[digits]
}

pub fn parse_type(edit tokens: Tokens) -> ColumnType { parse_named_type(edit tokens).0 }

// Also returns the name that PostgreSQL's catalog has for the type.
pub fn parse_named_type(edit tokens: Tokens) -> (ColumnType, Text) {
  // These keywords stand for char(1) and bit(1). In quotes they name other types.
  needs_quotes = tokens.is_at(`"char"`) or tokens.is_at(`"bit"`)
  written = tokens.name()
  var name = if needs_quotes and written.space == "public" {
    "\"{written.local}\""
  } else {
    "{written}"
  }

  for word in ["precision", "varying"] {
    if tokens.eat(word) { name += " {word}" }
  }

  var sizes = List<u32>()
  if tokens.eat("(") {
    sizes.push(tokens.small_number())
    if tokens.eat(",") { sizes.push(tokens.small_number()) }
    tokens.need(")")
  }

  if name is "time" | "timestamp" {
    if tokens.eat("with time zone") { name += "tz" } else { tokens.skip("without time zone") }
  }

  base = named_type(name, sizes)
  column_type = if tokens.eat("[ ]") { array_of(base, usual_name(name)) } else { base }
  (column_type, catalog_name(usual_name(name)) else written.local)
}

fn array_of(element: ColumnType, usual: Str) -> ColumnType {
  if element is :text(none) { :text_array(usual == "varchar") } else { :other("{element}[]") }
}

fn named_type(name: Str, sizes: [u32]) -> ColumnType {
  usual = usual_name(name)
  if IntegerType.from_name(usual) is some(kind) and sizes.is_empty() { return :integer(kind) }
  match (usual, sizes) {
    ("real", []) => :real
    ("double precision", []) => :double
    ("text", []) | ("varchar", []) => :text(none)
    ("varchar", [limit]) => :text(limit)
    ("numeric", []) => :numeric(none)
    ("numeric", [whole]) => :numeric(Digits { whole, places: 0 })
    ("numeric", [total, places]) if places <= total =>
      :numeric(Digits { whole: total - places, places })
    (_, []) => :other(usual)
    else => :other("{usual}({sizes.map(size => "{size}").join(",")})")
  }
}

fn usual_name(name: Str) -> Str {
  match name {
    "int2" => "smallint"
    "int" | "int4" => "integer"
    "int8" => "bigint"
    "decimal" => "numeric"
    "float4" => "real"
    "float" | "float8" => "double precision"
    "character varying" | "char varying" => "varchar"
    "character" => "char"
    "bool" => "boolean"
    else => name
  }
}

// Returns none for a type whose name there is as it's written.
fn catalog_name(usual: Str) -> Str? {
  match usual {
    "smallint" => "int2"
    "integer" => "int4"
    "bigint" => "int8"
    "real" => "float4"
    "double precision" => "float8"
    "char" => "bpchar"
    "boolean" => "bool"
    "numeric" | "varchar" | "timetz" | "timestamptz" => usual
    else => none
  }
}
