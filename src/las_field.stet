// One line of a LAS header. Only `read` takes a line apart, and the rest works from its parts.
import ./config { DepthUnit }
import ./input { at_line }

// A line has the form `NAME.UNIT  VALUE : DESCRIPTION`. By the standard, a value runs to the last
// colon, as in `WELL. Tern 7: ST2 : Well`. But people also put colons in a description, as in
// `STEP. 2 : once in FT : now metric`, so what a line says about depth goes by the first colon.
pub data Field {
  name: Str,              // before the first dot
  unit: Str,              // from that dot to the first space, or else to the last colon
  value: Str,             // from the unit to the last colon
  description: Str,       // after the last colon
  short_value: Str,       // the value, up to any colon in it
  long_description: Str,  // all that's after the first colon
  first_word: Str,        // up to a space or a colon, whether or not there's a dot in it
}

const word_ends = ascii_set(" \t:")

// Returns none if the line has no dot.
pub fn read(line: Str) -> Field? {
  (name, some(after_dot)) = line.cut('.') else return none
  (before_colon, description) = after_dot.cut_last(':')
  unit_size = before_colon.bytes.find_where(byte => byte.is_space()) else before_colon.size
  value = before_colon[unit_size..].trim()
  Field {
    name: name.trim(),
    unit: before_colon[..unit_size],
    value,
    description: (description else "").trim(),
    short_value: value.cut(':').0.trim(),
    long_description: (after_dot.cut(':').1 else "").trim(),
    first_word: line.trim_start().cut_in(word_ends).0,
  }
}

// With no unit at the dot, one may have strayed into the value, as in `STRT. FT 100 :`.
pub fn Field.depth_units(self) -> List<Text> {
  if not @unit.is_empty() { return [@unit] }
  @short_value.words()
    .filter(word => DepthUnit.all.any(unit => unit.is_spelled(word)))
    .map(word => Text(word))
}

// The number on a STRT or STOP line, which may have a stray unit beside it.
pub fn Field.depth(self) -> F64? {
  if not @unit.is_empty() or @depth_units().is_empty() { return @value.to_float() }
  [number] = @short_value.words().filter_map(word => word.to_float()) else return none
  number
}

pub fn Field.is_described_as_vertical(self) -> Bool {
  description = @long_description.lower_ascii()
  description.contains("tvd") or description.contains("vertical depth")
}

// The number on a NULL line, which is none if that's blank.
pub fn Field.null_value(self, line: Int) -> F64? {
  if @value.is_empty() and @description.to_float() is not none {
    fail at_line(line, "NULL is blank, and its number is after the colon")
  }

  // In `NULL.9999 :`, the value has run into the unit's place, and only seems to be blank.
  if input.is_missing(@value) and @unit.to_float() is none { return none }
  input.read_number(@value, "NULL", line)
}

// Whether `rest` goes on with a name, as in STEP2, STOP_DATE or STRT-X, but not in NULL9999.25.
fn continues_name(rest: Str) -> Bool {
  if rest.to_float() is not none and rest.trim_suffix(".").has('.') { return false }
  match rest.bytes {
    ['-', next, ..] => next.is_letter()
    [next, ..] => next.is_letter() or next.is_digit() or next == '_'
    [] => false
  }
}

// Without the dot after one of these names, a later dot would make the line seem to have another.
pub fn Field.check_dot(self, line: Int) {
  word = @first_word.upper_ascii()
  for name in ["NULL", "STRT", "STOP", "STEP"] {
    rest = word.strip_prefix(name) else continue
    if not @name.equals_no_case_ascii(name) and not continues_name(rest) {
      fail at_line(line, "expected a dot after {name}")
    }
  }
}
