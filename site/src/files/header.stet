// A file's first row, which says how its cells are separated, what kind it is and what's ignored.
import csv
import ./rows { Kind }

const separators: List<csv.Separator> = [',', ';', '\t', '|']

// The `headings` are as they were written, and the `names` as they're compared. A quoted heading
// may have line breaks, so the header ends on `last_line`.
pub type Header {
  pub readonly separator: csv.Separator,
  headings: List<Text>,
  names: List<Text>,
  last_line: Int,
}

// The separator is the one by which the header comes nearest to a kind, so no other row has a say.
pub fn Header.of(text: Str) -> Header {
  best = separators.min_by(separator => {
    header = split(text, separator) catch _ { return Int.max_value() }
    header.missing(header.nearest_kind()).size
  })

  split(text, best else panic("there are separators"))
}

fn split(text: Str, separator: csv.Separator) -> Header {
  var reader = csv.reader(text, separator)
  _ = reader.next()
  Header {
    separator,
    headings: reader.row,
    names: reader.row.map(it => it.trim().lower_ascii().replace(" ", "_").replace("-", "_")),
    last_line: reader.line + reader.row.sum(it => it.bytes.count(byte => byte == '\n')),
  }
}

// A file that fits two kinds has neither, since an outage that's taken for a gap is never refunded.
pub fn Header.kind(self) -> Kind? {
  if @kinds_that_fit() is [kind] { kind } else { none }
}

fn Header.kinds_that_fit(self) -> List<Kind> { Kind.all.filter(kind => @missing(kind).is_empty()) }

fn Header.nearest_kind(self) -> Kind {
  Kind.all.min_by(kind => @missing(kind).size) else panic("there are kinds")
}

fn Header.missing(self, kind: Kind) -> List<Str> {
  kind.needed_columns().filter(column => not @names.has(column))
}

// Says why a header gives no kind: it fits several, or what it lacks for the one that it's most
// like.
pub fn Header.why_no_kind(self) -> Text {
  fitting = @kinds_that_fit().map(kind => kind.name)
  if fitting.size > 1 {
    return "It could be {fitting.join(" or ")}, so remove the columns that it doesn't need."
  }

  nearest = @nearest_kind()
  missing = @missing(nearest)
  if missing.size > 2 {
    return "Its first line doesn't name the columns of any of the five files."
  }

  "To load as {nearest.name}, it needs a column for {missing.join(" and ")}."
}

pub fn Header.repeated(self, kind: Kind) -> List<Str> {
  kind.used_columns().filter(column => @names.count(name => name == column) > 1)
}

// Each one is given once, as it was first written.
pub fn Header.ignored(self, kind: Kind) -> List<Text> {
  var seen = Set.of(kind.used_columns()), ignored = List<Text>()
  for i, name in @names {
    if not name.is_empty() and seen.add(name) { ignored.push(@headings[i].trim()) }
  }

  ignored
}

// Returns this header's file with its columns' names for headings. The unused ones are left blank,
// since a reader lets no other name repeat. Every row stays on its line.
pub fn Header.rewrite(self, text: Str, kind: Kind) -> Text {
  used = kind.used_columns()
  names = @names.map(name => if used.has(name) { name[..] } else { "" })
  var body = text
  for _ in 0..@last_line { body = body.cut('\n').1 else "" }

  names.join("{Char(@separator)}") + "\n".repeat(@last_line) + body
}
