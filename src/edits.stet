// Edits and rows as lines of text, with tabs between their fields.
import ./page { Key, Row }

pub type Edit = put(Row) | delete(Key)

pub type Invalid = bad_key | bad_value | bad_line(number: Size)

Invalid is Shown {
  fn text(self) -> LogLine {
    match self {
      :bad_key => "a key can't hold a tab or a newline"
      :bad_value => "a value can't hold a newline"
      :bad_line(number) => "line {number} isn't put<TAB>KEY<TAB>VALUE or delete<TAB>KEY"
    }
  }
}

// Refuses a row whose line couldn't be read back.
pub fn put(key: [u8], value: [u8]) -> Edit {
  if key.has('\t') or key.has('\n') { fail Invalid.bad_key }
  if value.has('\n') { fail Invalid.bad_value }
  :put(Row { key, value })
}

pub fn row_line(row: Row) -> List<u8> { concat([row.key, "\t", row.value, "\n"]) }

pub fn parse(input: [u8]) -> List<Edit> {
  var edits = List<Edit>(), number = 0
  for line in input.split('\n') {
    number += 1
    if not line.is_empty() {
      edits.push(parse_line(line) else fail Invalid.bad_line(number))
    }
  }

  edits
}

fn parse_line(line: [u8]) -> Edit? {
  if line.strip_prefix("delete\t") is some(key) and not key.has('\t') { return :delete(key) }

  (key, value) = (try line.strip_prefix("put\t")).cut('\t')
  :put(Row { key, value: try value })
}

expect parse("put\ta\tb\tc\r\n\ndelete\ta") == [put("a", "b\tc\r"), :delete(['a'])]
expect parse("put\ta\t\nput\ta") fails :bad_line(2)
expect parse("delete\ta\tb") fails :bad_line(1)
