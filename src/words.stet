// Reads one line of a plan, a word at a time.
import unicode
import ./plans { Refusal }

pub type Words { pub readonly line: Int, rest: Str, is_title: Bool = false }

pub fn Words.new(line: Int, text: Str) -> Words { Words { line, rest: unicode.trim(text) } }

pub fn Words.refusal(self, message: Str) -> Refusal { Refusal { line: @line, message } }

// Says that the next word should have been something else.
pub fn Words.expected(self, wanted: Str) -> Refusal {
  found = if @is_at_end() { "the line ends" } else { "found `{@peek()}`" }
  @refusal("expected {wanted}, but {found}")
}

// A # at the start of a word begins a comment, unless it's a number in a title, as in Flat #2.
pub fn Words.is_at_end(self) -> Bool {
  after = @rest.strip_prefix("#") else return @rest.is_empty()
  not (@is_title and after.chars.first() is some(char) and unicode.is_digit(char))
}

pub fn Words.begin_title(edit self) { @is_title = true }

pub fn Words.peek(self) -> Text {
  if @is_at_end() { return "" }
  unicode.split_prefix_where(@rest, char => not char.is_space()).0
}

pub fn Words.next(edit self, wanted: Str) -> Text {
  if @is_at_end() { fail @expected(wanted) }
  word = @peek()
  @skip(word.size)
  word
}

fn Words.skip(edit self, bytes: Size) { @rest = unicode.trim(@rest[bytes..]) }

// Passes over a keyword if it comes next, in any case.
pub fn Words.accept(edit self, keyword: Str) -> Bool {
  is_next = @peek().equals_no_case_ascii(keyword)
  if is_next { @skip(keyword.size) }
  is_next
}

pub fn Words.demand(edit self, keyword: Str) {
  if not @accept(keyword) { fail @expected("`{keyword}`") }
}

// A name is one word, or anything in double quotes.
pub fn Words.name(edit self) -> Text {
  name = if @rest.starts_with("\"") { @quoted() } else { @next("a name") }
  if name.is_empty() { fail @refusal("a name can't be blank") }
  if name.chars.any(char => char.is_unsafe_to_print() or char is '\u{fffe}' | '\u{ffff}') {
    fail @refusal("a name can't have control characters")
  }

  name
}

fn Words.quoted(edit self) -> Text {
  (inside, some(_)) = @rest[1..].cut('"') else fail @refusal("a name's closing quote is missing")
  name = unicode.words(inside).join(" ")
  @skip(inside.size + 2)
  name
}
