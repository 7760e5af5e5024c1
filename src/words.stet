// Splits what the player types into words that can be compared.

// Whether the line has a control character, a stray one from outside ASCII, or a minus before a
// digit. Splitting would drop those, and leave words that the player didn't mean.
pub fn is_garbled(line: Str) -> Bool {
  var follows_minus = false
  for key in line.chars {
    if not is_plain(key) or (follows_minus and key is '0'..='9') { return true }
    follows_minus = key == '-'
  }

  false
}

fn is_plain(key: Char) -> Bool {
  key is ' '..='~' | '\t' | '\r' | '‘' | '’' | '“' | '”' | '–' | '—' | '…'
}

// Lower case, without punctuation. A time such as 04:12 stays in one piece.
pub fn split(text: Str) -> List<Text> {
  var words = List<Text>(), word = ""
  for byte in "{text.lower_ascii()} ".bytes {
    is_in_time = byte == ':' and word.size > 0 and word.bytes.all(each => each.is_digit())
    if byte.is_letter() or byte.is_digit() or is_in_time {
      word.push(byte)
    } else if not word.is_empty() {
      words.push(replace(edit word, ""))
    }
  }

  words
}

// Puts a space on each side of every word, so that a search for " a phrase " finds whole words.
pub fn spaced(words: [Text]) -> Text { " {words.join(" ")} " }

// Pronouns are here since a player may repeat "I opened lock four" as "you opened lock four".
const fillers = split("a an the that about is are it i me my you your")

// The words that tell one statement from another, with plurals made singular.
pub fn keywords(words: [Text]) -> List<Text> {
  words.filter(word => not fillers.has(word)).map(word => copy word.trim_suffix("s"))
}

// Each of these denies the rest of its sentence, or makes it a condition. The "t" is from "n't".
const qualifiers = split("nobody never t gone if until")

// Whether a phrase that's made of the statement's words says something else, by dropping or moving
// a qualifier, as "I called" does with "Nobody has ever called". A lone word only names a
// statement.
pub fn misquotes(phrase: [Text], statement: Str) -> Bool {
  if phrase is [_] | ["the", _] { return false }

  said = keywords(phrase)
  for sentence in statement.split('.') {
    original = keywords(split(sentence))
    for at, word in original {
      if qualifiers.has(word) and not keeps_qualifier(said, word, original[at + 1..]) {
        return true
      }
    }
  }

  false
}

// Whether none of the qualified words is said ahead of the qualifier, and no other word comes next.
fn keeps_qualifier(said: [Text], qualifier: Text, qualified: [Text]) -> Bool {
  at = said.find(qualifier) else said.size
  if said[..at].any(word => qualified.has(word)) { return false }

  next = said.get(at + 1) else return true
  qualified.has(next)
}

expect split("At 04:12, I opened: lock-four!") == ["at", "04:12", "i", "opened", "lock", "four"]
expect keywords(split("your empty cabins")) == ["empty", "cabin"]
