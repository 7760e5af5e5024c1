// Splits what the player types into words that can be compared.

// Whether the line has a control character, a stray one from outside ASCII, or a minus before a
// digit. Splitting would drop those, and leave words that the player didn't mean.
pub fn is_garbled(line: Str) -> Bool {
  var follows_minus = false
  for key in line.chars {
    if not is_plain(key) or (follows_minus and key is '0'..='9') { return true }
    follows_minus = key == '-'
  }

  false
}

fn is_plain(key: Char) -> Bool {
  key is ' '..='~' | '\t' | '\r' | '‘' | '’' | '“' | '”' | '–' | '—' | '…'
}

// Lower case, without punctuation. A time such as 04:12 stays in one piece.
pub fn split(text: Str) -> List<Text> {
  var words = List<Text>(), word = ""
  for byte in "{text.lower_ascii()} ".bytes {
    is_in_time = byte == ':' and word.size > 0 and word.bytes.all(each => each.is_digit())
    if byte.is_letter() or byte.is_digit() or is_in_time {
      word.push(byte)
    } else if not word.is_empty() {
      words.push(replace(edit word, ""))
    }
  }

  words
}

// Puts a space on each side of every word, so that a search for " a phrase " finds whole words.
pub fn spaced(words: [Text]) -> Text { " {words.join(" ")} " }

// Pronouns are here since a player may repeat "I opened lock four" as "you opened lock four".
const fillers = split("a an the that about is are it i me my you your")

// The words that tell one statement from another, with plurals made singular.
pub fn keywords(words: [Text]) -> List<Text> {
  words.filter(word => not fillers.has(word)).map(word => copy word.trim_suffix("s"))
}

// Whether a phrase that's made of the statement's words could mean something else. A lone word only
// names a statement, so it's never a misquote.
pub fn misquotes(phrase: [Text], statement: Str) -> Bool {
  if is_lone_word(phrase) { return false }

  whole = keywords(split(statement))
  if is_strict(whole) {
    not is_in_full(phrase, whole)
  } else {
    not keeps_denials(phrase, statement)
  }
}

// "Won't" is one word to the player, though split cuts it in two at the apostrophe.
fn is_lone_word(phrase: [Text]) -> Bool { phrase is [_] | ["the", _] | ["won", "t"] }

// A strict statement has to be said in full, since a part can mean something else.
fn is_strict(whole: [Text]) -> Bool { whole.any(word => word is "if" | "until" | "never") }

// Whether the phrase has just these keywords, in order. "You are" may stand for "I am".
fn is_in_full(phrase: [Text], whole: [Text]) -> Bool {
  if keywords(phrase) == whole { return true }

  var said = List<Text>()
  for at, word in phrase {
    is_for_am = whole.get(said.size) == "am" and phrase[..at + 1] is [.., "you", "are"]
    if is_for_am { said.push("am") } else { said.append(keywords([word])) }
  }

  said == whole
}

// Each of these denies the rest of its sentence. The "t" is from "n't".
const denials = split("nobody t gone")

// Whether the phrase neither drops nor moves a denial. "I called" drops that of "Nobody has ever
// called".
fn keeps_denials(phrase: [Text], statement: Str) -> Bool {
  said = keywords(phrase)
  for sentence in statement.split('.') {
    original = keywords(split(sentence))
    for at, word in original {
      if denials.has(word) and not keeps_denial(said, word, original[at + 1..]) { return false }
    }
  }

  true
}

// Whether none of the denied words is said ahead of the denial, and no other word comes next.
fn keeps_denial(said: [Text], denial: Text, denied: [Text]) -> Bool {
  at = said.find(denial) else said.size
  if said[..at].any(word => denied.has(word)) { return false }

  next = said.get(at + 1) else return true
  denied.has(next)
}

expect split("At 04:12, I opened: lock-four!") == ["at", "04:12", "i", "opened", "lock", "four"]
expect keywords(split("your empty cabins")) == ["empty", "cabin"]
