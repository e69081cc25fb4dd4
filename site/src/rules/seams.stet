// Judges how natural it is to break between two words. The lists of words are English, so other
// languages go by their punctuation alone.
import unicode

pub table Seam       | cost: Int {
  sentence           | 0
  typed_line         | 1
  clause             | 3
  before_conjunction | 5
  before_preposition | 10
  plain              | 20
  tight              | 40
}

const titles = word_set("mr. mrs. ms. dr. st. prof. capt. sgt. lt. vs.")

const conjunctions = word_set(
  "and but or nor so because if when while until unless although though that which who where "
    + "whether since than what why how"
)

const prepositions = word_set(
  "in on at to for from with without into onto about after before behind between by through "
    + "under across against during like as toward towards"
)

// These lean on the word that follows, so a line shouldn't end with one.
const leaning = word_set(
  "a an the my your his its our their every each some any no of very i he she we they "
    + "i'm i'll i'd i've"
)

pub fn between(before: Str, after: Str, is_new_line: Bool) -> Seam {
  if ending_of(before) is some(seam) and (is_new_line or not is_loose_mark(after)) { return seam }
  if is_new_line { return :typed_line }

  (left, right) = (before.lower_ascii(), after.lower_ascii())
  if is_loose_mark(after) or titles.has(left) or leaning.has(left) { return :tight }
  if conjunctions.has(left) or prepositions.has(left) { return :tight }
  if conjunctions.has(right) { return :before_conjunction }
  if prepositions.has(right) { return :before_preposition }

  // A phrase's last word shouldn't be stranded at the start of a line.
  if ending_of(after) is none { :plain } else { :tight }
}

fn ending_of(word: Str) -> Seam? {
  (bare, _) = unicode.split_suffix_where(word, c => c is '"' | '\'' | '”' | '’' | '»' | ')')
  match try bare.char_list().last() {
    '.' if titles.has(word.lower_ascii()) => none
    '.' | '?' | '!' | '…' | '。' | '？' | '！' | '؟' | ']' => :sentence
    ',' | ';' | ':' | '-' | '–' | '—' | '、' | '，' | '،' => :clause
    else => none
  }
}

// Punctuation that's typed with a space before it, as it is in French.
fn is_loose_mark(word: Str) -> Bool { word is "?" | "!" | ":" | ";" | "»" | "-" | "–" | "—" }

fn word_set(words: Str) -> Set<Text> { Set.of(words.words().list().map(word => "{word}")) }

expect between("home.", "And", false) == :sentence and between("now?”", "he", false) == :sentence
expect between("Well,", "no", false) == :clause
expect between("home", "and", false) == :before_conjunction
expect between("home", "with", false) == :before_preposition
expect between("went", "home", false) == :plain and between("the", "sea", true) == :typed_line
expect between("Dr.", "Voss", false) == :tight and between("The", "sea", false) == :tight
expect between("Quoi", "?", false) == :tight
expect between("came", "back,", false) == :tight
