// Which names are the same. There are three levels, strictest first, and names that match at one
// level match at the later ones too. What's typed today goes by the loosest. The other two are for
// older plans and files, which may hold two advertisers whose names match loosely.
import unicode

// 1. Strictly: they differ only in case, or in the space around them.
//
// No plan has two such names, since a Plan's claims go by this key. A looser one there would refuse
// plans that have already been exported. The key is never none, and is optional so that a type's
// claim can use it (stet doc PROVE-MORE.grows).
pub fn strict_key(name: Str) -> Text? { unicode.name_key(name) }

pub fn match_strictly(name: Str, typed: Str) -> Bool {
  trimmed = unicode.trim(typed)
  name == trimmed or strict_key(name) == strict_key(trimmed)
}

// 2. Visibly: they may also differ in what a page doesn't draw, which is invisible characters, and
// the second of two spaces.
//
// This tells apart two names that match only loosely. So where a plan has both "Daily Grind" and
// "DailyGrind", typing "Daily  Grind" means the first, and mending the plan leaves both as they
// are. It also keeps "The center" for the center, where a plan has an advertiser "TheCenter".
fn visible_key(name: Str) -> Text? {
  var drawn = ""
  for char in name.chars {
    if not unicode.is_default_ignorable(char) { drawn.push_char(char) }
  }

  strict_key(unicode.words(drawn).join(" "))
}

pub fn match_visibly(name: Str, typed: Str) -> Bool {
  match_strictly(name, typed) or visible_key(name) == visible_key(typed)
}

// 3. Loosely: they may also differ in any spaces, and in straight or curly apostrophes.
//
// This is the rule that the manager knows. It stops a slip in typing from making a second
// advertiser, who'd have none of the first one's rivals.
fn loose_key(name: Str) -> Text? {
  var bare = ""
  for char in unicode.words(name).join("").chars {
    if unicode.is_default_ignorable(char) { continue }
    bare.push_char(if char is '‘' | '’' { '\'' } else { char })
  }

  strict_key(bare)
}

pub fn match_loosely(name: Str, typed: Str) -> Bool {
  match_visibly(name, typed) or loose_key(name) == loose_key(typed)
}

// A name or a title is blank at the first two levels, for the same reasons. No plan has one that's
// strictly blank, and the forms refuse one that's visibly so.
pub fn is_strictly_blank(text: Str) -> Bool { unicode.trim(text).is_empty() }

pub fn is_visibly_blank(text: Str) -> Bool {
  is_strictly_blank(text) or visible_key(text) == visible_key("")
}
