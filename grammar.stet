// What unit text means, for claims to use. None of this runs, and it shares no code with the
// parser, so that a slip in one can't hide in the other.

pub spec type Kind = space | times | slash | open | close | caret | raised | symbol

pub spec fn kind_of(c: Char) -> Kind {
  match c {
    '\t'..='\r' | ' ' | '\u{85}' | '\u{a0}' | '\u{1680}' | '\u{2000}'..='\u{200a}' => :space
    '\u{2028}' | '\u{2029}' | '\u{202f}' | '\u{205f}' | '\u{3000}' => :space
    '·' | '⋅' | '∙' | '×' | '*' => :times
    '/' => :slash
    '(' => :open
    ')' => :close
    '^' => :caret
    '⁺' | '⁻' | '⁰' | '¹' | '²' | '³' | '⁴'..='⁹' => :raised
    else => :symbol
  }
}

pub spec fn is_symbol(text: Str) -> Bool {
  text.size > 0 and every c in text.chars { kind_of(c) is :symbol }
}
