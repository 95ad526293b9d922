// The few styles that the screens use. No meaning rests on color alone.
import extra/tui { Run, Style }

pub fn plain(text: Str) -> Run { Run { text } }

pub fn strong(text: Str) -> Run { Run { text, style: Style { bold: true } } }

pub fn muted(text: Str) -> Run { Run { text, style: Style { dim: true } } }

pub fn good(text: Str) -> Run { Run { text, style: Style { color: :green } } }

pub fn bad(text: Str) -> Run { Run { text, style: Style { color: :red } } }

pub fn moving(text: Str) -> Run { Run { text, style: Style { color: :yellow } } }
