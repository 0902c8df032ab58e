// Why a dump is refused, and which of its mistakes is the one that's reported.

// Either kind refuses the dump. A slip can be read, but not as its author meant, as in `alt=''`.
pub type Severity = syntax_error | slip

pub data Mistake { line: Int, message: Text, severity: Severity = :syntax_error }

// Fails with a dump's first syntax error, or else with its first slip.
pub type Mistakes { pub readonly first_slip: Mistake? = none }

pub fn Mistakes.new() -> Mistakes { Mistakes {} }

// A slip has to wait for `finish`, since a syntax error may still follow it.
pub fn Mistakes.add(edit self, take mistake: Mistake) {
  if mistake.severity == :syntax_error { fail mistake }
  if @first_slip is none { @first_slip = mistake }
}

pub fn Mistakes.finish(take self) {
  if take @first_slip is some(slip) { fail slip }
}
