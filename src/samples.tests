// Procedures for the tests.
import ./language
import ./procedure { Procedure }

// The start is `s`, and the other events are `a` to `d`. The statements begin on line 3.
pub fn source_with(statements: [Str]) -> Text { "start s\nevent a b c d\n{statements.join("\n")}" }

pub fn parsed(source: Str) -> Procedure {
  language.parse(source) catch e { panic("{e}") }
}

pub fn procedure_with(statements: [Str]) -> Procedure { parsed(source_with(statements)) }
