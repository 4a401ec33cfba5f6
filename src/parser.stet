// Reads a program in one pass, so each name has to be declared before it's used. This part keeps
// track of the names.
part parser_expressions

import scan
import ./expression { Comparison, Expr, Memory, Operator, Reference, Slots, Variable }
import ./tokens { Token, Tokens }

const max_nesting = 100

const keywords = """
  and assert broadcast condition const down else enter false finally if loop me monitor not or
  repeat semaphore signal thread true up var wait while
  """

type Meaning = constant(Int) | variable(expression.Storage, Slots)

type Parser { tokens: Tokens, names: Map<Text, Meaning> = Map() }

fn is_name(token: Token) -> Bool { token.kind == :word and not keywords.words().has(token.text) }

// Consumes a name that has been declared, and returns what it means.
fn Parser.known_name(edit self, what: Str) -> Meaning {
  token = @tokens.peek()
  if not is_name(token) { fail @tokens.expected(what) }
  _ = @tokens.next()
  @names.get(token.text) else fail @tokens.error_at(token, "`{token.text}` isn't declared above")
}
