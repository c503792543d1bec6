// Searches a small catalog for the words on the command line, or else for "red wool".
import treesearch { Branch, Index, Node }

// The package takes tokens as they are, so the document and the query are split the same way.
fn tokens_of(text: Str) -> List<Text> { text.words().map(word => word.lower_ascii()) }

fn node(kind: Str, text: Str, take children: List<Node> = []) -> Node {
  Node { kind, label: text, tokens: tokens_of(text), children }
}

fn catalog() -> Node {
  node("shop", "Hill Street Outfitters", [
    node("aisle", "Coats", [
      node("product", "Duffel coat", [
        node("detail", "Red or navy"),
        node("detail", "Horn toggles"),
        node("detail", "Boiled wool"),
      ]),
      node("product", "Red raincoat", [node("detail", "Waxed cotton")]),
      node("product", "Pea coat", [node("detail", "Navy wool")]),
    ]),
    node("aisle", "Hats", [
      node("product", "Red beret", [node("detail", "Felted wool"), node("detail", "One size")]),
      node("product", "Bobble hat", [node("detail", "Red wool with a cotton lining")]),
    ]),
  ])
}

fn print_branch(branch: Branch, depth: Size) {
  words = branch.matches.map(found => " [{found.word}]").join("")
  Console.print("{"  ".repeat(depth)}{branch.kind}: {branch.label}{words}")
  for child in branch.children { print_branch(child, depth + 1) }
}

fn print_answers(query: Str) {
  index = Index(catalog())
  answers = index.search(tokens_of(query), kinds: ["aisle", "product"])
  if answers.is_empty() { Console.print("No aisle or product has all of those words.") }
  for answer in answers {
    Console.print("At {index.path_to(answer.branch.id)}, with a spread of {answer.spread}:")
    print_branch(answer.branch, depth: 1)
  }
}

fn main() {
  args = Env.args()
  print_answers(if args.is_empty() { "red wool" } else { args.map(arg => "{arg}").join(" ") })
}
