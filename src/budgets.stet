// The budgets that are given on the command line.
import settings
import ./report { Build }

pub data NamedBudget { page: Text, bytes: Size }

// `named` is in the order given.
pub data Budgets { fallback: Size = 250_000, named: List<NamedBudget> = [] }

pub table Mistake | message: LogLine {
  bad_size        | "--budget has to be a size, such as 170kB"
  empty_name      | "--budget has to have a page's name before its ="
}

// Each option is SIZE or NAME=SIZE.
pub fn Budgets.parse(options: [Text]) -> Budgets {
  var budgets = Budgets {}
  for option in options {
    match option.cut_last('=') {
      (size, none) => budgets.fallback = parse_size(size)
      ("", some(_)) => fail Mistake.empty_name
      (page, some(size)) => budgets.named.push(NamedBudget { page, bytes: parse_size(size) })
    }
  }

  budgets
}

fn parse_size(text: Str) -> Size {
  bytes = settings.SizeBase.decimal.parse_size(text) else fail Mistake.bad_size
  Size.of(bytes) else fail Mistake.bad_size
}

// Whether this is the last budget with the page's name, or else the report's, or else the fallback.
pub spec fn Budgets.allow(self, build: Build, page: Int, bytes: Int) -> Bool {
  0 <= page < build.budgets.size and {
    name = build.graph.nodes[page].name
    match @named.find_last_where(budget => budget.page == name) {
      some(at) => bytes == @named[at].bytes
      none => bytes == (build.budgets[page] else @fallback)
    }
  }
}

pub fn Budgets.of_page(self, build: Build, page: Size) -> Size {
  require page < build.page_count()
  claim @allow(build, page, result)

  for budget in reverse @named {
    if budget.page == build.name(page) { return budget.bytes }
  }

  build.budgets[page] else @fallback
}

// The first name that was given a budget, and that no page has.
pub fn Budgets.unknown_page(self, build: Build) -> Text? {
  @named.first_where(budget => build.find_page(budget.page) is none)?.page
}
