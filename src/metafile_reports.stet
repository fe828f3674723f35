// Takes a metafile as two reports with the same pages. In one they import its inputs, which are the
// modules, and in the other its outputs, which are the files that they download.
part of report

fn Link.is_dynamic(self) -> Bool { not @external and @kind == "dynamic-import" }

fn Metafile.lazy_outputs(self) -> Set<Text> {
  claim every file: Text { result.has(file) == @is_lazy(file) }

  var lazy = Set<Text>()
  for _, output in @outputs {
    invariant every file: Text {
      lazy.has(file)
        == any name, done in @outputs { not _rest.has(name) and done.loads_lazily(file) }
    }

    lazy.extend(output.imports.filter(link => link.is_dynamic()).map(link => link.path))
  }

  lazy
}

fn Metafile.lazy_entries(self) -> Set<Text> {
  claim every path: Text { result.has(path) == @is_lazy_entry(path) }

  lazy = @lazy_outputs()
  var entries = Set<Text>()
  for file, output in @outputs {
    if output.entry_point is some(entry) and lazy.has(file) { entries.add(entry) }
  }

  entries
}

// Their entries are outputs.
fn Metafile.pages(self) -> List<ListedPage> {
  claim every page in result {
    any file, output in @outputs { @is_page(file, output, page) }
  }

  claim every file, output in @outputs {
    output.entry_point is none
      or @is_lazy(file)
      or any page in result { @is_page(file, output, page) }
  }

  lazy = @lazy_outputs()
  var pages = List<ListedPage>()
  for file, output in @outputs {
    if output.entry_point is some(name) and not lazy.has(file) {
      entries: List<Text> = if output.css_bundle is some(styles) { [file, styles] } else { [file] }
      pages.push(ListedPage { name, entries, budget: none })
    }
  }

  pages.sorted_by(page => page.name[..])
}

fn Metafile.file_report(self) -> Report {
  claim result.pages == @pages()
  claim every file, _ in @outputs { result.modules.any(listed => listed.name == file) }
  claim every listed in result.modules {
    @outputs.get(listed.name) is some(output) and output.is_listed_as(listed)
  }

  Report { pages: @pages(), modules: @outputs.map((name, output) => output.listed(name)) }
}

fn Output.listed(self, name: Str) -> ListedModule {
  claim result.name == name and @is_listed_as(result)

  loaded = @imports.filter(link => not link.external and link.kind == "import-statement")
  ListedModule { name, bytes: @bytes, imports: loaded.map(link => link.path) }
}

// Its modules have no bytes yet.
fn Metafile.module_report(self) -> Report {
  claim result.pages.size == @pages().size and every at, page in result.pages {
    page.name == @pages()[at].name and page.entries == [page.name] and page.budget is none
  }

  claim every path, _ in @inputs { result.modules.any(listed => listed.name == path) }
  claim every listed in result.modules {
    @inputs.get(listed.name) is some(input) and @are_imports_of(input, listed.imports)
  }

  lazy_entries = @lazy_entries()
  var modules = @inputs.map((name, input) => {
    counted = input.imports.filter(
      link => not link.external and not (link.is_dynamic() and lazy_entries.has(link.path))
    )
    ListedModule { name, bytes: 0, imports: counted.map(link => link.path) }
  })

  modules.sort_by(listed => listed.name[..])
  pages = @pages().map(page => ListedPage { name: page.name, entries: [page.name], budget: none })
  Report { pages, modules }
}

// ## What the claims mean by a page, its files and its modules

spec fn Output.loads_lazily(self, file: Str) -> Bool {
  any link in @imports {
    link.path == file and link.kind == "dynamic-import" and not link.external
  }
}

spec fn Metafile.is_lazy(self, file: Str) -> Bool {
  any _, output in @outputs { output.loads_lazily(file) }
}

// Whether the output is that of this page.
spec fn Metafile.is_page(self, file: Str, output: Output, page: ListedPage) -> Bool {
  not @is_lazy(file)
    and output.entry_point == page.name
    and page.budget is none
    and every path: Text {
      page.entries.has(path) == (path == file or output.css_bundle == path)
    }
}

spec fn Output.is_listed_as(self, listed: ListedModule) -> Bool {
  listed.bytes == @bytes and every path: Text {
    listed.imports.has(path) == any link in @imports {
      link.path == path and link.kind == "import-statement" and not link.external
    }
  }
}

spec fn Metafile.is_lazy_entry(self, path: Str) -> Bool {
  any file, output in @outputs { output.entry_point == path and @is_lazy(file) }
}

spec fn Metafile.are_imports_of(self, input: Input, paths: [Text]) -> Bool {
  every path: Text {
    paths.has(path) == any link in input.imports {
      link.path == path
        and not link.external
        and not (link.kind == "dynamic-import" and @is_lazy_entry(path))
    }
  }
}

spec fn Build.has_modules_of(self, report: Report) -> Bool {
  @budgets.size == report.pages.size
    and @graph.nodes.size == report.pages.size + report.modules.size
    and (every at, page in report.pages {
      @graph.nodes[at].name == page.name and @budgets[at] == page.budget
    })
    and every at, listed in report.modules {
      @graph.nodes[report.pages.size + at].name == listed.name
        and report.are_named(@graph.nodes[report.pages.size + at].imports, listed.imports)
    }
}
