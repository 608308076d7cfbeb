// What the tests of matching and ranking share. They call the real Python.
import ./catalog { Catalog, SourceFile }
import ./extractor { Extractor, Statement }
import ./layout { Layout }
import ./ranking

pub fn file_of(name: Str, source: Str) -> SourceFile {
  SourceFile { name, module: Extractor.extract(source) }
}

// The catalog of an application whose one file is app.py.
pub fn catalog_of(source: Str) -> Catalog { Catalog([file_of("app.py", source)]) }

// For each line of the log, the statements that are its best candidates.
pub fn best_statements(catalog: Catalog, log: [Text], layout: Layout) -> List<List<Statement>> {
  lines = log.map(line => copy line.bytes)
  entries = layout.entries(lines)
  findings = ranking.explain(catalog, entries)
  findings.map(finding => finding.best.map(each => copy each.found.site.statement))
}

// The same for an application of one file, with each statement given by its line in that file.
pub fn chosen(source: Str, log: [Text], layout: Layout = :unknown) -> List<List<Int>> {
  best_statements(catalog_of(source), log, layout).map(best => best.map(each => each.line))
}
