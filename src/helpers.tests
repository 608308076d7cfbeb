import ./catalog { Catalog, SourceFile }
import ./extractor { Extractor }

// The catalog of an application whose one file is app.py.
pub fn catalog_of(source: Str) -> Catalog {
  Catalog([SourceFile { name: "app.py", module: Extractor.extract(source) }])
}

pub fn lines_of(log: [Str]) -> List<List<u8>> { log.map(line => copy line.bytes) }
