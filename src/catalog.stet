// All of an application's logging statements, with where each is, and an index of their templates.
import ./extractor { Function, Module, Statement }
import ./index { Index }
import ./loggers { Endings }

pub data SourceFile { name: Text, module: Module }

// A function's position in the catalog, and a statement's in that function.
pub data Place { function: Size, statement: Size }

// A statement, and where it is. `module_path` stands for its file's `__name__`.
pub data Site { file: Text, module_path: Text?, place: Place, statement: Statement }

// What logging calls `module`, which is the file's name without its folder or its extension.
pub fn Site.is_in_module(self, module: [u8]) -> Bool {
  (folder, name) = @file.cut_last('/')
  (name else folder).cut_last('.').0.bytes == module
}

// What logging calls `funcName`, which leaves out the classes and functions around it.
pub fn Site.is_in_function(self, function: [u8]) -> Bool {
  (outer, name) = @statement.function.cut_last('.')
  (name else outer).bytes == function
}

pub type Catalog {
  pub readonly functions: List<Function>,
  pub readonly sites: List<Site>,
  pub readonly index: Index,
  pub readonly logger_endings: Endings,
}
  claim @index.templates == @sites.map(site => site.statement.template)

pub spec fn has_site(sites: [Site], file: Text, statement: Statement) -> Bool {
  any site in sites { site.file == file and site.statement == statement }
}

spec fn is_in_its_file(site: Site, files: [SourceFile]) -> Bool {
  any file in files {
    file.name == site.file
      and any function in file.module.functions { function.statements.has(site.statement) }
  }
}

pub fn Catalog.new(files: [SourceFile]) -> Catalog {
  // Every statement that was extracted is searched, and under the name of its own file.
  claim every file in files {
    every function in file.module.functions {
      every statement in function.statements { has_site(result.sites, file.name, statement) }
    }
  }

  claim every site in result.sites { is_in_its_file(site, files) }

  var functions = List<Function>(), sites = List<Site>(), logger_endings = Endings()
  for file in files {
    logger_endings.add_file(file.name, file.module.loggers)
    module_path = loggers.module_path(file.name)
    for function in file.module.functions {
      for position, statement in function.statements {
        place = Place { function: functions.size, statement: position }
        sites.push(Site { file: file.name, module_path, place, statement })
      }

      functions.push(function)
    }
  }

  index = Index(sites.map(site => site.statement.template))
  Catalog { functions, sites, index, logger_endings }
}
