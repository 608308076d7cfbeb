// Wrong options, and input that can't be read.
import server/scenarios { CommandResult, main_host, run_command }
import ../main { Files, bank, with_files }

fn expect_refusal(options: Str, reason: Str) {
  expect run_command("{options} app excerpt.log")
    == CommandResult { exit_code: 2, stderr: "logsource: {reason}\n" }
}

test "a wrong --format is refused" with scenarios {
  with_files(bank, () => {
    expect_refusal("--format '%(message)s' --json message=m", "--format can't be used with --json")
    for format in [
      "", "%%(message)s", "%(message)d", "%(message)s%(message)s", "%(message)s%(message)d",
    ] {
      expect_refusal("--format '{format}'", "--format needs exactly one %(message)s")
    }

    for bad in [
      "%", "%s", "%(a", "%(a)", "%()s", "%(a)r", "%(a)*s", "%(a)5-s", "%(a)é",
      "%(a)99999999999999999999s",
    ] {
      expect_refusal(
        "--format '-%(message)s {bad}'",
        "--format needs %% or a field such as %(name)s, %(name)d or %(name)f at \"{bad}\"",
      )
    }
  })
}

test "a wrong --datefmt is refused" with scenarios {
  with_files(bank, () => {
    expect_refusal("--datefmt %H", "--datefmt needs --format")
    expect_refusal("--datefmt %H --json message=m", "--datefmt needs --format")
    for bad in ["%S.%f", "%H%", "%-d", "%%%"] {
      expect_refusal(
        "--format '%(message)s' --datefmt {bad}",
        "--datefmt has a % that isn't one of %Y %y %m %d %H %M %S %a %b %z %Z %%",
      )
    }
  })
}

test "a wrong --json is refused" with scenarios {
  with_files(bank, () => {
    expect_refusal("--json levelname=level", "--json needs message=KEY")
    expect_refusal("--json message", "--json needs a key, as in message=KEY")
    expect_refusal("--json message=a,name=", "--json needs a key, as in name=KEY")
    expect_refusal("--json message=a,message=a", "--json has message twice")
    expect_refusal(
      "--json message=a,level=b",
      `--json has "level", which isn't one of message, levelname, name, module, funcName`,
    )
  })
}

test "a wrong --group is refused" with scenarios {
  with_files(bank, () => {
    expect_refusal("--group request", "--group needs --format or --json")
    expect_refusal(
      "--format '%(levelname)s %(message)s' --group threadName",
      `--group names "threadName", which isn't a field of --format`,
    )
  })
}

test "missing input is refused" with scenarios {
  with_files(bank, () => {
    missing = CommandResult { exit_code: 2, stderr: "logsource: \"x\": no such file or folder\n" }
    expect run_command("x") == missing and run_command("app x") == missing
    expect run_command("app") == CommandResult {}
  })
}

test "a folder with no Python is refused" with scenarios {
  with_files([("app/notes.txt", "Nothing here\n")], () => {
    expect run_command("app", input: each("", "INFO Starting\n")) == CommandResult {
      exit_code: 2,
      stderr: "logsource: found no Python that it could read in app\n",
    }
  })
}

test "a folder whose entries can't be looked up is refused" with scenarios {
  with_files(bank, () => {
    main_host().edit_disk(disk => disk.denied = ["app/cards"])
    expect run_command("app", input: "Held")
      == CommandResult { exit_code: 2, stderr: "logsource: \"app\": access is denied\n" }
  })
}

test "a file that can't be parsed is reported, and the rest are searched" with scenarios {
  files: Files = [("mixed/good.py", `log.info("Fine")`), ("mixed/old.py", "x = (\n")]
  with_files(files, () => {
    expect run_command("mixed", input: "Fine") == CommandResult {
      exit_code: 1,
      stdout: "1 | Fine\n    good.py:1 in <module>\n      template  \"Fine\"\n",
      stderr: "logsource: skipped old.py: line 1: '(' was never closed\n",
    }
  })
}
