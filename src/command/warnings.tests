// The warning for a --missing code that matches no cell.
import server/scenarios { CommandResult }
import ../main { run_on, warning }
import ./samples {
  brazilian, crop_csv, decimal_january, early_january, january_report, late_april, six_day_crop,
  three_aprils, two_day_crop, two_period_crop, whole_mm_january, with_column,
}

// Spellings with the same meaning match each other, and no others do.
table Spelling | written: Str | meaning: Int {
  whole        | "999"        | 1
  with_comma   | "999,0"      | 1
  longer       | "9999"       | 2
  negative     | "-9999"      | 3
  small        | "99.9"       | 4
  list         | "99.9,-9999" | 5
  word         | "NA"         | 6
  lower_word   | "na"         | 7
  own_word     | "falha"      | 8
  blank        | ""           | 9
}

type Spellings = List<Spelling> where it.size <= 6

test "a --missing code that matches no cell gets a warning, and the report is the same"
    with scenarios {
  rain = decimal_january("999")
  ran = run_on(rain, two_period_crop, "{early_january()} --missing 999 --missing 99.9,-9999")
  expect ran == CommandResult {
    ..january_report("51.66%"),
    stderr: "dryspell: warning: --missing \"99.9,-9999\" matches no cell\n",
  }
}

// The drawn cells are in 2004, which is left out for gaps, and every spelling is in a note.
test "a code gets one warning just when a report is printed and it matches no cell" (
  codes: Spellings,
  others: Spellings,
  used: u8,
) with scenarios {
  cells = codes.first_items(Int(used) % 7) + others.first_items(2)
  var rain = with_column(brazilian(three_aprils()), "note", "x")
  for at, cell in cells { rain.add("{at + 1}/4/2004; {cell.written};x\n") }
  for at, note in Spelling.all { rain.add("{at + 1}/5/2004;0;{note.written}\n") }

  var options = "", warnings = ""
  for at, code in codes {
    options.add(" --missing '{code.written}'")
    if not codes[..at].has(code) and not cells.any(cell => cell.meaning == code.meaning) {
      warnings.add(warning(code.written))
    }
  }

  is_refused = cells.any(cell => {
    cell is not :small | :word | :lower_word | :blank
      and not codes.any(code => code.meaning == cell.meaning)
  })

  (min_pairs, exit_code) = each((5, 0), (99, 1))
  ran = run_on(rain, two_day_crop, "{late_april()} --window 1 --min-pairs {min_pairs}{options}")
  if is_refused {
    expect ran.exit_code == 2 and ran.stdout == "" and not ran.stderr.contains("warning")
  } else {
    expect ran.exit_code == exit_code and ran.stderr == warnings
  }
}

test "a run that's refused after its record was read gives no warning" with scenarios {
  ran = run_on(decimal_january("_"), crop_csv([]), "{early_january()} --missing 999")
  expect ran == CommandResult {
    exit_code: 2,
    stderr: "dryspell: crop.csv: there are no sensitive periods\n",
  }
}

test "a warning shows a code's stray space or line break, on one line" with scenarios {
  (code, shown) = each((" 0.0", " 0.0"), ("0.0\r", `0.0\x0d`), ("0.0\n", `0.0\x0a`), (`\N`, `\N`))
  ran = run_on(decimal_january("_"), two_period_crop, "{early_january()} --missing '{code}'")
  expect ran.stderr == warning(shown)
}

test "999 and 999.0 each get a warning, and a repeated code or flag adds nothing" with scenarios {
  options = "--season 1-1 --outlook 0/1/0 --from 2028-01-05 --to 2028-01-06 --window 2"
    + " --min-pairs 5 --exact --exact --missing 999 --missing 999.0 --missing 999"
  expect run_on(whole_mm_january("0"), six_day_crop, options) == CommandResult {
    stdout: """
      Years classed as dry: none
      Years classed as normal: 2020
      Years classed as wet: none

      Chance of a damaging dry spell (outlook: 0.00% dry, 100.00% normal, 0.00% wet)
      planting    if dry  if normal  if wet  chance
      2028-01-05       -     40.86%       -  40.86%
      2028-01-06       -     40.86%       -  40.86%

      Exact chances
      2028-01-05  3088475/7558272
      2028-01-06  3088475/7558272

      Safest 2-day window: 2028-01-05 to 2028-01-06 (highest chance 40.86%)

      """,
    stderr: warning("999") + warning("999.0"),
  }
}
