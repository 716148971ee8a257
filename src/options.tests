import server/scenarios { run_command }
import ./main { expect_failure, with_tool }

test "a wrong option is refused" with scenarios {
  misfit = "--hide must list levels from 1 to --levels, once each, with commas between them"
  too_large = "--hide lists a level that's more than --levels"
  both = "--hide can't be given with --clouds"
  swaps_range = "--swaps must be from clouds to clouds x (lines / 2, rounded down)"
  (arguments, message) = each(
    ("--lines 2", "--lines must be 3 to 8"),
    ("--lines 9", "--lines must be 3 to 8"),
    ("--levels 1", "--levels must be 2 to 16"),
    ("--levels 17", "--levels must be 2 to 16"),
    ("--clouds 0", "--clouds must be 1 to 16"),
    ("--clouds 7", "--clouds is more than --levels"),
    ("--hide=", misfit),
    ("--hide 2,", misfit),
    ("--hide 0", misfit),
    ("--hide -1", misfit),
    ("--hide 2.4", misfit),
    ("--hide 2,4,2", misfit),
    ("--hide 2,7", too_large),
    ("--hide 17,2 --levels 16", too_large),
    ("--hide 2,4 --clouds 2", both),
    ("--clouds 7 --hide 2", both),
    ("--pupils 0", "--pupils must be 1 to 40"),
    ("--pupils 41", "--pupils must be 1 to 40"),
    ("--swaps 3", "--swaps needs --pupils"),
    ("--swaps 3 --seed 3", "--swaps needs --pupils"),
    ("--pupils 3 --swaps -1", swaps_range),
    ("--pupils 3 --swaps 1", swaps_range),
    ("--pupils 3 --swaps 5", swaps_range),
    ("--lines 3 --pupils 3 --swaps 3", swaps_range),
    ("--hide 3 --pupils 2 --swaps 0", swaps_range),
    ("--hide 3 --pupils 2 --swaps 3", swaps_range),
    ("--hide 1,3,5 --pupils 2 --swaps 2", swaps_range),
    ("--hide 1,3,5 --pupils 2 --swaps 7", swaps_range),
    ("--hide 2 --hide 4 --seed 1", "--hide was given twice"),
    ("--seed 2 --seed 2", "--seed was given twice"),
    ("--lines 4 --seed 1 --lines=6", "--lines was given twice"),
    ("--levels 6 --levels 6", "--levels was given twice"),
    ("--clouds 1 --clouds 2", "--clouds was given twice"),
    ("--pupils 2 --pupils 3", "--pupils was given twice"),
    ("--pupils 2 --swaps 2 --swaps 3", "--swaps was given twice"),
    ("-o one --out other", "--out was given twice"),
    ("--out one -o one", "--out was given twice"),
    ("-oone -o other", "--out was given twice"),
  )
  with_tool(() => expect_failure(arguments, exit_code: 2, "{message} (see --help)"))
}

test "--pupils and --swaps are accepted at both ends of their ranges" with scenarios {
  (pupils, swaps) = (each(1, 40), each(2, 4))
  with_tool(() => {
    result = run_command("--seed 0 --pupils {pupils} --swaps {swaps}")
    expect result.exit_code == 0 and result.stdout.starts_with("Set 5-6-2-0-{swaps}-{pupils} has")
  })
}

test "with --hide, --swaps is accepted at both ends of the range for that many levels"
    with scenarios {
  (typed, swaps) = each(("3", 1), ("3", 2), ("1,3,5", 3), ("1,3,5", 6))
  with_tool(() => {
    expect run_command("--hide {typed} --pupils 1 --swaps {swaps} --seed 3").exit_code == 0
  })
}
